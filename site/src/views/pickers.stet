// The rows of buttons that choose a motif or a dye.
import ../art/figures { marks_of, tiles_across }
import ../art/marks { tiled }
import ../rules/dye { Dye }
import ../rules/motif { Motif }

pub view MotifPicker(chosen: Motif, on.pick: Motif) {
  <div class="motifs" role="group" aria-label="Motifs">
    for motif in Motif.all {
      <button
        class="tile"
        aria-label={motif.title}
        data-tip={motif.title}
        aria-pressed={motif == chosen}
        on.click={on.pick(motif)}
      >
        <Figure motif={motif}/>
      </button>
    }
  </div>
}

view Figure(motif: Motif) {
  tiles = tiles_across(motif)

  <svg
    viewBox={if motif.kind == :emblem { "-1.06 -1.06 2.12 2.12" } else { "-1 -1 2 2" }}
    aria-hidden="true"
  >
    for index, mark in tiled(marks_of(motif), tiles, tiles) key index {
      points = mark.points.map(it => "{it.x.to_fixed(2)},{it.y.to_fixed(2)}").join(" ")
      if mark.style == :line {
        <polyline class="figure-{mark.part.name}" points={points}/>
      } else {
        <polygon
          class="figure-{mark.part.name}"
          class.outlined={mark.style == :patch}
          points={points}
        />
      }
    }
  </svg>
}

pub view DyePicker(label: Str, chosen: Dye, on.pick: Dye) {
  <div class="dyes" role="group" aria-label={label}>
    <span>{label}</span>
    for dye in Dye.all {
      <button
        class="plain"
        aria-label="{label}: {dye.title}"
        data-tip={dye.title}
        aria-pressed={dye == chosen}
        on.click={on.pick(dye)}
      >
        <Blot rgb={dye.rgb}/>
      </button>
    }
  </div>
}

pub view Blot(rgb: Int) {
  <span
    class="blot"
    style.background-color="rgb({rgb >> 16} {(rgb >> 8) & 0xff} {rgb & 0xff})"
  ></span>
}

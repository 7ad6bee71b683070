// The dye baths that the egg needs, to put in order or to swap for other colors.
import icons { Icon }
import extra/sortable { Sortable }
import ../rules/design { Design }
import ../rules/dye { Dye }
import ../state/studio
import ../wording { percent }
import ./pickers { Blot, DyePicker }

live baths = studio.pattern.baths()

fn move_bath(move: sortable.Move<Dye>) {
  var order = copy @baths
  move.apply(edit order, dye => dye)
  studio.replace_design(Design { ..studio.design, dye_order: order })
}

pub view Dyes() {
  washes = studio.pattern.steps.count(step => step == :wash)

  <section>
    <h2>"Order of the baths"</h2>
    if @baths.is_empty() {
      <p class="muted">
        "This egg is all white, so it needs no dye. Give it some color under Bands."
      </p>
    } else {
      <p class="muted">
        "Each dye covers the lighter ones before it. Drag them into the order you like."
      </p>
      <Sortable
        class="baths"
        items={@baths}
        id={dye => dye}
        name={dye => dye.title}
        label="Dye baths"
        on.move={move_bath(value)}
      >
        view row(dye) { <Bath dye={dye}/> }
      </Sortable>
    }
    if washes > 0 {
      <aside class="note">
        <span>
          "A light dye can't cover a dark one, so this order needs {washes.with_noun("wash", "washes")}."
        </span>
        <button
          class="small"
          on.click={studio.replace_design(Design { ..studio.design, dye_order: [] })}
        >
          "Sort from light to dark"
        </button>
      </aside>
    }
  </section>
  <section>
    <h2>"Lines"</h2>
    <p class="muted">
      "These divide the egg and outline its motifs. By tradition they stay white."
    </p>
    <DyePicker
      label="Lines"
      chosen={studio.design.line}
      on.pick={studio.replace_design(Design { ..studio.design, line: value })}
    />
  </section>
}

view Bath(dye: Dye) {
  <div class="bath">
    <Blot rgb={dye.rgb}/>
    <span class="name">
      <strong>{dye.title}</strong>" "
      <small>"{percent(studio.pattern.share_of(dye))} of the egg"</small>
    </span>
    if studio.pattern.is_washed_before(dye) {
      <span class="badge warning"><Icon name={icons.droplets}/>"Wash first"</span>
    }
    <select
      aria-label="Swap {dye.title}"
      value={dye}
      on.change={studio.replace_design(studio.pattern.swapping(dye, value))}
    >
      for other in Dye.all {
        <option value={other.name}>
          if other == dye { "Swap" } else { {other.title} }
        </option>
      }
    </select>
  </div>
}

// The controls for the chosen band: how it's divided, how large it is and what fills it.
import ../art/figures { has_part }
import ../rules/design { Band, Cut, Height, Part, Slot, least_height, most_height }
import ../rules/repeats { Repeats, least_repeats, most_repeats }
import ../state/bench
import ../state/studio
import ../wording { fields_named }
import ./dipped_instead { DippedInstead }
import ./pickers { DyePicker, MotifPicker }
import ./slider { Slider }
import ./too_fine { TooFine }

// A mirrored band has two rings, and the sliders describe the upper one.
live rings = studio.pattern.rings.filter(ring => ring.band.id == bench.band.id)

// A simpler form may have a part that the chosen motif lacks.
live parts = Part.all.filter(part => {
  has_part(bench.fill.motif, part) or @rings.any(ring => {
    ring.fields.any(it => it.field.slot == bench.slot and has_part(it.fit.drawn, part))
  })
})

pub view BandEditor() {
  <section aria-label="Division">
    <div class="line">
      <div class="segmented" role="group" aria-label="Divide into">
        for cut in Cut.all {
          <button
            aria-pressed={bench.band.cut == cut}
            on.click={bench.replace_band(Band { ..bench.band, cut })}
          >
            <svg viewBox="0 0 24 12" aria-hidden="true">
              <path d="M0 .5H24M0 11.5H24{cut_lines(cut)}"/>
            </svg>
            {cut.title}
          </button>
        }
      </div>
      <label class="check">
        <input
          type="checkbox"
          checked={bench.band.is_flipped}
          on.change={bench.replace_band(Band { ..bench.band, is_flipped: checked })}
        />
        "Flip"
      </label>
    </div>
    <Sliders/>
  </section>
  <section aria-label="Fill">
    <div class="line">
      <h2>{bench.fill.motif.title}</h2>
      if bench.band.cut != :ribbon {
        <div class="segmented" role="group" aria-label="Fields to fill">
          for slot in Slot.all {
            <button
              aria-pressed={bench.slot == slot}
              on.click={bench.choose(bench.band.id, slot_in_band: slot)}
            >
              {fields_named(bench.band, slot)}
            </button>
          }
        </div>
      }
    </div>
    <MotifPicker chosen={bench.fill.motif} on.pick={bench.change_fill(fill => fill.motif = value)}/>
    for part in @parts {
      <DyePicker
        label={part.title}
        chosen={bench.fill.color(part)}
        on.pick={bench.change_fill(fill => fill.paint(part, value))}
      />
    }
    <DippedInstead/>
    <TooFine only={bench.band.id}/>
  </section>
}

table cut_lines(cut: Cut) -> Literal {
  :ribbon    => ""
  :panels    => "M4 0V12M12 0V12M20 0V12"
  :triangles => "M0 12L6 0L12 12L18 0L24 12"
  :diamonds  => "M0 0L12 12L24 0M0 12L12 0L24 12"
}

view Sliders() {
  ring = @rings.first() else return

  <div class="sliders">
    <label for="height">"Height"</label>
    <Slider
      id="height"
      min={least_height}
      max={most_height}
      disabled={studio.design.bands.size == 1}
      setting={Int(bench.band.height)}
      on.slide={bench.slide_band(Band { ..bench.band, height: Height.of(value) else return })}
    />
    <output for="height">"{(ring.bottom - ring.top).to_fixed(1)} mm"</output>
    <label for="repeats">"Repeats"</label>
    <Slider
      id="repeats"
      min={least_repeats}
      max={most_repeats}
      setting={Int(ring.repeats)}
      on.slide={bench.slide_band(Band { ..bench.band, repeats: Repeats.of(value) })}
    />
    <div class="line">
      <output for="repeats">"{ring.repeats}"</output>
      <label class="check">
        <input
          type="checkbox"
          checked={bench.band.repeats is none}
          on.change={bench.replace_band(Band {
            ..bench.band,
            repeats: if checked { none } else { ring.repeats },
          })}
        />
        "Best fit"
      </label>
    </div>
  </div>
}

// The egg's bands from the tip down, to choose from, add to and put in order.
import browser
import icons { Icon }
import extra/sortable { Sortable }
import ../art/camera { unrolled }
import ../art/palette { palette_after }
import ../rules/design { Band, BandId }
import ../state/bench
import ../state/studio
import ../wording { band_contents, bands_named, numbers_of }
import ../canvas { show_pixels }

fn name_of(band: Band) -> Text { bands_named(numbers_of(band.id, studio.pattern.rings)) }

fn move_band(move: sortable.Move<BandId>) {
  var next = copy studio.design
  move.apply(edit next.bands, band => band.id)
  studio.replace_design(next)
}

pub view BandList() {
  <section>
    <header>
      <label class="check">
        <input
          type="checkbox"
          role="switch"
          aria-label="Mirror top and bottom"
          checked={studio.design.is_mirrored}
          on.change={studio.replace_design(studio.design.with_mirroring(checked))}
        />
        <span>"Mirror" <span class="optional">" top and bottom"</span></span>
      </label>
      <button class="small" disabled={not studio.design.can_add_band()} on.click={bench.add_band()}>
        <Icon name={icons.plus}/>"Add a band"
      </button>
      <button class="small" disabled={studio.design.bands.size == 1} on.click={bench.remove_band()}>
        <Icon name={icons.trash_2}/>"Remove"
      </button>
    </header>
    <Sortable
      class="bands"
      items={studio.design.bands}
      id={band => band.id}
      name={band => name_of(band)}
      label="Bands"
      on.move={move_band(value)}
    >
      view row(band) { <BandRow band={band}/> }
    </Sortable>
  </section>
}

view BandRow(band: Band) {
  index = studio.pattern.rings.find_where(ring => ring.band.id == band.id) else return
  is_simplified = studio.pattern.rings.any(ring => {
    ring.band.id == band.id and ring.fields.any(placed => placed.fit.is_simplified())
  })

  <button
    class="band plain"
    aria-label={name_of(band)}
    aria-pressed={bench.band.id == band.id}
    on.click={bench.point_out(band.id, :first)}
  >
    <strong>{name_of(band)}</strong>
    <Swatch ring={index}/>
    <span class="contents">{band_contents(band.id, studio.pattern.rings)}</span>
    if is_simplified { <span class="badge warning">"Simpler"</span> }
  </button>
}

// A length of the band, laid flat.
view Swatch(ring: Int) {
  var canvas: HTMLCanvasElement? = none

  task draw {
    restart on @canvas is none, studio.design, ring

    target = @canvas else return
    if ring >= studio.pattern.rings.size { return }
    colors = palette_after(studio.pattern, studio.pattern.last_step())
    show_pixels(target, unrolled(studio.pattern, ring, colors, 336, 56), 336)
  }

  <canvas aria-hidden="true" on.mount={@canvas = element}></canvas>
}

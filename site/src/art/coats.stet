// The ways that the large egg is colored.
import ../rules/design { BandId }
import ./camera { Coat }
import ./palette { mix, palette_after }
import ./pattern { Pattern }
import ./surface { Rows }

const haze = 0xd9cdb8

// The finished egg, with all but one band faded.
pub fn spotlit(pattern: Pattern, id: BandId) -> Coat {
  colors = palette_after(pattern, pattern.last_step())
  Coat {
    colors: colors.map(color => mix(color, haze, 0.72)),
    belt_colors: colors,
    belts: pattern.rings.filter(ring => ring.band.id == id).map(ring => pattern.rows_of(ring)),
  }
}

// A step that's `progress` of the way done. A soak rises up the egg, and handwork goes down it.
pub fn during(pattern: Pattern, step: Int, progress: F64) -> Coat {
  after = palette_after(pattern, step)
  if step == 0 or progress >= 1.0 { return Coat { colors: after } }

  rows = pattern.surface.rows.size
  done = (progress * F64(rows)).to_int_clamped(0, rows)
  is_rising = pattern.steps[step].soaks_egg()
  Coat {
    colors: palette_after(pattern, step - 1),
    belt_colors: after,
    belts: [
      if is_rising { Rows { from: rows - done, to: rows } } else { Rows { from: 0, to: done } },
    ],
  }
}

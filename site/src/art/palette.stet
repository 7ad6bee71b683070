// The color that each region is shown in, after each step.
import ../rules/dye { Dye }
import ../rules/shell { bare_after, spot_after }
import ./numbering { code_count, divider_code }
import ./pattern { Pattern }

// Colors are written 0xRRGGBB.
const graphite = 0x8d8a88
const old_wax = 0x63401e

// New wax has to stand out from the bare shell round it, so it's shown dark on a light egg and pale
// on a dark one, whatever the color of a dab that it's on.
pub fn new_wax(open_color: Dye) -> Int {
  if open_color.is_darker_than(:scarlet) { 0xffe2a0 } else { 0x1d1209 }
}

// Wax that's already on the egg is brown, with a hint of the color that it's keeping.
pub fn under_wax(color: Dye) -> Int { mix(old_wax, color.rgb, 0.18) }

// There's a color for each of the map's codes.
pub fn palette_after(pattern: Pattern, step: Int) -> List<Int> {
  // The finished egg is shown with each region in its own color.
  claim if step == pattern.last_step() {
    every region in pattern.regions { result[region.code] == region.color.rgb }
  }

  var colors = List.filled(code_count, Dye.white.rgb)
  for index, region in pattern.regions {
    spot = spot_after(pattern.steps[..step + 1], index)
    colors[region.code] = if pattern.steps[step].waxes(index) {
      new_wax(bare_after(pattern.steps[..step]))
    } else if spot.is_waxed {
      under_wax(spot.color)
    } else {
      spot.color.rgb
    }
  }

  if pattern.steps[step] == :pencil { colors[divider_code] = graphite }
  colors
}

pub fn mix(from: Int, to: Int, share: F64) -> Int {
  [16, 8, 0].sum(shift => {
    (a, b) = (F64((from >> shift) & 0xff), F64((to >> shift) & 0xff))
    (a + (b - a) * share).round().to_int_clamped(0, 255) << shift
  })
}

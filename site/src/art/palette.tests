import ../rules/design { Band, Design }
import ../testing/samples { band_of, design_from, design_of }
import ./numbering { code_of }

test "each stage shows the lines, the dots and the ground as they are by then" {
  pattern = Pattern(design_of([band_of(10, :dot), band_of(10, :plain)]), 200)
  codes = [divider_code, code_of(0, :first, :main), code_of(0, :first, :ground)]
  (white, red, black) = (Dye.white.rgb, Dye.scarlet.rgb, Dye.black.rgb)
  (dark, pale) = (0x1d1209, 0xffe2a0)
  (waxed_white, waxed_red) = (under_wax(:white), under_wax(:scarlet))
  shown = List.filled_by(7, step => codes.map(code => palette_after(pattern, step)[code]))
  expect shown == [
    [graphite, white, white],
    [dark, white, white],
    [waxed_white, red, red],
    [waxed_white, dark, red],
    [waxed_white, waxed_red, black],
    [waxed_white, waxed_red, pale],
    [white, red, black],
  ]
}

// This follows the steps by color, and so uses neither their lists of regions nor `spot_after`.
test "every picture shows what's waxed now, what was waxed before and what's still bare" (
  bands: List<Band>,
  line: Dye,
  dye_order: List<Dye>,
  dabs: List<Dye>,
  wants_rinses: Bool,
) {
  design = Design { ..design_from(bands, :goose, :extra_fine), line, dye_order, dabs, wants_rinses }
  pattern = Pattern(design, 120)
  var bare = Dye.white, newest = Dye.white, waxed = List<Dye>()
  for step in 1..pattern.last_step() {
    kind = pattern.steps[step]
    if kind is :dip(dye) { (bare, newest) = (dye, dye) }
    if kind is :dab(dye, _) { newest = dye }
    if kind == :wash { bare = :white }
    if kind == :rinse { bare = :orange }
    shown = palette_after(pattern, step)
    for region in pattern.regions {
      expect shown[region.code]
        == if waxed.has(region.color) {
          under_wax(region.color)
        } else if region.color != newest {
          bare.rgb
        } else if kind is :wax(_) {
          new_wax(bare)
        } else {
          newest.rgb
        }
    }

    if kind is :wax(_) { waxed.push(newest) }
  }
}

test "wax on a dark dab stands out from the light shell round it" {
  var design = Design { ..design_of([band_of(10, :dot)]), dabs: [:blue] }
  design.bands[0].first.main = :blue
  design.bands[0].repeats = 24
  pattern = Pattern(design, 200)
  expect pattern.steps[1] is :dab(:blue, _)
  expect palette_after(pattern, 2)[code_of(0, :first, :main)] == 0x1d1209
}

expect mix(0x000000, 0xff8040, 0.5) == 0x804020

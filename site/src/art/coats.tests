import ../rules/design { Design }
import ../testing/samples { band_of, design_of }

test "a dab goes on from the tip, as handwork does" {
  var design = Design { ..design_of([band_of(10, :dot)]), dabs: [:scarlet] }
  design.bands[0].repeats = 24
  pattern = Pattern(design, 200)
  expect pattern.steps[1] is :dab(:scarlet, _)
  expect during(pattern, 1, 0.25).belts == [Rows { from: 0, to: 50 }]
}

test "dye rises from the base, and wax goes on from the tip" {
  pattern = Pattern(design_of([band_of(10, :plain)]), 200)
  dipping = during(pattern, 1, 0.25)
  expect dipping.belts == [Rows { from: 150, to: 200 }]
  expect dipping.colors == palette_after(pattern, 0)
    and dipping.belt_colors == palette_after(pattern, 1)
  expect during(pattern, 2, 0.25).belts == [Rows { from: 0, to: 50 }]
  expect during(pattern, 2, 1.0) == Coat { colors: palette_after(pattern, 2) }
}

test "a rinse rises from the base, as a bath does" {
  var design = Design { ..design_of([band_of(10, :dot)]), wants_rinses: true }
  design.swap_dyes(:black, :green)
  pattern = Pattern(design, 200)
  expect pattern.steps[3] == :rinse
  expect during(pattern, 3, 0.25).belts == [Rows { from: 150, to: 200 }]
}

import ./rules/design { Band, Design, numbered }
import ./rules/layout { lay_out }
import ./testing/samples { band_of, design_of, fill_of }

expect [bands_named([2]), bands_named([1, 9]), bands_named([1, 2, 3])]
  == ["Band 2", "Bands 1 and 9", "Bands 1, 2 and 3"]

test "a band of diamonds has two small fields for each diamond" {
  belt = Band { ..band_of(20, :star), cut: :diamonds, repeats: 4, second: fill_of(:dot) }
  rings = lay_out(design_of([band_of(20, :plain), belt, band_of(20, :plain)]))
  expect rings.map(contents) == ["Plain", "4 × Star, 8 × Dot", "Plain"]
}

// The band is 4 mm tall, and the egg is 106 mm round there at the tip end and 113 at the other.
test "a mirrored band names both of its counts if the blunt end holds more" {
  rings = lay_out(Design {
    bands: numbered([band_of(10, :plain), band_of(2, :dot), band_of(16, :plain)]),
  })

  expect band_contents(1, rings) == "24 × Dot; below, 32 × Dot"
  expect band_contents(0, rings) == "Plain"
}

expect [0.002, 0.126, 0.996, 1.0].map(percent) == ["under 1%", "13%", "over 99%", "100%"]

import ./rules/design { Band, Design, numbered }
import ./rules/layout { lay_out }
import ./testing/samples { band_of, design_of, fill_of }

expect [bands_named([2]), bands_named([1, 9]), bands_named([1, 2, 3])]
  == ["Band 2", "Bands 1 and 9", "Bands 1, 2 and 3"]

test "a band of diamonds has two small fields for each diamond" {
  belt = Band { ..band_of(20, :star), cut: :diamonds, repeats: 4, second: fill_of(:dot) }
  rings = lay_out(design_of([band_of(20, :plain), belt, band_of(20, :plain)]))
  expect rings.map(contents) == ["Plain", "4 × Star, 8 × Dot", "Plain"]
}

// The band is 4 mm tall, and the egg is 106 mm round there at the tip end and 113 at the other.
test "a mirrored band names both of its counts if the blunt end holds more" {
  rings = lay_out(Design {
    bands: numbered([band_of(10, :plain), band_of(2, :dot), band_of(16, :plain)]),
  })

  expect band_contents(1, rings) == "24 × Dot; below, 32 × Dot"
  expect band_contents(0, rings) == "Plain"
}

expect [0.002, 0.126, 0.996, 1.0].map(percent) == ["under 1%", "13%", "over 99%", "100%"]

// A half diamond has half of its widest, less a line. That's 2.48 mm in the upper one and 2.66 in
// the lower, and a rope needs 3.15.
test "a warning gives the least room, rounded down, and what's needed, rounded up" {
  belt = Band { ..band_of(20, :plain), cut: :diamonds, repeats: 17, second: fill_of(:rope) }
  ring = lay_out(design_of([band_of(10, :plain), belt, band_of(10, :plain)]))[1]
  expect simplifications(2, ring)
    == ["Band 2: Rope needs 3.2 mm and has 2.4, so it becomes Zigzag."]
}

// A repeat is 16.85 mm wide where the drop lies. A down triangle has a quarter of that, less a
// line.
test "a wave's warning gives the room that its drops have" {
  belt = Band { ..band_of(10, :plain), cut: :triangles, repeats: 8, second: fill_of(:wave) }
  ring = lay_out(design_of([band_of(12, :plain), belt, band_of(18, :plain)]))[1]
  expect simplifications(2, ring)
    == ["Band 2: Wave needs 4.5 mm and has 3.7, so it becomes Ripple."]
}

fn saving(before: (Int, Int), after: (Int, Int)) -> Text {
  saving_named(
    Cleanings { washes: before.0, rinses: before.1 },
    Cleanings { washes: after.0, rinses: after.1 },
  )
}

test saving {
  (3, 0), (1, 0) => "save 2 washes"
  (1, 1), (1, 0) => "save 1 rinse"
  (1, 2), (0, 0) => "save 1 wash and 2 rinses"
  (2, 0), (0, 1) => "save 2 washes, but add 1 rinse"
  (0, 2), (1, 0) => "save 2 rinses, but add 1 wash"
}

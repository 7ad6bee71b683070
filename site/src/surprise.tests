test "a surprise suits her egg and her tool" (seed: u64, egg: Egg, tool: Tool) {
  design = surprise(seed, egg, tool)
  expect design.egg == egg and design.tool == tool and design.dabs.is_empty()
  expect lay_out(design).all(ring => ring.fields.all(placed => not placed.fit.is_simplified()))
  expect design.bands.all(band => band.first.main != band.first.ground)
}

expect surprise(1, :hen, :fine) != surprise(2, :hen, :fine)

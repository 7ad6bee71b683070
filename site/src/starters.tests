import ./rules/layout { lay_out }

expect Starter.all.all(starter => starter.design().dabs.is_empty())

test "every starter can be drawn as it's designed, on a hen's egg with a fine tool" {
  var simplified = List<(Starter, Motif)>()
  for starter in Starter.all {
    for placed in lay_out(starter.design()).flat_map(ring => ring.fields) {
      if placed.fit.is_simplified() { simplified.push((starter, placed.fit.chosen)) }
    }
  }

  expect simplified == []
}

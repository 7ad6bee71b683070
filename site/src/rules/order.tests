import ./plan { plan }
import ./slow { best_order, count_washes }

expect order_for([], [:black], []) == []
expect order_for([:white], [:white], []) == []
expect order_for([:black, :white, :yellow, :black, :scarlet], [], []) == [:yellow, :scarlet, :black]

test "her order is kept, without the dyes that the egg doesn't have" {
  expect order_for([:yellow, :black], [:black, :green, :yellow, :black], []) == [:black, :yellow]
}

test "a dye that she hasn't placed goes where it needs no wash" {
  hers: List<Dye> = [:yellow, :orange, :scarlet, :black]
  expect order_for(hers + [Dye.green], hers, []) == [:yellow, :green, :orange, :scarlet, :black]
}

test "the dyes that she has placed stay in her order" (colors: List<Dye>, preferred: List<Dye>) {
  places = order_for(colors, preferred, []).filter_map(dye => preferred.find(dye))
  expect places == places.sorted()
}

type FewDyes = List<Dye> where it.size <= 6

test "the order is the best of all that keep hers" (
  colors: FewDyes,
  preferred: List<Dye>,
  dabs: List<Dye>,
) {
  order = best_order(colors, preferred, dabs)
  expect order_for(colors, preferred, dabs) == order
  expect plan(colors, preferred, dabs).count(step => step == :wash) == count_washes(order, dabs)
}

test "left alone, any four dyes go in the best of their orders, with or without a dab" {
  for set in 0..1 << 11 {
    colors = Dye.all[1..].filter(dye => ((set >> (Int(dye) - 1)) & 1) == 1)
    if colors.size > 4 { continue }
    for dab in colors + [Dye.white] {
      expect order_for(colors, [], [dab]) == best_order(colors, [], [dab])
    }
  }
}

// Green was added after she gave her order, and blue and pink no longer show.
test "a swap keeps the places of the dyes that don't show" {
  (dyes, hers) = ([Dye.green, :black, :yellow], [Dye.black, :blue, :yellow, :pink])
  expect order_after_swap(dyes, hers, :black, :sky) == [:green, :sky, :blue, :yellow, :pink]
  expect order_after_swap(dyes, hers, :black, :pink) == [:green, :pink, :blue, :yellow, :black]
}

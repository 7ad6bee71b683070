expect order_for([], [:black]) == []
expect order_for([:white], [:white]) == []
expect order_for([:black, :white, :yellow, :black, :scarlet], []) == [:yellow, :scarlet, :black]

test "her order is kept, without the dyes that the egg doesn't have" {
  expect order_for([:yellow, :black], [:black, :green, :yellow, :black]) == [:black, :yellow]
}

test "a dye that she hasn't placed goes before the first darker one" {
  colors: List<Dye> = [:yellow, :scarlet, :black, :green]
  expect order_for(colors, [:yellow, :black, :scarlet]) == [:yellow, :green, :black, :scarlet]
}

test "the dyes that she has placed stay in her order" (colors: List<Dye>, preferred: List<Dye>) {
  places = order_for(colors, preferred).filter_map(dye => preferred.find(dye))
  expect places == places.sorted()
}

test "left alone, the baths run from light to dark" (colors: List<Dye>) {
  expect order_for(colors, []) == Dye.all.filter(dye => dye != :white and colors.has(dye))
}

// Green was added after she gave her order, and blue and pink no longer show.
test "a swap keeps the places of the dyes that don't show" {
  (baths, hers) = ([Dye.green, :black, :yellow], [Dye.black, :blue, :yellow, :pink])
  expect order_after_swap(baths, hers, :black, :sky) == [:green, :sky, :blue, :yellow, :pink]
  expect order_after_swap(baths, hers, :black, :pink) == [:green, :pink, :blue, :yellow, :black]
}

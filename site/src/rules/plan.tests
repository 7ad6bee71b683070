test "the white lines are waxed first, and each color after its own bath" {
  expect plan([:black, :white, :yellow, :white, :yellow], [])
    == [:pencil, :wax([1, 3]), :dip(:yellow), :wax([2, 4]), :dip(:black), :wax([0]), :melt]
}

test "the shell is washed before a dye that's lighter than the last" {
  expect plan([:yellow, :blue], [:blue, :yellow])
    == [:pencil, :dip(:blue), :wax([1]), :wash, :dip(:yellow), :wax([0]), :melt]
}

test "light to dark needs no wash" (colors: List<Dye>) { expect not plan(colors, []).has(:wash) }

expect plan([:white], [:black]) == [:pencil, :wax([0]), :melt]

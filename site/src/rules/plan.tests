test "the white lines are waxed first, and each color after its own bath" {
  expect plan([:black, :white, :yellow, :white, :yellow], [], [])
    == [:pencil, :wax([1, 3]), :dip(:yellow), :wax([2, 4]), :dip(:black), :wax([0]), :melt]
}

test "the shell is washed before a dye that's lighter than the last" {
  expect plan([:yellow, :blue], [:blue, :yellow], [])
    == [:pencil, :dip(:blue), :wax([1]), :wash, :dip(:yellow), :wax([0]), :melt]
}

test "it's washed before a darker dye that can't cover, but not before orange on green" {
  expect plan([:orange, :green], [:orange, :green], [])
    == [:pencil, :dip(:orange), :wax([0]), :wash, :dip(:green), :wax([1]), :melt]
  expect plan([:orange, :green], [:green, :orange], [])
    == [:pencil, :dip(:green), :wax([1]), :dip(:orange), :wax([0]), :melt]
}

expect plan([:white], [:black], []) == [:pencil, :wax([0]), :melt]

test "a dab is waxed next, and the next dye has to cover what was there before it" {
  expect plan([:yellow, :green, :scarlet, :green], [], [:green]) == [
    :pencil,
    :dip(:yellow),
    :wax([0]),
    :dab(:green, [1, 3]),
    :wax([1, 3]),
    :dip(:scarlet),
    :wax([2]),
    :melt,
  ]
}

test "a dab may need a wash, which leaves the rest of the shell white" {
  expect plan([:green, :orange, :sky], [:green, :orange, :sky], [:orange]) == [
    :pencil,
    :dip(:green),
    :wax([0]),
    :wash,
    :dab(:orange, [1]),
    :wax([1]),
    :dip(:sky),
    :wax([2]),
    :melt,
  ]
}

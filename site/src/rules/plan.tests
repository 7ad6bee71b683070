test "the white lines are waxed first, and each color after its own bath" {
  expect plan([:black, :white, :yellow, :white, :yellow], [])
    == [:pencil, :wax([1, 3]), :dip(:yellow), :wax([2, 4]), :dip(:black), :wax([0]), :melt]
}

test "the shell is washed before a dye that's lighter than the last" {
  expect plan([:yellow, :blue], [:blue, :yellow])
    == [:pencil, :dip(:blue), :wax([1]), :wash, :dip(:yellow), :wax([0]), :melt]
}

test "it's washed before a darker dye that can't cover, but not before orange on green" {
  expect plan([:orange, :green], [:orange, :green])
    == [:pencil, :dip(:orange), :wax([0]), :wash, :dip(:green), :wax([1]), :melt]
  expect plan([:orange, :green], [:green, :orange])
    == [:pencil, :dip(:green), :wax([1]), :dip(:orange), :wax([0]), :melt]
}

expect plan([:white], [:black]) == [:pencil, :wax([0]), :melt]

test "the white lines are waxed first, and each color after its own bath" {
  expect plan([:black, :white, :yellow, :white, :yellow], [], [])
    == [:pencil, :wax([1, 3]), :dip(:yellow), :wax([2, 4]), :dip(:black), :wax([0]), :melt]
}

test "the shell is washed before a dye that can't cover the last" {
  expect plan([:yellow, :blue], [:blue, :yellow], [])
    == [:pencil, :dip(:blue), :wax([1]), :wash, :dip(:yellow), :wax([0]), :melt]
}

test "it's washed before green on orange, but not before orange on green" {
  expect plan([:orange, :green], [:orange, :green], [])
    == [:pencil, :dip(:orange), :wax([0]), :wash, :dip(:green), :wax([1]), :melt]
  expect plan([:orange, :green], [:green, :orange], [])
    == [:pencil, :dip(:green), :wax([1]), :dip(:orange), :wax([0]), :melt]
}

expect plan([:white], [:black], []) == [:pencil, :wax([0]), :melt]

test "a dab is waxed next, and the next dye has to cover what was there before it" {
  expect plan([:yellow, :green, :scarlet, :green], [], [:green]) == [
    :pencil,
    :dip(:yellow),
    :wax([0]),
    :dab(:green, [1, 3]),
    :wax([1, 3]),
    :dip(:scarlet),
    :wax([2]),
    :melt,
  ]
}

test "a dab may need a wash, which leaves the rest of the shell white" {
  expect plan([:green, :orange, :sky], [:green, :orange, :sky], [:orange]) == [
    :pencil,
    :dip(:green),
    :wax([0]),
    :wash,
    :dab(:orange, [1]),
    :wax([1]),
    :dip(:sky),
    :wax([2]),
    :melt,
  ]
}

test "a rinse takes the place of a wash, and no waxing follows it" {
  expect plan([:green, :scarlet], [], [], wants_rinses: true)
    == [:pencil, :dip(:green), :wax([0]), :rinse, :dip(:scarlet), :wax([1]), :melt]
}

// The washes and rinses, when she has placed every dye.
fn cleanings(order: [Dye], dabs: [Dye]) -> List<Step> {
  plan(order, order, dabs, wants_rinses: true).filter(step => step is :wash | :rinse)
}

test cleanings {
  [:sky, :wine], []                   => [:rinse]
  [:green, :scarlet, :orange], []     => [:rinse, :wash]
  [:sky, :scarlet, :green, :wine], [] => [:rinse, :wash, :rinse]
  [:green, :black], []                => []
  [:blue, :scarlet], []               => [:wash]
  [:yellow, :green, :sky], [:green]   => [:wash]
}

test "the wash stays if the next dye can't cover orange, as orange itself can't" {
  expect cleanings([:green, each(Dye.yellow, :sky, :pink, :blue, :violet)], []) == [:wash]
  expect cleanings([:green, :orange], [:orange]) == [:wash]
}

test "a dab leaves the orange bare, so the dyes after it have to cover that too" {
  expect cleanings([:green, :scarlet], [:scarlet]) == [:rinse]
  expect cleanings([:green, :scarlet, :wine, :black], [:scarlet, :wine]) == [:rinse]
  expect cleanings([:green, :scarlet, each(Dye.blue, :orange)], [:scarlet]) == [:wash]
  expect cleanings([:green, :scarlet, :pink, :black], [:scarlet, :pink]) == [:wash]
}

// The model tries each wash as a rinse, from first to last, and keeps it if the egg comes out
// clean.
fn check_rinses(colors: [Dye], preferred: [Dye], dabs: [Dye]) {
  var steps = plan(colors, preferred, dabs)
  expect not steps.has(:rinse)
  for at in 0..steps.size {
    if steps[at] != :wash or bare_after(steps[..at]) is not :green | :sky { continue }
    steps[at] = :rinse
    is_muddy = List.filled_by(colors.size, region => spot_after(steps, region).is_muddy).has(true)
    if is_muddy { steps[at] = :wash }
  }

  expect plan(colors, preferred, dabs, wants_rinses: true) == steps
}

test "the switch only turns washes into rinses, wherever that makes no mud" (
  colors: List<Dye>,
  preferred: List<Dye>,
  dabs: List<Dye>,
) {
  check_rinses(colors, preferred, dabs)
}

test "so it does for green or sky blue and any two dyes after it, dipped or dabbed" {
  first = each(Dye.green, Dye.sky)
  for second in Dye.all[1..] {
    for third in Dye.all[1..] {
      order: List<Dye> = [first, second, third]
      for dabs in [order[..0], order[..1], order[1..2], order[2..], order[1..]] {
        check_rinses(order, order, dabs)
      }
    }
  }
}

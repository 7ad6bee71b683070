test "wax keeps the color that's under it, through a bath and a wash" {
  steps: List<Step> = [:dip(:yellow), :wax([0]), :dip(:black), :wash]
  expect spot_after(steps, 0) == Spot { color: :yellow, is_waxed: true }
  expect spot_after(steps, 1) == Spot { color: :white }
}

test "a dye on a color that it can't cover makes mud, unless the shell is washed between them" {
  expect spot_after([:dip(:scarlet), :dip(:yellow)], 0).is_muddy
  expect spot_after([:dip(:scarlet), :wash, :dip(:yellow)], 0) == Spot { color: :yellow }
}

expect spot_after([:dip(:green), :wax([0]), :melt], 0) == Spot { color: :green }

test "green on orange makes mud too, and a later wash doesn't excuse it" {
  expect spot_after([:dip(:orange), :dip(:green)], 0).is_muddy
  expect spot_after([:dip(:orange), :dip(:green), :wash, :dip(:black)], 0).is_muddy
}

expect spot_after([:dip(:green), :dip(:orange)], 0) == Spot { color: :orange }
expect bare_after([:pencil, :dip(:green), :wax([0])]) == :green
expect bare_after([:pencil, :dip(:green), :wax([0]), :wash]) == :white

test "a dab colors only its regions, and strips nothing" {
  steps: List<Step> = [:dip(:yellow), :dab(:green, [1])]
  expect [0, 1].map(region => spot_after(steps, region).color) == [:yellow, :green]
  expect bare_after(steps) == :yellow
  expect spot_after([:dip(:green), :dab(:orange, [0])], 0).is_muddy
}

test "a rinse leaves the bare shell orange, and makes mud of a color that it can't strip" {
  steps: List<Step> = [:dip(each(Dye.green, Dye.sky)), :wax([0]), :rinse]
  expect spot_after(steps, 0) == spot_after(steps[..2], 0)
  expect spot_after(steps, 1) == Spot { color: :orange } and bare_after(steps) == :orange
  expect spot_after(steps + [Step.dip(:pink)], 1).is_muddy
  expect spot_after([:dip(:blue), :rinse], 0).is_muddy
}

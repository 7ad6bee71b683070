import ../wording { percent }

test obstacle_to_dab {
  :green, :white, 0.2049 => none
  :green, :white, 0.2051 => some(:covers_too_much)
  :green, :green, 0.01   => some(:colors_the_lines)
}

test "a dye can be dabbed just when the list shows 20% or less" {
  for step in 1..=10_000 {
    share = F64(step) / 10_000.0
    shown = percent(share).replace("under ", "").replace("over ", "").replace("%", "")
    is_small = (shown.to_int() else panic("it's a number")) <= 20
    expect (obstacle_to_dab(:green, :white, share) is none) == is_small
  }
}

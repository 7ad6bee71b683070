import math { pi }

fn seen(x: F64, y: F64, radians: F64) -> Hit { hit(x, y, tilt_of(radians)) else panic("it missed") }

test "an upright egg is one length tall, and 0.76 wide at its widest" {
  expect seen(0.0, 0.4999, 0.0).depth < 0.01 and seen(0.0, -0.4999, 0.0).depth > 0.99
  expect seen(0.3799, -0.075, 0.0).turns.is_near(0.25, 0.01)
  expect [(0.0, 0.501), (0.0, -0.501), (0.381, -0.075)].all(
    ((x, y)) => hit(x, y, tilt_of(0.0)) is none
  )
}

test "tipping the egg shows its tip, and tipping it back shows its base" {
  expect seen(0.0, 0.0, pi / 2.0).depth.is_near(0.0, 0.001)
  expect seen(0.0, 0.0, -pi / 2.0).depth.is_near(1.0, 0.001)
}

test "there's no crack where the egg's two halves meet" {
  lean = each(-14..=14)
  for step in -100..=100 {
    expect hit(0.1, F64(step) * 0.003, tilt_of(F64(lean) / 10.0)) is not none
  }
}

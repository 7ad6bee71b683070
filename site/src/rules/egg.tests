// Ramanujan's formula for a quarter of an ellipse.
fn quarter_ellipse(a: F64, b: F64) -> F64 {
  pi * (3.0 * (a + b) - ((3.0 * a + b) * (a + 3.0 * b)).sqrt()) / 4.0
}

test "a hen's egg measures what the formula for an ellipse gives" {
  to_widest = quarter_ellipse(32.775, 21.66)
  expect Egg.hen.tip_to_base().is_near(to_widest + quarter_ellipse(24.225, 21.66), 0.01)
  expect Egg.hen.girth_at(to_widest).is_near(tau * 21.66, 0.01)
  expect share_of_depth(pi / 2.0).is_near(to_widest / Egg.hen.tip_to_base(), 0.001)
}

test "the girth shrinks to nothing at each end, and sooner toward the tip" {
  base = Egg.hen.tip_to_base()
  expect Egg.hen.girth_at(0.0).is_near(0.0, 0.001) and Egg.hen.girth_at(base).is_near(0.0, 0.001)
  expect Egg.hen.girth_at(1.0).is_near(tau, 0.01)
  expect Egg.hen.girth_at(20.0) < Egg.hen.girth_at(base - 20.0)
}

// A millimeter from either end, the shell is nearly flat, and its girth is that of a circle.
test "the meridians fan out from each end, and are parallel where the egg is widest" {
  expect Egg.hen.flare_at(1.0).is_near(1.0, 0.01)
  expect Egg.hen.flare_at(Egg.hen.tip_to_base() - 1.0).is_near(-1.0, 0.01)
  expect Egg.hen.flare_at(quarter_ellipse(32.775, 21.66)).is_near(0.0, 0.001)
}

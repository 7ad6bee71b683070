// Turns shapes into spans, which are the stretches of each row that they cover. Row 0 has its
// center at y = 0.5, and lengths are in rows.
import ./marks { Point }

pub data Span { row: Int, left: F64, right: F64 }

// The first row whose center is at or below y.
pub fn row_from(y: F64) -> Int { (y - 0.5).ceil().to_int_clamped(-100_000, 100_000) }

// The path has to end where it began.
pub fn inside(path: [Point]) -> List<Span> {
  var crossings = List<(Int, F64)>()
  for end in 1..path.size {
    (from, to) = (path[end - 1], path[end])
    for row in row_from(min(from.y, to.y))..row_from(max(from.y, to.y)) {
      crossings.push((row, from.toward(to, (F64(row) + 0.5 - from.y) / (to.y - from.y)).x))
    }
  }

  crossings.sort_with((a, b) => a.0 < b.0 or (a.0 == b.0 and a.1 < b.1))
  List.filled_by(crossings.size / 2, pair => {
    Span {
      row: crossings[2 * pair].0,
      left: crossings[2 * pair].1,
      right: crossings[2 * pair + 1].1,
    }
  })
}

// What a round tip covers as it follows the path. The spans overlap. `lean_at` says how the
// picture is skewed near a point, as how far right its true vertical goes for each row down.
pub fn along(path: [Point], radius: F64, lean_at: fn(Point) -> F64) -> List<Span> {
  var spans = List<Span>()
  for end in 1..path.size {
    // Each stroke is set upright, where the tip is round, and its spans are skewed back.
    lean = lean_at(path[end - 1].toward(path[end], 0.5))
    (from, to) = (upright(path[end - 1], lean), upright(path[end], lean))
    for row in row_from(min(from.y, to.y) - radius)..row_from(max(from.y, to.y) + radius) {
      y = F64(row) + 0.5
      spans.push(Span {
        row,
        left: reach(from, to, radius, y, -1.0) + lean * y,
        right: reach(from, to, radius, y, 1.0) + lean * y,
      })
    }
  }

  spans
}

fn upright(point: Point, lean: F64) -> Point { Point { ..point, x: point.x - lean * point.y } }

// How far the tip gets along the row at y, to the right if `side` is 1 and to the left if it's -1.
// That happens where the stroke's edge crosses the row, or else at the end that's nearest to it.
fn reach(from: Point, to: Point, radius: F64, y: F64, side: F64) -> F64 {
  (dx, dy) = (to.x - from.x, to.y - from.y)
  share = if dy.abs() < 1e-9 {
    if dx * side > 0.0 { 1.0 } else { 0.0 }
  } else {
    ((y + side * dy.sign() * radius * dx / dx.hypot(dy) - from.y) / dy).clamp(0.0, 1.0)
  }

  off_row = from.y + share * dy - y
  from.x + share * dx + side * max(radius * radius - off_row * off_row, 0.0).sqrt()
}

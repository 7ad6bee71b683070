// Slow, plain ways to ask what lies at one point of a figure. The painter works a row at a time,
// and uses none of these.
import ../rules/design { Part }
import ../rules/motif { Motif }
import ./figures { marks_of }
import ./marks { Point }

pub fn distance_to_path(point: Point, path: [Point]) -> F64 {
  var nearest = F64.infinity()
  for end in 1..path.size {
    (from, to) = (path[end - 1], path[end])
    (dx, dy) = (to.x - from.x, to.y - from.y)
    along = ((point.x - from.x) * dx + (point.y - from.y) * dy) / max(dx * dx + dy * dy, 1e-12)
    nearest = min(nearest, point.distance_to(from.toward(to, along.clamp(0.0, 1.0))))
  }

  nearest
}

// A point is inside if the path crosses an odd number of times to the right of it.
pub fn is_inside(point: Point, path: [Point]) -> Bool {
  var inside = false
  for end in 1..path.size {
    (from, to) = (path[end - 1], path[end])
    if (from.y > point.y) == (to.y > point.y) { continue }
    if point.x < from.x + (point.y - from.y) / (to.y - from.y) * (to.x - from.x) {
      inside = not inside
    }
  }

  inside
}

// What a figure has at a point, if its lines are thin and its patches have no outlines.
pub fn part_at(motif: Motif, point: Point) -> Part {
  on_top = marks_of(motif).last_where(mark => {
    if mark.style == :line {
      distance_to_path(point, mark.path()) < 0.03
    } else {
      is_inside(point, mark.path())
    }
  })

  on_top?.part else :ground
}

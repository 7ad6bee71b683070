// The prover takes each motif's `needs` on trust, so these measure the figures to check them.
import ./marks { tiled }

fn whole_figure(motif: Motif) -> List<Mark> {
  tiles = Size(tiles_across(motif))
  tiled(marks_of(motif), tiles, tiles)
}

fn distance_to_path(point: Point, path: [Point]) -> F64 {
  var nearest = F64.infinity()
  for end in 1..path.size {
    (from, to) = (path[end - 1], path[end])
    (dx, dy) = (to.x - from.x, to.y - from.y)
    along = ((point.x - from.x) * dx + (point.y - from.y) * dy) / max(dx * dx + dy * dy, 1e-12)
    nearest = min(nearest, point.distance_to(from.toward(to, along.clamp(0.0, 1.0))))
  }

  nearest
}

test "an emblem keeps within its circle" {
  for motif in Motif.all.filter(it => it.kind == :emblem) {
    for mark in marks_of(motif) {
      expect mark.points.all(point => point.distance_to(center) <= 1.001)
    }
  }
}

test "at its smallest, a motif's spots are as wide as the tool" {
  for motif in Motif.all {
    for mark in whole_figure(motif).filter(it => it.style == :spot) {
      width = mark.points[8].distance_to(mark.points[24])
      expect width / 2.0 * F64(motif.needs) >= 1.0
    }
  }
}

test "at its smallest, the end of a line either joins another mark or stands clear of it" {
  for motif in Motif.all {
    marks = whole_figure(motif)
    line_width = 2.0 / F64(motif.needs)
    for mark in marks.filter(it => it.style == :line) {
      for end in [mark.points[0], mark.points[mark.points.size - 1]] {
        gaps = marks.filter(it => it != mark).map(other => distance_to_path(end, other.path()))
        expect gaps.any(gap => gap < 0.03) or gaps.all(gap => gap >= line_width)
      }
    }
  }
}

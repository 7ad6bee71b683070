// The prover takes each motif's `needs` on trust, so these measure the figures to check them.
import ./marks { tiled }
import ./scan
import ./tracing { distance_to_path, part_at }

fn whole_figure(motif: Motif) -> List<Mark> {
  tiles = Size(tiles_across(motif))
  tiled(marks_of(motif), tiles, tiles)
}

test "an emblem keeps within its circle" {
  for motif in Motif.all.filter(it => it.kind == :emblem) {
    for mark in marks_of(motif) {
      expect mark.points.all(point => point.distance_to(center) <= 1.001)
    }
  }
}

// What someone would see, going along a line from one side of a figure to the other.
fn parts_along(motif: Motif, from: Point, to: Point) -> List<Part> {
  List.filled_by(101, step => part_at(motif, from.toward(to, (F64(step) + 0.5) / 101.0)))
}

// These run on round the egg, where the other borders stand apart.
const running_borders: List<Motif> = [:stripe, :ripple, :wave, :zigzag, :teeth, :rope]

test "a border or a mesh meets its neighbor, with nothing cut off between them" {
  for motif in Motif.all.filter(it => it.kind != :emblem) {
    // These are just inside the edges, since a point on a patch's edge is neither in nor out.
    (left, right) = (
      parts_along(motif, at(-0.9999, -1.0), at(-0.9999, 1.0)),
      parts_along(motif, at(0.9999, -1.0), at(0.9999, 1.0)),
    )
    expect (motif, left) == (motif, right)
    if motif.kind == :mesh {
      expect parts_along(motif, at(-1.0, -0.9999), at(1.0, -0.9999))
        == parts_along(motif, at(-1.0, 0.9999), at(1.0, 0.9999))
    }
  }
}

// Part of a wave could still meet its neighbor, but with a kink.
test "a wave runs on past its side just as the next one begins" {
  past = parts_along(:wave, at(1.3, -1.0), at(1.3, 1.0))
  expect past.has(:main) and past == parts_along(:wave, at(-0.7, -1.0), at(-0.7, 1.0))
}

test "a running border reaches from side to side with no gap" {
  for motif in running_borders {
    for step in -20..=20 {
      x = F64(step) / 20.0
      expect marks_of(motif)
        .any(mark => mark.points.any(it => it.x <= x) and mark.points.any(it => it.x >= x))
    }
  }
}

// A wave and a rope run past their sides, where the next repeat draws the same thing.
test "no other border or mesh strays out of its square, where its field would cut it off" {
  for motif in Motif.all.filter(it => it.kind != :emblem) {
    for point in marks_of(motif).flat_map(mark => mark.points) {
      expect point.y.abs() <= 1.001 and (point.x.abs() <= 1.001 or motif is :wave | :rope)
    }
  }
}

test "at its smallest, a motif's spots are as wide as the tool" {
  for motif in Motif.all {
    for mark in whole_figure(motif).filter(it => it.style == :spot) {
      width = mark.points[8].distance_to(mark.points[24])
      expect width / 2.0 * F64(motif.needs) >= 1.0
    }
  }
}

test "at its smallest, the end of a line either joins another mark or stands clear of it" {
  for motif in Motif.all {
    marks = whole_figure(motif)
    line_width = 2.0 / F64(motif.needs)
    for mark in marks.filter(it => it.style == :line) {
      for end in [mark.points[0], mark.points[mark.points.size - 1]] {
        gaps = marks.filter(it => it != mark).map(other => distance_to_path(end, other.path()))
        expect gaps.any(gap => gap < 0.03) or gaps.all(gap => gap >= line_width)
      }
    }
  }
}

fn gap_between(a: [Point], b: [Point]) -> F64 {
  var nearest = F64.infinity()
  for point in a { nearest = min(nearest, distance_to_path(point, b)) }
  nearest
}

// From the middle of one line to the middle of the next, that takes two widths.
test "at its smallest, lines that don't meet have room for the tool between them" {
  for motif in Motif.all {
    paths = whole_figure(motif).filter(it => it.style == :line).map(it => it.path())
    line_width = 2.0 / F64(motif.needs)
    for index, path in paths {
      for other in paths[..index] {
        gap = min(gap_between(path, other), gap_between(other, path))
        expect gap < 0.06 or gap >= 2.0 * line_width
      }
    }
  }
}

test "at their smallest, the horns' coils have room for the tool between them" {
  // The spiral is the last 49 points of the horn, and goes round once in 30 of them.
  spiral = horns()[0].points[1..]
  expect spiral.size == 49
  for outer in 0..spiral.size - 20 {
    expect distance_to_path(spiral[outer], spiral[outer + 19..])
      >= 2.0 * 2.0 / F64(Motif.horns.needs)
  }
}

// Each point that's inside the mark, on a grid this many to the unit.
const grid = 40.0

fn points_in(mark: Mark) -> List<Point> {
  var points = List<Point>()
  for span in scan.inside(mark.path().map(it => at(it.x * grid, it.y * grid))) {
    for column in scan.row_from(span.left)..scan.row_from(span.right) {
      points.push(at((F64(column) + 0.5) / grid, (F64(span.row) + 0.5) / grid))
    }
  }

  points
}

test "at its smallest, each of a motif's patches has room for the tool between its outlines" {
  var too_narrow = List<Motif>()
  for motif in Motif.all {
    marks = whole_figure(motif)
    for index, mark in marks {
      if mark.style != :patch { continue }

      // The outlines of later patches lie over this one. Half of each outline is inside it.
      outlines = marks[index..].filter(it => it.style == :patch).map(it => it.path())
      line_width = 2.0 / F64(motif.needs)
      has_room = points_in(mark).any(point => {
        outlines.all(path => distance_to_path(point, path) >= line_width)
      })

      if not has_room and not too_narrow.has(motif) { too_narrow.push(motif) }
    }
  }

  expect too_narrow == []
}

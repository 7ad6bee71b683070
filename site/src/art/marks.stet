// The marks that a motif is made of, and ways to build them. A motif is drawn from -1 to 1 each
// way, with y going down, and an emblem keeps within the circle of radius 1.
import math { pi, tau }
import ../rules/design { Part }

pub data Point { x: F64, y: F64 }

pub fn at(x: F64, y: F64) -> Point { Point { x, y } }

// The angle is in turns, clockwise from the top.
pub fn polar(radius: F64, turns: F64) -> Point {
  at(radius * (turns * tau).sin(), -radius * (turns * tau).cos())
}

pub fn Point.toward(self, other: Point, share: F64) -> Point {
  at(@x + (other.x - @x) * share, @y + (other.y - @y) * share)
}

pub fn Point.distance_to(self, other: Point) -> F64 { (other.x - @x).hypot(other.y - @y) }

// A patch is filled, and outlined in the egg's line color. A line is as wide as the tool, and a
// spot is filled with no outline.
pub type Style = patch | line | spot
pub data Mark { style: Style, part: Part, points: List<Point> }

pub fn patch(part: Part, take points: List<Point>) -> Mark { Mark { style: :patch, part, points } }

pub fn line(part: Part, take points: List<Point>) -> Mark { Mark { style: :line, part, points } }

pub fn spot(part: Part, center: Point, radius: F64) -> Mark {
  Mark { style: :spot, part, points: circle(center, radius) }
}

// Follows a curve from 0 to 1, in this many steps.
pub fn curve(steps: Size, point_at: fn(F64) -> Point) -> List<Point> {
  List.filled_by(steps + 1, step => point_at(F64(step) / F64(steps)))
}

pub fn circle(center: Point, radius: F64) -> List<Point> {
  List.filled_by(32, step => {
    offset = polar(radius, F64(step) / 32.0)
    at(center.x + offset.x, center.y + offset.y)
  })
}

// Bows to one side of the straight line by `bulge`.
pub fn bow(from: Point, to: Point, bulge: F64) -> List<Point> {
  length = from.distance_to(to)
  curve(12, along => {
    point = from.toward(to, along)
    out = bulge * (along * pi).sin() / length
    at(point.x + (to.y - from.y) * out, point.y - (to.x - from.x) * out)
  })
}

pub fn leaf(from: Point, to: Point, width: F64) -> List<Point> {
  bow(from, to, width / 2.0) + bow(to, from, width / 2.0)[1..12]
}

fn Mark.moved(self, move: fn(Point) -> Point) -> Mark { Mark { ..self, points: @points.map(move) } }

pub fn Mark.turned(self, turns: F64) -> Mark {
  (sin, cos) = ((turns * tau).sin(), (turns * tau).cos())
  @moved(it => at(it.x * cos - it.y * sin, it.x * sin + it.y * cos))
}

// Repeats the marks evenly round the center.
pub fn around(count: Size, marks: [Mark]) -> List<Mark> {
  var all = List<Mark>()
  for copy_number in 0..count {
    all.append(marks.map(mark => mark.turned(F64(copy_number) / F64(count))))
  }

  all
}

// The marks, and their reflections from left to right.
pub fn both_sides(marks: [Mark]) -> List<Mark> {
  marks + marks.map(mark => mark.moved(it => at(-it.x, it.y)))
}

// Repeats the marks in a grid, which covers the square that they were drawn in.
pub fn tiled(marks: [Mark], columns: Size, rows: Size) -> List<Mark> {
  var all = List<Mark>()
  for row in 0..rows {
    for column in 0..columns {
      all.append(marks.map(mark => mark.moved(it => {
        at(
          (it.x + F64(2 * column + 1)) / F64(columns) - 1.0,
          (it.y + F64(2 * row + 1)) / F64(rows) - 1.0,
        )
      })))
    }
  }

  all
}

// The path that the tool follows, in pieces short enough to bend with the shell.
pub fn Mark.path(self) -> List<Point> {
  corners = if @style == :line { @points } else { @points + [@points[0]] }
  var path: List<Point> = [corners[0]]
  for end in 1..corners.size {
    (from, to) = (corners[end - 1], corners[end])
    pieces = (from.distance_to(to) / 0.1).ceil().to_int_clamped(1, 100)
    path.extend(curve(pieces, along => from.toward(to, along))[1..])
  }

  path
}

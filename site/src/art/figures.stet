// What each motif looks like.
import math { pi, tau }
import ../rules/design { Part }
import ../rules/motif { Motif }
import ./marks {
  Mark, Point, around, at, both_sides, bow, circle, curve, leaf, line, patch, polar, spot,
}

const center = Point { x: 0.0, y: 0.0 }

// Later marks lie over earlier ones. A mesh gives just one of its tiles. The dots at an emblem's
// rim are larger than the tool needs, since they're skewed thinner near an end of the egg.
pub fn marks_of(motif: Motif) -> List<Mark> {
  match motif {
    :plain => []
    :dot => [spot(:main, center, 0.5)]
    :cross => cross()
    :ring => [patch(:main, circle(center, 0.85)), spot(:accent, center, 0.3)]
    :spark => spark()
    :star => star()
    :rose => rose()
    :windmill => windmill()
    :sun => sun()
    :clover => clover()
    :flower => flower()
    :twig => twig()
    :sprig => sprig()
    :wheat => wheat()
    :tulip => tulip()
    :fir => fir()
    :horns => horns()
    :stripe => [line(:main, [at(-1.0, 0.0), at(1.0, 0.0)])]
    :ripple => [line(:main, curve(24, along => at(2.0 * along - 1.0, 0.5 * (along * tau).cos())))]
    :wave => wave()
    :bar => [line(:main, [at(0.0, -1.0), at(0.0, 1.0)])]
    :zigzag => [line(:main, [at(-1.0, 0.6), at(0.0, -0.6), at(1.0, 0.6)])]
    :teeth => teeth()
    :rope => rope()
    :leaf => [patch(:main, leaf(at(0.0, -1.0), at(0.0, 1.0), 1.7))]
    :petal => petal()
    :lattice | :net | :sieve => crossed_lines()
    :checker => [patch(:main, [at(0.0, -1.0), at(1.0, 0.0), at(0.0, 1.0), at(-1.0, 0.0)])]
  }
}

// Whether a field with this motif has anything in this part's color.
pub fn has_part(motif: Motif, part: Part) -> Bool {
  part == :ground or marks_of(motif).any(mark => mark.part == part)
}

// How many of a mesh's tiles lie across its room.
pub table tiles_across(motif: Motif) -> Int {
  :lattice => 2
  :checker => 3
  :net     => 4
  :sieve   => 7
  else     => 1
}

fn cross() -> List<Mark> { around(4, [line(:main, [center, polar(0.9, 0.0)])]) }

fn spark() -> List<Mark> {
  corners = List.filled_by(8, n => polar(if n % 2 == 0 { 1.0 } else { 0.42 }, F64(n) / 8.0))
  [patch(:main, corners)]
}

// Eight rhombuses meet at the center.
fn star() -> List<Mark> {
  side = 1.0 / (2.0 * (tau / 16.0).cos())
  facet: List<Point> = [center, polar(side, 0.0), polar(1.0, 1.0 / 16.0), polar(side, 1.0 / 8.0)]
  around(4, [patch(:main, facet), patch(:accent, facet).turned(1.0 / 8.0)])
}

fn rose() -> List<Mark> {
  tip = 1.0 / 16.0
  facet: List<Point> = [center, polar(0.54, 0.0), polar(1.0, tip), polar(0.54, 2.0 * tip)]
  ray = [line(:accent, [polar(0.56, 0.0), polar(0.75, 0.0)]), spot(:accent, polar(0.91, 0.0), 0.07)]
  around(8, ray + [patch(:main, facet)])
    + around(8, [patch(:accent, facet.map(corner => center.toward(corner, 0.56)))])
}

fn windmill() -> List<Mark> {
  sail: List<Point> = [center, polar(1.0, 0.0), polar(0.72, 1.0 / 8.0)]
  around(2, [patch(:main, sail), patch(:accent, sail).turned(0.25)])
}

fn sun() -> List<Mark> {
  ray = patch(:main, [polar(0.5, -0.0625), polar(1.0, 0.0), polar(0.5, 0.0625)])
  around(8, [ray]) + [patch(:accent, circle(center, 0.5)), patch(:main, circle(center, 0.22))]
}

fn clover() -> List<Mark> {
  around(4, [
    patch(:main, leaf(center, polar(1.0, 0.125), 0.5)),
    spot(:accent, polar(0.72, 0.0), 0.135),
  ])
}

fn flower() -> List<Mark> {
  around(8, [
    patch(:main, leaf(polar(0.14, 0.0), polar(1.0, 0.0), 0.38)),
    spot(:accent, polar(0.91, 1.0 / 16.0), 0.085),
  ]) + [patch(:accent, circle(center, 0.24))]
}

fn stem(top: F64) -> Mark { line(:accent, [at(0.0, 0.98), at(0.0, top)]) }

fn twig() -> List<Mark> {
  [stem(0.0), patch(:main, leaf(at(0.0, 0.05), at(0.0, -1.0), 0.46))]
    + both_sides([patch(:main, leaf(at(0.0, 0.55), at(0.88, -0.1), 0.44))])
}

fn sprig() -> List<Mark> {
  leaves = [(0.78, 0.82), (0.3, 0.86), (-0.16, 0.68)].map(((y, reach)) => {
    patch(:main, leaf(at(0.0, y), at(reach, y - 0.44), 0.27))
  })

  [stem(-0.4), patch(:accent, leaf(at(0.0, -0.36), at(0.0, -1.0), 0.3))] + both_sides(leaves)
}

fn wheat() -> List<Mark> {
  var side = List<Mark>()
  for y in [-0.1, 0.3, 0.7] {
    tip = at(0.46, y - 0.42)
    side.push(line(:accent, [tip, at(0.66, y - 0.64)]))
    side.push(patch(:main, leaf(at(0.0, y), tip, 0.26)))
  }

  [stem(-0.3), patch(:main, leaf(at(0.0, -0.3), at(0.0, -0.95), 0.28))] + both_sides(side)
}

fn tulip() -> List<Mark> {
  base = at(0.0, 0.2)
  tip = at(0.56, -0.74)
  [stem(0.2), patch(:accent, leaf(base, at(0.0, -1.0), 0.56))] + both_sides([
    patch(:main, bow(base, tip, -0.3) + bow(tip, base, -0.1)[1..12]),
    patch(:accent, leaf(at(0.0, 0.86), at(0.84, 0.36), 0.28)),
  ])
}

fn fir() -> List<Mark> {
  boughs = [(-0.96, 0.26), (-0.62, 0.42), (-0.28, 0.58), (0.06, 0.72), (0.4, 0.6)]
  needles = boughs.map(((y, reach)) => line(:main, [at(0.0, y), at(reach, y + 0.62 * reach)]))
  [line(:main, [at(0.0, 0.98), at(0.0, -0.96)])] + both_sides(needles)
}

fn horns() -> List<Mark> {
  spiral = curve(48, along => {
    offset = polar(0.47 - 0.38 * along, 0.75 + 1.6 * along)
    at(0.47 + offset.x, -0.16 + offset.y)
  })

  both_sides([line(:main, [at(0.0, 0.95)] + spiral), spot(:accent, at(0.36, 0.56), 0.11)])
    + [spot(:accent, at(0.0, -0.8), 0.11)]
}

// A stream, with a drop in each of its bends.
fn wave() -> List<Mark> {
  // The stream runs on past both edges, so that its ends aren't outlined.
  middle = curve(36, along => at(3.0 * along - 1.5, -0.44 * ((3.0 * along - 1.5) * pi).cos()))
  banks = middle.map(it => at(it.x, it.y - 0.3)) + middle.reversed().map(it => at(it.x, it.y + 0.3))
  drops = [at(0.0, 0.5), at(-1.0, -0.5), at(1.0, -0.5)].map(place => {
    // A wave is usually stretched wide, which makes these round.
    Mark {
      style: :spot,
      part: :accent,
      points: circle(center, 0.2).map(it => at(place.x + it.x / 1.6, place.y + it.y)),
    }
  })

  [patch(:main, banks)] + drops
}

fn teeth() -> List<Mark> { [patch(:main, [at(-1.0, 1.0), at(0.0, -1.0), at(1.0, 1.0)])] }

// Two slanting strands. The first comes again on the right, since the edge cuts it in two.
fn rope() -> List<Mark> {
  [-2.0, -1.0, 0.0].map(left => {
    corners: List<Point> = [
      at(left, 1.0),
      at(left + 1.0, -1.0),
      at(left + 2.0, -1.0),
      at(left + 1.0, 1.0),
    ]
    patch(if left == -1.0 { :main } else { :accent }, corners)
  })
}

fn petal() -> List<Mark> {
  [
    patch(:main, leaf(at(0.0, -1.0), at(0.0, 1.0), 1.9)),
    patch(:accent, leaf(at(0.0, -0.45), at(0.0, 0.6), 0.8)),
  ]
}

fn crossed_lines() -> List<Mark> { both_sides([line(:main, [at(-1.0, -1.0), at(1.0, 1.0)])]) }

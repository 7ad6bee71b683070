import ../rules/design { Band, Cut }
import ../rules/egg { Egg }
import ../rules/layout { lay_out }
import ../rules/motif { Motif }
import ../rules/repeats { Repeats, full_turn }
import ../rules/tool { Tool }
import ../testing/samples { band_of, belted, design_from, design_of, fill_of }
import ./marks { polar }
import ./numbering { divider_code }

const test_rows = 800

fn painted(design: Design) -> Surface { paint(design, lay_out(design), test_rows) }

fn painted_belt(belt: Band, tool: Tool = :fine) -> Surface {
  painted(belted(belt, cap_height: 15, tool: tool))
}

// How many separate stretches of a region someone would meet, going once round the egg.
fn stretches(map: Surface, row: u16, code: u8) -> Int {
  runs_in(List.filled_by(full_turn / 8, step => map.code_at(row, u16(step * 8))), code)
}

fn runs_in(codes: [u8], code: u8) -> Int {
  var count = 0
  for step, here in codes {
    if here == code and codes[(step + 1) % codes.size] != code { count += 1 }
  }

  count
}

test "going round a band meets each motif whole" (repeats: Repeats) {
  map = painted_belt(Band { ..band_of(2, :dot), repeats })
  expect stretches(map, 400, code_of(1, :first, :main)) == repeats
  expect stretches(map, 400, divider_code) == 0
}

// Half way down, a row crosses each of these once or twice.
test "a border goes round as many times as its band says" (repeats: Repeats) {
  crossings: List<(Motif, Int)> = [
    (:ripple, 2), (:wave, 2), (:bar, 1), (:zigzag, 2), (:teeth, 1), (:rope, 1), (:leaf, 1),
    (:petal, 2),
  ]
  for (motif, count) in crossings {
    design = Design {
      ..belted(Band { ..band_of(10, motif), repeats }, cap_height: 15),
      egg: :goose,
      tool: :extra_fine,
    }

    expect stretches(painted(design), 400, code_of(1, :first, :main)) == count * repeats
  }
}

fn fields_of(design: Design) -> List<Placed> { lay_out(design).flat_map(ring => ring.fields) }

// The fields of three such bands, which lie round the tip, the middle and the base.
fn fields_with(motif: Motif, band: Band, cut: Cut, egg: Egg, tool: Tool) -> List<Placed> {
  filled = Band { ..band, cut, first: fill_of(motif), second: fill_of(motif) }
  design = Design {
    ..design_of([Band { ..filled, height: 20 }, filled, Band { ..filled, height: 20 }]),
    egg,
    tool,
  }

  fields_of(design)
}

test "a border narrows with its field, so that no edge cuts it off" (band: Band, egg: Egg) {
  for cut in Cut.all {
    for placed in fields_with(:petal, band, cut, egg, :extra_fine) {
      for point in marks_in(placed).flat_map(mark => mark.path()) {
        (place, field) = (on_shell(point, placed), placed.field)
        expect field.top - 1e-6 <= place.y <= field.bottom + 1e-6
        expect place.x.abs() <= field.width_at(place.y) / 2.0 + 1e-6
      }
    }
  }
}

test "no dividing line cuts into an emblem or its outline" (band: Band, egg: Egg, tool: Tool) {
  half_line = to_millimeters(tool.line_width) / 2.0
  tip = List.filled_by(8, way => polar(half_line, F64(way) / 8.0))
  for cut in Cut.all {
    for placed in [Motif.rose, :tulip].flat_map(motif => fields_with(motif, band, cut, egg, tool)) {
      field = placed.field
      for place in marks_in(placed).flat_map(mark => mark.points).map(it => on_shell(it, placed)) {
        for edge in tip.map(it => at(place.x + it.x, place.y + it.y)) {
          divider = half_line * field.slant_at(edge.y).hypot(1.0)
          expect field.top + half_line <= edge.y <= field.bottom - half_line
          expect edge.x.abs() <= field.width_at(edge.y) / 2.0 - divider
        }
      }
    }
  }
}

test "each cut takes turns with its two fills, with a line between them" (cut: Cut) {
  if cut == :ribbon { return }
  map = painted_belt(Band { ..band_of(10, :plain), cut, repeats: 5 })
  expect stretches(map, 350, code_of(1, :first, :ground)) == 5
  expect stretches(map, 350, code_of(1, :second, :ground)) == 5
  expect stretches(map, 350, divider_code) == 10
}

test "the line between two bands is as wide as the tool" {
  map = painted(Design { ..design_of([band_of(5, :plain), band_of(5, :plain)]), tool: :heavy })
  lined =
    List.filled_by(test_rows, row => map.code_at(u16(row), 0)).count(code => code == divider_code)

  // A row is a tenth of a millimeter.
  expect lined == 10
}

test "a flipped band has its teeth pointing down" (is_flipped: Bool) {
  map = painted_belt(Band { ..band_of(10, :teeth), is_flipped })
  tooth = code_of(1, :first, :main)
  (upper, lower) =
    (map.cells_of(330).count(it => it == tooth), map.cells_of(470).count(it => it == tooth))
  expect (upper > lower) == is_flipped
}

test "a motif that's too fine is painted just as its simpler form would be" {
  rose = painted_belt(Band { ..band_of(4, :rose), repeats: 8 })
  expect rose == painted_belt(Band { ..band_of(4, :star), repeats: 8 })
  expect rose != painted_belt(Band { ..band_of(4, :spark), repeats: 8 })
}

// How many millimeters of one repeat a region takes, half way down, where the egg is 135.3 round.
fn width_at_middle(map: Surface, code: u8) -> F64 {
  cells = map.cells_of(400)
  F64(cells.count(it => it == code)) / F64(cells.size) * 135.3 / F64(map.rows[400].repeats)
}

test "a line in a motif is as wide as the tool" {
  map = painted_belt(Band { ..band_of(10, :bar), repeats: 4 }, tool: :heavy)
  expect width_at_middle(map, code_of(1, :first, :main)).is_near(1.0, 0.1)
}

// What's at a place on the shell, which is `turns` round from the front.
fn code_on(map: Surface, egg: Egg, depth: F64, turns: F64) -> u8 {
  row = (depth / egg.tip_to_base() * F64(map.rows.size)).to_int_clamped(0, map.rows.size - 1)
  map.code_at(u16(row), u16.wrap((turns * F64(full_turn)).to_int_clamped()))
}

// The tip is measured on the shell, and not on the map. It's made a row smaller than its 0.5 mm.
test "wherever a line or an outline runs, the tool's tip covers no ground" {
  set_time_limit(2m)
  (cut, is_flipped) = (each(Cut.ribbon, Cut.panels, Cut.triangles, Cut.diamonds), each(false, true))
  tip = List.filled_by(12, way => polar(0.42, F64(way) / 12.0))
  var too_thin = Set<Motif>()
  for motif in [Motif.ripple, :zigzag, :teeth, :petal, :lattice, :star, :fir] {
    band = Band { ..band_of(20, motif), cut, is_flipped, repeats: 2, second: fill_of(motif) }
    design = Design { ..design_of([band, band, band]), tool: :heavy }
    (egg, rings) = (design.egg, lay_out(design))
    map = paint(design, rings, 1200)
    for index, ring in rings {
      for placed in ring.fields {
        (field, ground) = (placed.field, code_of(index, placed.field.slot, :ground))
        for point in marks_in(placed).filter(it => it.style != :spot).flat_map(it => it.path()) {
          place = on_shell(at(point.x, if is_flipped { -point.y } else { point.y }), placed)

          // Beside a pole, the tip reaches round to the other side.
          girth = egg.girth_at(place.y)
          if girth < 12.0 or place.x.abs() > field.width_at(place.y) / 2.0 { continue }
          turns = field.middle / F64(ring.repeats) + place.x / girth
          if tip.any(it => code_on(map, egg, place.y + it.y, turns + it.x / girth) == ground) {
            too_thin.add(placed.fit.drawn)
          }
        }
      }
    }
  }

  expect too_thin == Set()
}

// Whether the tool's tip fits in the middle of a spot, and no dividing line cuts into the spot.
fn is_whole_spot(spot: Mark, placed: Placed, band: Band) -> Bool {
  (field, tip) = (placed.field, to_millimeters(placed.fit.tool.line_width) / 2.0)
  edge =
    spot.points.map(it => on_shell(at(it.x, if band.is_flipped { -it.y } else { it.y }), placed))
  center = edge[0].toward(edge[edge.size / 2], 0.5)
  edge.all(point => {
    across = point.x - center.x * field.egg.girth_at(point.y) / field.egg.girth_at(center.y)
    is_clear = band.cut == :ribbon or point.x.abs() + tip <= field.width_at(point.y) / 2.0
    is_clear and across.hypot(point.y - center.y) >= tip
  })
}

test "however low or crowded its band, every spot is whole, and as wide as the tool" {
  set_time_limit(2m)
  (cut, is_flipped) = (each(Cut.ribbon, Cut.panels, Cut.triangles, Cut.diamonds), each(false, true))
  var too_fine = Set<Motif>()
  for motif in Motif.all.filter(it => marks_of(it).any(mark => mark.style == :spot)) {
    roomy = Band { ..band_of(24, motif), cut, is_flipped, repeats: 2, second: fill_of(motif) }
    lower = List.filled_by(23, less => Band { ..roomy, height: 24 - less })
    for band in lower + List.filled_by(46, more => Band { ..roomy, repeats: 3 + more }) {
      design = design_of([band, band, band_of(48, :plain), band])
      for placed in Tool.all.flat_map(tool => fields_of(Design { ..design, tool })) {
        spots = marks_in(placed).filter(it => it.style == :spot)
        if not spots.all(it => is_whole_spot(it, placed, band)) { too_fine.add(placed.fit.drawn) }
      }
    }
  }

  expect too_fine == Set()
}

// Each side of a triangle goes 16.9 mm across for 19.8 down, so a row cuts 1.31 mm of it.
test "a slanting divider is as wide as the tool" {
  belt = Band { ..band_of(10, :plain), cut: :triangles, repeats: 4 }
  map = painted_belt(belt, tool: :heavy)
  expect width_at_middle(map, divider_code).is_near(2.0 * 1.31, 0.15)
}

// The emblem has the band's 19.8 mm, less two lines and a margin, and a dot is half of that.
test "a dot is round, and of the size that its band allows" {
  map = painted_belt(Band { ..band_of(10, :dot), repeats: 4 })
  dot = code_of(1, :first, :main)
  rows = List.filled_by(test_rows, row => map.code_at(u16(row), 0)).count(code => code == dot)
  expect width_at_middle(map, dot).is_near(8.9, 0.15) and (F64(rows) * 0.0991).is_near(8.9, 0.15)
}

// Two tiles fit the band's height, and three of those fit a quarter of its girth.
test "a lattice closes round the egg in whole tiles" {
  map = painted_belt(Band { ..band_of(10, :lattice), repeats: 4 })
  expect stretches(map, 325, code_of(1, :first, :main)) == 4 * 3 * 2
}

// The belt is 19.8 mm tall, and has 19.4 of room. A quarter of it is 31.1 wide at its narrow edge.
test "each mesh has as many tiles across and down as its room allows" {
  (motif, across, down) =
    each((Motif.lattice, 3, 2), (Motif.checker, 4, 3), (Motif.net, 6, 4), (Motif.sieve, 11, 7))
  map = painted_belt(Band { ..band_of(10, motif), repeats: 4 })
  main = code_of(1, :first, :main)

  // The tiles are met through their centers, where each has one check or one crossing.
  expect stretches(map, u16(300 + 100 / down), main) == 4 * across
  angle = u16.wrap(full_turn / 8 / across - full_turn / 8)
  meridian = List.filled_by(test_rows, row => map.code_at(u16(row), angle))
  expect runs_in(meridian, main) == down
}

// Any pattern runs together where its field comes to a point, so such a field is passed over if
// that's where the egg is narrower.
test "a mesh's tiles are three lines wide at both ends of its field" (
  bands: List<Band>,
  egg: Egg,
  tool: Tool,
) {
  for motif in Motif.all.filter(it => it.kind == :mesh) {
    meshed = bands.map(band => Band { ..band, first: fill_of(motif), second: fill_of(motif) })
    for placed in fields_of(design_from(meshed, egg, tool)) {
      tile = marks_in(placed).first() else continue
      field = placed.field
      end = if egg.girth_at(field.top) < egg.girth_at(field.bottom) {
        field.top
      } else {
        field.bottom
      }

      if field.width_at(end) < 1e-6 { continue }

      // The first tile starts at the left side of the field's box, which is at -1.
      right = tile.points.map(it => it.x).max() else panic("a tile has points")
      expect (right + 1.0) / 2.0 * field.box_width_at(end) >= 3.0 * to_millimeters(tool.line_width)
    }
  }
}

// A triangle's box is the same as a ribbon's field, so it has the same tiles.
test "a mesh is cut off by a triangle, and not squeezed into it" {
  ribbon = Band { ..band_of(10, :net), repeats: 2 }
  (whole, cut) = (painted_belt(ribbon), painted_belt(Band { ..ribbon, cut: :triangles }))
  shown = [code_of(1, :first, :ground), code_of(1, :first, :main)]
  for row in 300..500 {
    for column, code in cut.cells_of(row) {
      if shown.has(code) { expect code == whole.cells_of(row)[column] }
    }
  }
}

test "the first fill's triangles point up, unless the band is flipped" (is_flipped: Bool) {
  map = painted_belt(Band { ..band_of(10, :plain), cut: :triangles, is_flipped })
  first = code_of(1, :first, :ground)
  upper = map.cells_of(330).count(it => it == first)
  expect (upper > map.cells_of(470).count(it => it == first)) == is_flipped
}

// Compares the warnings with what the guide has her wax, and with a slow search for room in it.
import math { tau }
import ./art/numbering { Place, code_of }
import ./art/painter { paint }
import ./art/surface { Surface }
import ./rules/design { Band, Cut, Design, Part, Slot }
import ./rules/egg { Egg }
import ./rules/layout { lay_out }
import ./rules/motif { Motif }
import ./rules/repeats { full_turn }
import ./rules/tool { Tool, to_millimeters }
import ./starters { Starter }
import ./state/studio { map_rows }
import ./testing/samples { band_of, design_from, design_of, fill_of }
import ./wording { fields_named }

// The middle and the rim of a circle, as their depths and their turns round from its middle.
// The parallels near it are taken as circles about the nearer pole.
fn points_of_circle(egg: Egg, depth: F64, radius: F64) -> List<(F64, F64)> {
  length = egg.tip_to_base()
  from_pole = min(depth, length - depth)
  rim = List.filled_by(32, step => {
    // Each point is far from the last, so that a circle that doesn't fit soon fails.
    way = F64(step * 13 % 32) / 32.0 * tau
    (across, out) = (radius * way.sin(), from_pole + radius * way.cos())
    reached = across.hypot(out)
    turns = across.atan2(out) * from_pole / egg.girth_at(depth)
    (if depth < length / 2.0 { reached } else { length - reached }, turns)
  })

  rim + [(depth, 0.0)]
}

// Tries a circle of this width on every cell of a region.
fn has_room_for(width: F64, egg: Egg, map: Surface, code: u8) -> Bool {
  row_height = egg.tip_to_base() / F64(map.rows.size)
  for row in 0..map.rows.size {
    cells = map.cells_of(row)
    if not cells.has(code) { continue }
    points = points_of_circle(egg, (F64(row) + 0.5) * row_height, width / 2.0)
    for column, here in cells {
      turns = (F64(column) + 0.5) / F64(cells.size * map.rows[row].repeats)
      fits = here == code and points.all(((depth, round)) => {
        angle = u16.wrap(((turns + round) * F64(full_turn)).round().to_int_clamped())
        map.code_at(u16((depth / row_height).to_int_clamped(0, map.rows.size - 1)), angle) == code
      })

      if fits { return true }
    }
  }

  false
}

fn is_waxed(pattern: Pattern, place: Place) -> Bool {
  pattern.regions.find_where(it => it.place == place) is some(region)
    and pattern.steps.any(step => step.waxes(region))
}

fn says_narrow(pattern: Pattern, index: Int, slot: Slot) -> Bool {
  fields = fields_named(pattern.rings[index].band, slot).lower_ascii()
  warnings_for(pattern, index)
    .has("Band {index + 1}: the ground in the {fields} is narrower than your tool.")
}

fn says_filled(pattern: Pattern, index: Int, slot: Slot) -> Bool {
  fields = fields_named(pattern.rings[index].band, slot).lower_ascii()
  warnings_for(pattern, index).has("Band {index + 1}: the dividing lines fill the {fields}.")
}

// The search is on a map with forty cells across the tool.
fn check(design: Design) {
  (egg, line) = (design.egg, to_millimeters(design.tool.line_width))
  pattern = Pattern(design, map_rows)
  map = paint(design, pattern.rings, (40.0 * egg.tip_to_base() / line).to_int_clamped())
  for index, ring in pattern.rings {
    for slot in if ring.band.cut == :ribbon { Slot.all[..1] } else { Slot.all[..] } {
      is_bare = not Part.all.any(part => is_waxed(pattern, :part(index, slot, part)))
      expect says_filled(pattern, index, slot) == is_bare

      ground = code_of(index, slot, :ground)
      has_ground = is_waxed(pattern, :part(index, slot, :ground))
      if says_narrow(pattern, index, slot) {
        expect has_ground and not has_room_for(1.1 * line, egg, map, ground)
      } else if has_ground {
        expect has_room_for(0.9 * line, egg, map, ground)
      }
    }
  }
}

test "on any egg, she's warned of just the grounds and fills that her tool can't do" (
  bands: List<Band>,
) {
  set_time_limit(2m)
  check(design_from(bands, :quail, :heavy))
}

test "the ground of each border and mesh is judged truly, in each cut, from pole to pole" {
  set_time_limit(3m)
  cut = each(Cut.ribbon, Cut.panels, Cut.triangles, Cut.diamonds)
  for motif in Motif.all.filter(it => it.kind != :emblem) {
    bands = List.filled_by(4, at => {
      Band { ..band_of(12, motif), cut, repeats: [3, 6, 9, 4][at], second: fill_of(motif) }
    })

    check(Design { ..design_of(bands), egg: :quail, tool: :medium })
  }
}

// There the tip reaches a good way round the egg, or right over the pole.
test "a small cap is judged truly, at either end" {
  set_time_limit(3m)
  cut = each(Cut.ribbon, Cut.panels, Cut.triangles, Cut.diamonds)
  for height in 2..=24 {
    cap = Band { ..band_of(height, :plain), cut, repeats: 2 }
    filler = List.filled(4, Band { ..band_of(48, :plain), repeats: 48 })
    check(Design { ..design_of([cap] + filler + [cap]), egg: :quail, tool: :heavy })
  }
}

// On a goose's egg, a row of the page's map is a fifth of the finest tool.
test "a ribbon's ground is judged to within a tenth, with every egg and tool" {
  set_time_limit(3m)
  (egg, tool) = (
    each(Egg.quail, Egg.bantam, Egg.hen, Egg.goose),
    each(Tool.extra_fine, Tool.fine, Tool.medium, Tool.heavy),
  )
  line = to_millimeters(tool.line_width)
  var answers = Set<Bool>()
  for others in 3..=48 {
    index = 1 + others % 11
    bands = List.filled_by(13, at => {
      Band { ..band_of(if at == index { 2 } else { others }, :plain), repeats: 48 }
    })

    // Half of a dividing line lies along each edge.
    pattern = Pattern(Design { ..design_of(bands), egg, tool }, map_rows)
    ground = pattern.rings[index].bottom - pattern.rings[index].top - line
    if ground < 0.2 * line or ground.is_near(line, 0.1 * line) { continue }
    expect says_narrow(pattern, index, :first) == (ground < line)
    answers.add(ground < line)
  }

  expect answers.size == 2
}

test "no starter has a warning, on a hen's egg with a fine tool" {
  for starter in Starter.all {
    pattern = Pattern(starter.design(), map_rows)
    for index in 0..pattern.rings.size { expect warnings_for(pattern, index) == [] }
  }
}

test "a rope covers its ground, so there's none to warn of" {
  bands = [band_of(10, :plain), band_of(10, :rope), band_of(10, :plain)]
  pattern = Pattern(design_of(bands), map_rows)
  expect not is_waxed(pattern, :part(1, :first, :ground)) and warnings_for(pattern, 1) == []
}

// A half diamond has half of its widest, less a line. That's 2.48 mm in the upper one and 2.66 in
// the lower, and a rope needs 3.15.
test "a warning gives the least room, rounded down, and what's needed, rounded up" {
  belt = Band { ..band_of(20, :plain), cut: :diamonds, repeats: 17, second: fill_of(:rope) }
  ring = lay_out(design_of([band_of(10, :plain), belt, band_of(10, :plain)]))[1]
  expect simplifications(2, ring)
    == ["Band 2: Rope needs 3.2 mm and has 2.4, so it becomes Zigzag."]
}

// A repeat is 16.85 mm wide where the drop lies. A down triangle has a quarter of that, less a
// line.
test "a wave's warning gives the room that its drops have" {
  belt = Band { ..band_of(10, :plain), cut: :triangles, repeats: 8, second: fill_of(:wave) }
  ring = lay_out(design_of([band_of(12, :plain), belt, band_of(18, :plain)]))[1]
  expect simplifications(2, ring)
    == ["Band 2: Wave needs 4.5 mm and has 3.7, so it becomes Ripple."]
}

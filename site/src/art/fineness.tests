// The prover shows that a form is chosen to suit its room. These paint each form with the least
// room that it's given, and measure whether the tool could really draw what's on the map.
import math { tau }
import ../rules/design { Band, Cut, Design, Height, Part }
import ../rules/layout { lay_out }
import ../rules/motif { Motif }
import ../rules/repeats { Repeats, full_turn }
import ../rules/tool { Tool, to_millimeters }
import ../testing/samples { band_of, belted, design_of, fill_of }
import ./figures { has_part }
import ./numbering { code_of }
import ./painter { paint }
import ./surface { Surface }

// On a hen's egg, a row is a fifteenth of a millimeter.
const row_count = 1200
const row_height = 79.3 / 1200.0

fn egg_for(belt: Band) -> Design { belted(belt, cap_height: 30, tool: :medium) }

fn painted(design: Design) -> Surface { paint(design, lay_out(design), row_count) }

fn drawn_in_belt(design: Design) -> Motif { lay_out(design)[1].fields[0].fit.drawn }

// Whether a circle this wide fits anywhere in a region.
fn has_room_for(width: F64, design: Design, map: Surface, code: u8) -> Bool {
  for row in 0..row_count {
    girth = design.egg.girth_at((F64(row) + 0.5) * row_height)
    cells = map.cells_of(row)
    for column, here in cells {
      if here != code { continue }
      turns = (F64(column) + 0.5) / F64(cells.size * map.rows[row].repeats)
      fits = [0.0, 0.5, 0.25, 0.75, 0.125, 0.375, 0.625, 0.875].all(way => {
        down = (width / 2.0 * (way * tau).sin() / row_height).round().to_int_clamped()
        round = turns + width / 2.0 * (way * tau).cos() / girth
        map.code_at(u16(row + down), u16.wrap((round * F64(full_turn)).to_int_clamped())) == code
      })

      if fits { return true }
    }
  }

  false
}

// The lowest belt that keeps the motif, and the most crowded.
fn tightest_belts(motif: Motif, cut: Cut) -> List<Design> {
  belt = Band { ..band_of(48, motif), cut, repeats: 2 }
  lower = List.filled_by(47, less => egg_for(Band { ..belt, height: 48 - less }))
  fuller = List.filled_by(47, more => egg_for(Band { ..belt, repeats: 2 + more }))
  [lower, fuller].filter_map(designs => designs.last_where(it => drawn_in_belt(it) == motif))
}

// A line is just as wide as the tool, so the tip is made a cell smaller than its 0.7 mm each way.
test "however tight its field, the tool fits in each part of a motif, and in a mesh's holes" {
  set_time_limit(2m)
  cut = each(Cut.ribbon, Cut.panels, Cut.triangles, Cut.diamonds)
  var too_fine = List<(Motif, Part)>()
  for motif in Motif.all.filter(it => it != :plain) {
    designs = tightest_belts(motif, cut)
    expect designs.size == 2
    for design in designs {
      map = painted(design)
      for part in Part.all {
        // A border may fill its field, and leave no ground.
        if not has_part(motif, part) or (part == :ground and motif.kind == :border) { continue }
        if not has_room_for(0.7 - 2.0 * row_height, design, map, code_of(1, :first, part)) {
          too_fine.push((motif, part))
        }
      }
    }
  }

  expect too_fine == []
}

// How many millimeters of the meridian through the first field's center have this part.
fn height_of(part: Part, map: Surface) -> F64 {
  code = code_of(1, :first, part)
  F64(List.filled_by(row_count, row => map.code_at(u16(row), 0)).count(it => it == code))
    * row_height
}

// A cross needs five lines, and its arms reach nine tenths of the way across that, plus the tip.
// The dot that takes its place is half as wide as the emblem.
test "a cross gives way to a dot just where it would be painted under five lines across" {
  tool = each(Tool.medium, Tool.heavy)
  line = to_millimeters(tool.line_width)
  var forms = Set<Motif>()
  for height in 5..=14 {
    for cap_height in [48, 46, 44] {
      design = belted(band_of(height, :cross), cap_height: cap_height, tool: tool)
      (form, measured) = (drawn_in_belt(design), height_of(:main, painted(design)))
      forms.add(form)
      if form == :cross { expect measured + row_height >= 0.9 * 5.0 * line + line }
      if form == :dot { expect measured - row_height < 0.5 * 5.0 * line }
    }
  }

  expect forms.has(:cross) and forms.has(:dot)
}

// Half way along a stroke, the zigzag is half way down the cap and an eighth of a turn round.
test "a zigzag round the tip has room for the tool" {
  cap = Band { ..band_of(12, :zigzag), repeats: 2, is_flipped: true }
  design = Design { ..design_of([cap, band_of(36, :plain)]), tool: :heavy }
  map = painted(design)
  depth = 79.3 / 8.0
  for way in 0..16 {
    down = 0.44 * (F64(way) / 16.0 * tau).sin()
    round = 0.125 + 0.44 * (F64(way) / 16.0 * tau).cos() / design.egg.girth_at(depth)
    row = ((depth + down) / row_height).to_int_clamped()
    angle = u16.wrap((round * F64(full_turn)).to_int_clamped())
    expect map.code_at(u16(row), angle) == code_of(0, :first, :main)
  }
}

// The drop is three quarters of the way down, where a down triangle has a quarter of its width.
test "a wave isn't kept in a triangle whose point leaves no room for its drop" {
  belt = Band { ..band_of(20, :plain), cut: :triangles, repeats: 8, second: fill_of(:wave) }
  expect lay_out(egg_for(belt))[1].fields[1].fit.drawn == :ripple
}

// A panel is 8.4 mm wide. A drop on its edge reaches 0.5 into it, of which the line takes 0.35.
test "a wave in a panel leaves no sliver of a drop beside the dividing line" {
  design = egg_for(Band { ..band_of(10, :wave), cut: :panels, repeats: 8 })
  (map, drop) = (painted(design), code_of(1, :first, :accent))
  expect map.cells_of(643).has(drop) and not map.cells_of(557).has(drop)
}

// The band starts 3.4 mm from the tip, where a repeat is 3.6 mm wide. A lattice needs 4.9.
test "a net isn't kept in a band whose narrow end would close its holes" {
  belt = Band { ..band_of(40, :net), repeats: 6 }
  design = Design { ..design_of([band_of(4, :plain), belt, band_of(48, :plain)]), tool: :medium }
  expect drawn_in_belt(design) == :plain
}

// Paints a layout onto the map of the shell.
import ../rules/design { Design, Part }
import ../rules/layout { Placed, Ring }
import ../rules/motif { Fit }
import ../rules/tool { Microns, to_microns, to_millimeters }
import ./figures { marks_of, tiles_across }
import ./marks { Mark, Point, at, tiled }
import ./numbering { code_of, codes_for, outline_code }
import ./scan { Span, row_from }
import ./surface { Surface }

// `row_count` rows reach from the tip to the base, and the cells are about as wide as they're tall.
pub fn paint(design: Design, rings: [Ring], row_count: Int) -> Surface {
  claim result.is_within(rings.size)

  scale = F64(row_count) / design.egg.tip_to_base()
  var map = Surface()
  for index, ring in rings {
    widest = max(design.egg.girth_at(ring.top), design.egg.girth_at(ring.bottom))
    girth = max(widest, design.egg.girth_at((ring.top + ring.bottom) / 2.0))

    // An even width puts the edge of a ribbon's field between two cells.
    width = 2 * (girth * scale / F64(2 * ring.repeats)).ceil().to_int_clamped(1, 8192)
    while map.rows.size < row_from(ring.bottom * scale) { map.add_row(u16(width), ring.repeats) }

    for placed in ring.fields {
      paint_field(edit map, index, ring, placed, stencil_for(rings, index, placed, scale))
    }
  }

  map
}

// The rows that a field may paint. In each, `reach` is how far it may go either way from its center
// line, and `repeat` is the length of the whole repeat. Those are in rows, as a span's ends are.
pub data Stencil { scale: F64, middle: F64, first_row: Int, rows: List<StencilRow> }
pub data StencilRow { reach: F64, repeat: F64 }

pub fn stencil_for(rings: [Ring], index: Int, placed: Placed, scale: F64) -> Stencil {
  (ring, field) = (rings[index], placed.field)

  // There's no dividing line round a pole.
  half_line = to_millimeters(placed.fit.tool.line_width) / 2.0
  top = if index == 0 { ring.top } else { ring.top + half_line }
  bottom = if index == rings.size - 1 { ring.bottom } else { ring.bottom - half_line }
  line_width = if field.has_sides { to_millimeters(placed.fit.tool.line_width) } else { 0.0 }
  first_row = row_from(max(top, field.top) * scale)
  var rows = List<StencilRow>()
  for row in first_row..row_from(min(bottom, field.bottom) * scale) {
    depth = (F64(row) + 0.5) / scale

    // A row cuts across more of a dividing line that slants.
    divider = line_width * field.slant_at(depth).hypot(1.0)
    rows.push(StencilRow {
      reach: (field.width_at(depth) - divider) / 2.0 * scale,
      repeat: field.egg.girth_at(depth) / F64(ring.repeats) * scale,
    })
  }

  Stencil { scale, middle: field.middle, first_row, rows }
}

fn Stencil.paint(self, edit map: Surface, spans: [Span], code: u8) {
  claim every cell in map.cells { cell == code or (old map.cells).has(cell) }

  for span in spans {
    row = @rows.get(span.row - @first_row) else continue
    (left, right) = (max(span.left, -row.reach), min(span.right, row.reach))
    if left < right {
      map.paint(span.row, @middle + left / row.repeat, @middle + right / row.repeat, code)
    }
  }
}

fn paint_field(edit map: Surface, index: Int, ring: Ring, placed: Placed, stencil: Stencil) {
  claim every cell in map.cells { cell < codes_for(index + 1) or (old map.cells).has(cell) }

  slot = placed.field.slot
  ground = List.filled_by(stencil.rows.size, down => {
    Span { row: stencil.first_row + down, left: -F64.infinity(), right: F64.infinity() }
  })

  stencil.paint(edit map, ground, code_of(index, slot, :ground))

  trace_motif(ring, placed, stencil, (part, spans) => {
    stencil.paint(edit map, spans, part.map(it => code_of(index, slot, it)) else outline_code)
  })
}

// Gives `cover` each thing that lies over a field's ground, from the lowest up. An outline belongs
// to no part. A mark that can't touch the stencil's rows is passed over.
pub fn trace_motif(ring: Ring, placed: Placed, stencil: Stencil, cover: fn(Part?, [Span])) {
  line = to_millimeters(placed.fit.tool.line_width) * stencil.scale
  above = F64(stencil.first_row) - line
  below = F64(stencil.first_row + stencil.rows.size) + line
  way_up = if ring.band.is_flipped { -1.0 } else { 1.0 }
  for mark in marks_in(placed) {
    path = mark.path().map(point => {
      place = on_shell(at(point.x, point.y * way_up), placed)
      at(place.x * stencil.scale, place.y * stencil.scale)
    })

    if path.all(it => it.y < above) or path.all(it => it.y > below) { continue }
    spans = if mark.style == :line {
      stroke(path, placed, stencil.scale)
    } else {
      scan.inside(path)
    }

    cover(mark.part, spans)
    if mark.style == :patch { cover(none, stroke(path, placed, stencil.scale)) }
  }
}

// A field is painted as if it were flat, which skews it away from its center line, since the
// meridians there lean out. That would thin some lines and thicken others if the tip ignored it.
fn stroke(path: [Point], placed: Placed, scale: F64) -> List<Span> {
  tip = to_millimeters(placed.fit.tool.line_width) / 2.0 * scale
  scan.along(path, tip, point => point.x / scale * placed.field.egg.flare_at(point.y / scale))
}

fn marks_in(placed: Placed) -> List<Mark> {
  motif = placed.fit.drawn
  if motif.kind != :mesh {
    // A dividing line would leave only a sliver of a spot that lies across the field's side.
    return marks_of(motif).filter(mark => not (placed.field.has_sides and is_across_side(mark)))
  }

  // A mesh has as many whole tiles as fit each way, and they're stretched to fill the field's box.
  columns = tiles_in(to_microns(placed.field.mesh_width()), placed.fit)
  rows = tiles_in(to_microns(placed.field.height()), placed.fit)
  tiled(marks_of(motif), columns, rows)
}

fn is_across_side(mark: Mark) -> Bool {
  mark.style == :spot and mark.points.any(point => point.x.abs() > 1.0)
}

const most_tiles = 200

fn tiles_in(length: Microns, fit: Fit) -> Size {
  proved require fit.drawn.kind == :mesh

  // A field is never cut into tiles under three lines wide, which would have no hole to speak of.
  claim result == 1 or (result > 1 and result * 3 * fit.tool.line_width <= length)

  (length * tiles_across(fit.drawn) / fit.room.for_form(fit.drawn)).clamp(1, most_tiles)
}

// Where a point of a motif lands, as its distance from the field's center line and its depth.
fn on_shell(point: Point, placed: Placed) -> Point {
  field = placed.field
  if placed.oval is some(oval) {
    stretch = if placed.fit.drawn.is_plant() { oval.stretch } else { 1.0 }
    return at(point.x * oval.radius, oval.depth + point.y * oval.radius * stretch)
  }

  depth = field.top + (point.y + 1.0) / 2.0 * field.height()
  width = if placed.fit.drawn.kind == :mesh {
    field.box_width_at(depth)
  } else {
    field.width_at(depth)
  }

  at(point.x * width / 2.0, depth)
}

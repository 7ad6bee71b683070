// Compares the finished egg with a slow model, which works out one point at a time from the design.
// It has its own geometry for the bands and cuts. From the layout it takes only each band's count,
// and each field's form and oval.
import ../rules/design { Band, Cut, Design, Fill, Part, Slot, numbered }
import ../rules/dye { Dye }
import ../rules/egg { Egg }
import ../rules/layout { Placed }
import ../rules/motif { Motif }
import ../rules/repeats { Repeats }
import ../rules/tool { Tool, to_millimeters }
import ../starters { Starter }
import ../testing/samples { band_of, design_from, design_of }
import ./figures { marks_of }
import ./marks { Mark, Point, at }
import ./numbering { Place }
import ./palette { palette_after }
import ./pattern { Pattern }
import ./tracing { distance_to_path, is_inside }

// A band where it lies on the egg. Lengths are in millimeters.
data Strip { index: Int, band: Band, egg: Egg, top: F64, bottom: F64, repeats: Int, line: F64 }

fn Strip.repeat_at(self, depth: F64) -> F64 { @egg.girth_at(depth) / F64(@repeats) }

// How wide one of the fill's fields is. The second fill has what the first leaves of the repeat.
fn Strip.width_at(self, depth: F64, slot: Slot) -> F64 {
  down = (depth - @top) / (@bottom - @top)
  first = match @band.cut {
    :ribbon => 1.0
    :panels => 0.5
    :triangles => if @band.is_flipped { 1.0 - down } else { down }
    :diamonds => 2.0 * min(down, 1.0 - down)
  }

  @repeat_at(depth) * (if slot == :first { first } else { 1.0 - first })
}

// How much of a row is taken by a line between two fields.
fn Strip.divider_at(self, depth: F64) -> F64 {
  match @band.cut {
    :ribbon => 0.0
    :panels => @line
    :triangles => @line * (@repeat_at(depth) / 2.0 / (@bottom - @top)).hypot(1.0)
    :diamonds => @line * (@repeat_at(depth) / (@bottom - @top)).hypot(1.0)
  }
}

// A field's marks on the shell, as distances from its center line and depths.
data Drawing { slot: Slot, top: F64, bottom: F64, is_mesh: Bool, marks: List<Mark> }

fn Strip.drawing_of(self, placed: Placed) -> Drawing {
  (slot, top, bottom) = (placed.field.slot, placed.field.top, placed.field.bottom)
  motif = placed.fit.drawn

  // Only a ribbon has the drops that one wave shares with the next.
  whole = marks_of(motif).filter(mark => {
    @band.cut == :ribbon or motif != :wave or mark.style != :spot or mark.points[0].y > 0.0
  })

  marks = whole.map(mark => {
    points = mark.path().map(point => {
      y = if @band.is_flipped { -point.y } else { point.y }
      if placed.oval is some(oval) {
        tall = if motif.is_plant() { oval.radius * oval.stretch } else { oval.radius }
        return at(point.x * oval.radius, oval.depth + y * tall)
      }

      depth = (top + bottom) / 2.0 + y * (bottom - top) / 2.0
      at(point.x * @width_at(depth, slot) / 2.0, depth)
    })

    Mark { ..mark, points }
  })

  Drawing { slot, top, bottom, is_mesh: motif.kind == :mesh, marks }
}

// Distances are taken on the shell, where going straight down keeps to one share of the girth, and
// so moves away from the center line as the egg widens.
fn Strip.is_under_tip(self, point: Point, path: [Point]) -> Bool {
  for end in 1..path.size {
    (from, to) = (path[end - 1], path[end])
    if not (min(from.y, to.y) - @line < point.y < max(from.y, to.y) + @line) { continue }
    drift = (from.x + to.x) / 2.0 * @egg.flare_at((from.y + to.y) / 2.0)
    ends = [from, to].map(it => at(it.x - point.x - drift * (it.y - point.y), it.y - point.y))
    if distance_to_path(at(0.0, 0.0), ends) < @line / 2.0 { return true }
  }

  false
}

// What may be at a point that's `along` its repeat, from 0 to 1. That's one thing, except in a
// mesh, whose tiles are left to the painter's own tests.
fn Strip.places_at(self, drawings: [Drawing], depth: F64, along: F64) -> List<Place> {
  is_under_band = @index > 0 and depth < @top + @line / 2.0
  is_over_band = @bottom < @egg.tip_to_base() - 1e-6 and depth > @bottom - @line / 2.0
  if is_under_band or is_over_band { return [:dividers] }

  for drawing in drawings.filter(it => it.top <= depth < it.bottom) {
    off_center = if drawing.slot == :first { along - along.round() } else { along - 0.5 }
    point = at(off_center * @repeat_at(depth), depth)
    if point.x.abs() > (@width_at(depth, drawing.slot) - @divider_at(depth)) / 2.0 { continue }

    ground = Place.part(@index, drawing.slot, :ground)
    if drawing.is_mesh {
      return [ground, :part(@index, drawing.slot, :main), :outlines]
    }

    for mark in drawing.marks.reversed() {
      is_under_tip = @is_under_tip(point, mark.points)
      if mark.style == :patch and is_under_tip { return [:outlines] }
      is_hit = if mark.style == :line { is_under_tip } else { is_inside(point, mark.points) }
      if is_hit { return [:part(@index, drawing.slot, mark.part)] }
    }

    return [ground]
  }

  [:dividers]
}

fn color_of(place: Place, band: Band, line: Dye) -> Dye {
  :part(_, slot, part) = place else return line
  fill = if slot == :first { band.first } else { band.second }
  [fill.ground, fill.main, fill.accent][Int(part)]
}

// Looks at the center of a few cells in each row of the map.
fn check(design: Design, row_count: Int) {
  pattern = Pattern(design, row_count)
  (map, shown) = (pattern.surface, palette_after(pattern, pattern.last_step()))
  expect map.rows.size == row_count

  bands = design.bands_on_egg()
  length = design.egg.tip_to_base()
  unit = length / F64(bands.sum(band => Int(band.height)))
  for index, band in bands {
    top = unit * F64(bands[..index].sum(above => Int(above.height)))
    strip = Strip {
      index,
      band,
      egg: design.egg,
      top,
      bottom: top + unit * F64(band.height),
      repeats: pattern.rings[index].repeats,
      line: to_millimeters(design.tool.line_width),
    }

    drawings = pattern.rings[index].fields.map(placed => strip.drawing_of(placed))
    for row in 0..row_count {
      // A row that's centered on the edge of a band may be given to either side.
      depth = (F64(row) + 0.5) * length / F64(row_count)
      if not (strip.top + 1e-6 < depth < strip.bottom - 1e-6) { continue }
      expect map.rows[row].repeats == strip.repeats

      cells = map.cells_of(row)
      for look in 0..6 {
        column = (row * 6 + look) * 7_919 % cells.size
        code = cells[column]
        region =
          pattern.regions.first_where(it => it.code == code) else panic("a point has no region")
        expect strip.places_at(drawings, depth, (F64(column) + 0.5) / F64(cells.size))
          .has(region.place)
        expect shown[code] == color_of(region.place, band, design.line).rgb
      }
    }
  }
}

test "every motif lies where the model puts it, in each cut and either way up" {
  set_time_limit(2m)
  cut = each(Cut.ribbon, Cut.panels, Cut.triangles, Cut.diamonds)
  for motif in Motif.all {
    band = Band {
      height: 20,
      cut,
      repeats: 3,
      first: Fill { motif, ground: :black, main: :scarlet, accent: :yellow },
      second: Fill { motif, ground: :blue, main: :pink, accent: :sky },
    }

    // The mirror turns the second of them upside down.
    bands = numbered([band_of(4, :plain), band, band_of(2, :plain)])
    check(Design { bands, egg: :goose, tool: :fine, line: :green }, 300)
  }
}

test "each starter matches the model" {
  for starter in Starter.all { check(starter.design(), 400) }
}

test "each of thirteen bands has its own count and colors" {
  dyes = Dye.all
  bands = List.filled_by(13, index => Band {
    height: 4,
    cut: :panels,
    repeats: 2 + index % 5,
    first: Fill {
      motif: :ring,
      ground: dyes[index % 12],
      main: dyes[(index + 1) % 12],
      accent: dyes[(index + 2) % 12],
    },
    second: Fill {
      motif: :petal,
      ground: dyes[(index + 3) % 12],
      main: dyes[(index + 4) % 12],
      accent: dyes[(index + 5) % 12],
    },
  })

  check(Design { ..design_of(bands), egg: :goose, tool: :extra_fine, line: :wine }, 600)
}

test "any egg matches the model" (
  bands: List<Band>,
  egg: Egg,
  tool: Tool,
  line: Dye,
  dye_order: List<Dye>,
) {
  check(Design { ..design_from(bands, egg, tool), line, dye_order }, 200)
}

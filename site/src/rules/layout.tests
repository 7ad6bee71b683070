import math { tau }
import ../testing/samples { band_of, belted, design_from, design_of, fill_of }

test "the bands share the shell in proportion to their heights" {
  rings = lay_out(design_of([band_of(10, :plain), band_of(20, :plain), band_of(10, :plain)]))
  expect rings.map(ring => ring.bottom.to_fixed(1)) == ["19.8", "59.4", "79.3"]
}

test "a belt 7.9 mm tall holds sixteen stars, unless she asks for another number" {
  expect lay_out(belted(band_of(4, :star)))[1].repeats == 16
  expect lay_out(belted(Band { ..band_of(4, :star), repeats: 7 }))[1].repeats == 7
}

test "the same band holds fewer motifs where the egg is narrower" {
  rings = lay_out(design_of(List.filled(9, band_of(4, :dot))))
  expect rings.map(ring => Int(ring.repeats)) == [4, 8, 12, 16, 16, 16, 12, 8, 4]
}

test "a rose star is simplified by a heavier tool, a smaller egg or a crowded band" {
  design = belted(band_of(8, :rose))
  expect lay_out(design)[1].fields[0].fit.drawn == :rose
  expect lay_out(Design { ..design, tool: :medium })[1].fields[0].fit.drawn == :star
  expect lay_out(Design { ..design, egg: :quail })[1].fields[0].fit.drawn == :star
  expect lay_out(belted(Band { ..band_of(8, :rose), repeats: 28 }))[1].fields[0].fit.drawn == :spark
}

test "a ring's fields fill it, and the rings fill the egg" (
  bands: List<Band>,
  egg: Egg,
  tool: Tool,
) {
  var depth = 0.0
  for ring in lay_out(design_from(bands, egg, tool)) {
    expect ring.top == depth
    depth = ring.bottom
    for down in [0.1, 0.4, 0.8] {
      at = ring.top + down * (ring.bottom - ring.top)
      crossed = ring.fields.filter(it => it.field.top <= at < it.field.bottom)
      width = math.sum_of(crossed, it => it.field.width_at(at))
      expect (width * F64(ring.repeats)).is_near(egg.girth_at(at), 0.001)
    }
  }

  expect depth.is_near(egg.tip_to_base(), 0.001)
}

test "an emblem stays inside its field" (bands: List<Band>, egg: Egg, tool: Tool) {
  for placed in lay_out(design_from(bands, egg, tool)).flat_map(ring => ring.fields) {
    oval = placed.oval else continue
    if placed.fit.drawn == :plain { continue }
    for step in 0..24 {
      angle = F64(step) * tau / 24.0
      depth = oval.depth + oval.radius * oval.stretch * angle.sin()
      expect placed.field.top < depth < placed.field.bottom
      expect oval.radius * angle.cos() < placed.field.width_at(depth) / 2.0
    }
  }
}

test "teeth round either pole make an eight-pointed rosette" {
  rings = lay_out(design_of([band_of(6, :teeth), band_of(28, :plain), band_of(6, :teeth)]))
  expect rings[0].repeats == 8 and rings[2].repeats == 8
}

// The egg is 99.5 mm round at a quarter of its depth, and 135.3 at half of it.
test "a border's room is measured at its narrow end, or half way to a point" {
  crowded = Band { ..band_of(10, :teeth), repeats: 20 }
  rings = lay_out(design_of([crowded, crowded, band_of(20, :plain)]))
  expect to_millimeters(rings[0].fields[0].fit.room.usual).is_near(99.5 / 20.0 / 2.0 - 0.45, 0.01)
  expect to_millimeters(rings[1].fields[0].fit.room.usual).is_near(99.5 / 20.0 - 0.45, 0.01)
}

// The egg is 99.5 mm round at a quarter of its depth, 135.3 at half, and 105.8 at three quarters.
test "toward the base, a border's narrow end is its lower one" {
  crowded = Band { ..band_of(10, :teeth), repeats: 20 }
  rings = lay_out(design_of([band_of(20, :plain), crowded, crowded]))
  expect to_millimeters(rings[1].fields[0].fit.room.usual).is_near(105.8 / 20.0 - 0.45, 0.01)
  expect to_millimeters(rings[2].fields[0].fit.room.usual).is_near(105.8 / 20.0 / 2.0 - 0.45, 0.01)
}

fn rooms_in(cut: Cut, motif: Motif) -> List<Text> {
  belt = Band { ..band_of(20, motif), cut, repeats: 10, second: fill_of(motif) }
  ring = lay_out(design_of([band_of(10, :plain), belt, band_of(10, :plain)]))[1]
  ring.fields.map(placed => (to_millimeters(placed.fit.room.usual) + 0.45).to_fixed(1))
}

// The belt runs from a quarter of the depth to three quarters, and a repeat is a tenth of the
// girth.
test "a border or a mesh is judged by a panel's narrow end, or half of a pointed field's widest" {
  motif = each(Motif.teeth, Motif.net)
  expect rooms_in(:panels, motif) == ["5.0", "5.0"]
  expect rooms_in(:triangles, motif) == ["5.3", "5.0"]
  expect rooms_in(:diamonds, motif) == ["6.8", "5.0", "5.3"]
}

// Each band is 7.9 mm tall, and a heavy tool's stripe needs 4.
test "a stripe is kept round a pole, and takes the place of a crowded ripple" {
  crowded = Band { ..band_of(4, :ripple), repeats: 48 }
  bands: List<Band> = [band_of(4, :stripe), band_of(14, :plain), crowded, band_of(18, :plain)]
  rings = lay_out(Design { ..design_of(bands), tool: :heavy })
  expect rings.map(ring => ring.fields[0].fit.drawn) == [:stripe, :plain, :stripe, :plain]
}

// That's the line itself, a line of ground on each side, and half of each dividing line.
test "a ribbon shows something of a running line just if it's four lines tall" (
  bands: List<Band>,
  egg: Egg,
  tool: Tool,
) {
  for motif in [Motif.stripe, :ripple, :wave] {
    ribbons = bands.map(band => Band { ..band, cut: :ribbon, first: fill_of(motif) })
    for ring in lay_out(design_from(ribbons + [band_of(8, motif)], egg, tool)) {
      is_tall = ring.bottom - ring.top >= 4.0 * to_millimeters(tool.line_width)
      expect (ring.fields[0].fit.drawn != :plain) == is_tall
    }
  }
}

// This measures the field itself, and doesn't read the Room.
test "no form is kept in a field that's too low or too narrow for it, but a stripe in a ribbon" {
  set_time_limit(2m)
  cut = each(Cut.ribbon, Cut.panels, Cut.triangles, Cut.diamonds)
  egg = each(Egg.quail, Egg.hen)
  var too_fine = Set<Motif>()
  for motif in Motif.all {
    for (height, repeats) in [(2, 2), (5, 4), (16, 12), (48, 24), (48, 48)] {
      belt = Band { ..band_of(height, motif), cut, repeats, second: fill_of(motif) }
      for tool in Tool.all {
        for placed in lay_out(Design { ..belted(belt), egg, tool })[1].fields {
          (field, form) = (placed.field, placed.fit.drawn)
          needs = F64(form.needs) * to_millimeters(tool.line_width)
          widest = List
              .filled_by(9, at => field.width_at(field.top + field.height() * F64(at) / 8.0))
              .max()
            else panic("nine were measured")
          is_wide = widest >= needs or (form == :stripe and cut == :ribbon)
          if not is_wide or field.height() < needs { too_fine.add(form) }
        }
      }
    }
  }

  expect too_fine == Set()
}

// Lays a design out on its egg: where each band lies, how often it repeats, and what fits in each
// of its fields.
import ./design { Band, Cut, Design, Slot }
import ./egg { Egg }
import ./field { Field, Outline, Oval }
import ./motif { Fit, Motif, Room, fit }
import ./repeats { Repeats, fitted_repeats }
import ./tool { Tool, to_microns, to_millimeters }

// A field with the motif that's drawn in it. Only an emblem has an oval.
pub type Placed { pub readonly field: Field, pub readonly fit: Fit, pub readonly oval: Oval? }
  claim (@oval is not none) == (@fit.chosen.kind == :emblem)
  // An emblem is judged at the very size that the painter is given.
  claim if @oval is some(oval) {
    every form: Motif { @fit.room.for_form(form) == to_microns(2.0 * oval.radius) }
  }

// A band in its place on the egg. `fields` has those of one repeat.
pub data Ring { band: Band, top: F64, bottom: F64, repeats: Repeats, fields: List<Placed> }

// The ring has the count that she asked for, and a field for each fill that its cut uses. Each
// field has her motif, fitted to her tool.
pub spec fn Ring.follows(self, band: Band, tool: Tool) -> Bool {
  has_fills = @fields.any(placed => placed.field.slot == :first)
    and @fields.any(placed => placed.field.slot == :second) == (band.cut != :ribbon)
  has_count = band.repeats is none or band.repeats == @repeats
  @band == band and has_count and has_fills and every placed in @fields {
    fill = if placed.field.slot == :first { band.first } else { band.second }
    placed.fit.chosen == fill.motif and placed.fit.tool == tool
  }
}

pub fn lay_out(design: Design) -> List<Ring> {
  claim result.size == design.band_count()
  claim every index, ring in result { ring.follows(design.band_at(index), design.tool) }

  bands = design.bands_on_egg()
  unit = design.egg.tip_to_base() / F64(bands.sum(band => Int(band.height)))
  var rings = List<Ring>(), above = 0
  for band in bands {
    top = F64(above) * unit
    above += band.height
    rings.push(ring_of(band, top, F64(above) * unit, design.egg, design.tool))
  }

  rings
}

fn ring_of(band: Band, top: F64, bottom: F64, egg: Egg, tool: Tool) -> Ring {
  claim result.follows(band, tool)

  girth = egg.girth_at((top + bottom) / 2.0)
  is_at_pole = top == 0.0 or bottom.is_near(egg.tip_to_base(), 0.001)
  is_rosette = is_at_pole and band.cut == :ribbon and band.first.motif.kind == :border
  width =
    (bottom - top) * (if is_rosette { rosette_stride } else { stride(band.cut, band.first.motif) })
  repeats = band.repeats else fitted_repeats(to_microns(girth), to_microns(width))
  fields = pieces_of(band.cut).map(upright => {
    piece = if band.is_flipped { upright.flipped() } else { upright }
    field = Field {
      egg,
      slot: piece.slot,
      outline: piece.outline,
      top: top + piece.from * (bottom - top),
      bottom: top + piece.to * (bottom - top),
      middle: if piece.slot == :first { 0.0 } else { 0.5 },
      share: piece.span / F64(repeats),
      has_sides: band.cut != :ribbon,
    }

    place(band.fill(piece.slot).motif, field, band.is_flipped, tool)
  })

  Ring { band, top, bottom, repeats, fields }
}

// A border round a pole is a rosette, which needs narrow motifs to have enough of them.
const rosette_stride = 0.4

// How wide a repeat would like to be, for each millimeter of the band's height.
table stride(cut: Cut, motif: Motif) -> F64 {
  :ribbon    | :bar or :leaf or :petal    => 0.4
  :ribbon    | :twig or :sprig or :wheat or :tulip or :fir => 0.7
  :ribbon    | :ripple or :wave           => 1.6
  :ribbon    | :zigzag or :teeth or :rope => 1.1
  :ribbon    | _                          => 1.0
  :panels    | _                          => 1.8
  :triangles | _                          => 1.3
  :diamonds  | _                          => 1.0
}

// A field as a cut describes it. It's `span` of a repeat wide, and `from` and `to` are shares of
// the band's height.
data Piece { slot: Slot, outline: Outline, span: F64 = 1.0, from: F64 = 0.0, to: F64 = 1.0 }

fn pieces_of(cut: Cut) -> List<Piece> {
  match cut {
    :ribbon => [Piece { slot: :first, outline: :box }]
    :panels => Slot.all.map(slot => Piece { slot, outline: :box, span: 0.5 })
    :triangles => [
      Piece { slot: :first, outline: :peak },
      Piece { slot: :second, outline: :valley },
    ]
    :diamonds => [
      Piece { slot: :first, outline: :diamond },
      Piece { slot: :second, outline: :valley, to: 0.5 },
      Piece { slot: :second, outline: :peak, from: 0.5 },
    ]
  }
}

fn Piece.flipped(self) -> Piece {
  outline: Outline = match @outline {
    :peak => :valley
    :valley => :peak
    else => @outline
  }

  Piece { ..self, outline, from: 1.0 - @to, to: 1.0 - @from }
}

// An emblem leaves this much of its oval bare, so that it doesn't look cramped.
const emblem_scale = 0.94

fn place(motif: Motif, field: Field, is_flipped: Bool, tool: Tool) -> Placed {
  claim result.field.slot == field.slot and result.fit.chosen == motif and result.fit.tool == tool

  line = to_millimeters(tool.line_width)
  if motif.kind != :emblem {
    var usual = min(field.height(), field.narrow_width())
    if motif.kind == :mesh { usual = min(usual, field.mesh_width()) }
    room = Room {
      usual: to_microns(usual - line),
      wave: to_microns(min(usual, width_at_drops(field, is_flipped)) - line),
      stripe: to_microns((if field.has_sides { usual } else { field.height() }) - line),
    }

    return Placed { field, fit: fit(motif, room, tool), oval: none }
  }

  // Half of the field's own edge, and half of the emblem's outline, lie between the two.
  oval = field.oval_for(motif)
  radius = max(oval.radius - line, 0.0) * emblem_scale
  room = Room.even(to_microns(2.0 * radius))
  Placed { field, fit: fit(motif, room, tool), oval: Oval { ..oval, radius } }
}

// A wave has a drop three quarters of the way down. In a ribbon, it shares another with its
// neighbor, a quarter of the way down.
fn width_at_drops(field: Field, is_flipped: Bool) -> F64 {
  upper = field.width_at(field.top + field.height() / 4.0)
  lower = field.width_at(field.bottom - field.height() / 4.0)
  if not field.has_sides { min(upper, lower) } else if is_flipped { upper } else { lower }
}

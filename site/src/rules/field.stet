// A field is one of the shapes that a band is divided into. This measures the room that it has on
// the tapering shell. Lengths are in millimeters along the shell.
import ./design { Slot }
import ./egg { Egg }
import ./motif { Motif }

// A peak points toward the tip of the egg, and a valley toward its base.
pub type Outline = box | peak | valley | diamond

pub data Field {
  egg: Egg,
  slot: Slot,
  outline: Outline,
  top: F64,
  bottom: F64,
  middle: F64,      // Where its center line is in the band's repeat, from 0 to 1.
  share: F64,       // How much of the way round the egg it reaches, at its widest.
  has_sides: Bool,  // A ribbon's field has none, and runs on into the next.
}

pub fn Field.height(self) -> F64 { @bottom - @top }

// The width of the box round the field, which narrows as the egg does.
pub fn Field.box_width_at(self, depth: F64) -> F64 { @share * @egg.girth_at(depth) }

pub fn Field.width_at(self, depth: F64) -> F64 {
  down = ((depth - @top) / @height()).clamp(0.0, 1.0)
  taper = match @outline {
    :box => 1.0
    :peak => down
    :valley => 1.0 - down
    :diamond => 1.0 - (2.0 * down - 1.0).abs()
  }

  taper * @box_width_at(depth)
}

// How far its edge leans from the egg's meridians, for each millimeter of depth.
pub fn Field.slant_at(self, depth: F64) -> F64 {
  match @outline {
    :box => 0.0
    :peak | :valley => @box_width_at(depth) / 2.0 / @height()
    :diamond => @box_width_at(depth) / @height()
  }
}

// The width that a border can count on, which is at the field's narrow end. A border tapers with
// its field, even to a point, so it's measured no further than where it's half as wide as its
// widest.
pub fn Field.narrow_width(self) -> F64 {
  top = @width_at(@top)
  bottom = @width_at(@bottom)
  widest = max(max(top, bottom), @width_at((@top + @bottom) / 2.0))
  max(min(top, bottom), widest / 2.0)
}

// The width that a mesh's tiles share. Its holes run right up to the narrow end of the field's box,
// so that's where it's measured, unless the field comes to a point there.
pub fn Field.mesh_width(self) -> F64 {
  end = if @box_width_at(@top) < @box_width_at(@bottom) { @top } else { @bottom }
  if @width_at(end).is_near(0.0, 1e-6) { return Field { ..self, outline: :box }.narrow_width() }
  @box_width_at(end)
}

// An upright ellipse on the field's center line. It's `stretch` times as tall as it's wide.
pub data Oval { depth: F64, radius: F64, stretch: F64 }

const depths_tried = 32
const edge_samples = 16

// A circle has to gain this much radius for each millimeter that it moves off center.
const pull_to_center = 0.15

// The largest oval that suits the motif. A plant grows taller if that costs it almost no width.
pub fn Field.oval_for(self, motif: Motif) -> Oval {
  center = (@top + @bottom) / 2.0
  circles = List.filled_by(depths_tried + 1, at => {
    @oval_at(@top + @height() * F64(at) / F64(depths_tried), 1.0)
  })

  circle = circles.max_by(it => it.radius - pull_to_center * (it.depth - center).abs())
    else panic("some depths were tried")
  if not motif.is_plant() { return circle }

  taller = [1.7, 1.5, 1.3, 1.15].map(stretch => @oval_at(circle.depth, stretch))
  taller.first_where(it => it.radius >= 0.92 * circle.radius) else circle
}

fn Field.oval_at(self, depth: F64, stretch: F64) -> Oval {
  reach = min(min(depth - @top, @bottom - depth) / stretch, @width_at(depth) / 2.0)
  var radius = reach
  for at in -edge_samples..=edge_samples {
    rise = reach * F64(at) / F64(edge_samples)
    radius = min(radius, rise.hypot(@width_at(depth + rise * stretch) / 2.0))
  }

  Oval { depth, radius: max(radius, 0.0), stretch }
}

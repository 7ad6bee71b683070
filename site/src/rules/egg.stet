// The shape and size of an egg. A place on it is given by its depth, which is the distance from the
// pointed end along the shell, as a tape measure would give it.
import json { Json }
import math { pi, tau }

// The lengths are typical ones, in millimeters.
pub table Egg | title: Str | length: F64 {
  quail       | "Quail"    | 33.0
  bantam      | "Bantam"   | 47.0
  hen         | "Hen"      | 57.0
  goose       | "Goose"    | 86.0
}

pub Egg is Json

// Every egg is two half ellipsoids, which meet where it's widest. These are shares of its length.
pub const upper_half = 0.575
pub const lower_half = 1.0 - upper_half
pub const widest_radius = 0.38

// The outline has no formula for its length, so it's measured once, at this many angles from the
// tip.
const samples = 512
const depths = measure_outline()
const whole_depth = depths[samples]

fn measure_outline() -> List<F64> {
  var measured: List<F64> = [0.0]
  step = pi / F64(samples)
  for at in 0..samples {
    angle = (F64(at) + 0.5) * step
    half = if angle < pi / 2.0 { upper_half } else { lower_half }
    measured.push(measured[at] + step * (widest_radius * angle.cos()).hypot(half * angle.sin()))
  }

  measured
}

// The depth of the blunt end.
pub fn Egg.tip_to_base(self) -> F64 { whole_depth * @length }

// How far it is round the egg at this depth.
pub fn Egg.girth_at(self, depth: F64) -> F64 {
  wanted = (depth / @length).clamp(0.0, whole_depth)
  after = depths.partition_point(it => it < wanted).clamp(1, samples)
  between = (wanted - depths[after - 1]) / (depths[after] - depths[after - 1])
  angle = (F64(after - 1) + between) * pi / F64(samples)
  tau * widest_radius * @length * angle.sin()
}

// How fast the meridians fan out, as the share of its girth that the egg gains in a millimeter.
pub fn Egg.flare_at(self, depth: F64) -> F64 {
  step = 0.01
  (above, below) = (@girth_at(depth - step), @girth_at(depth + step))
  (below - above) / (below + above) / step
}

// How far down the shell a point is, from 0 to 1, given the ellipsoid's angle from the tip.
pub fn share_of_depth(angle: F64) -> F64 {
  place = angle / pi * F64(samples)
  before = place.floor().to_int_clamped(0, samples - 1)
  (depths[before] + (place - F64(before)) * (depths[before + 1] - depths[before])) / whole_depth
}

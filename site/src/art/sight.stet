// Where a line of sight meets the egg, and how the lamp lights it there. Lengths are in egg
// lengths, with x to the right, y up and z toward the viewer.
import math { tau }
import ../rules/egg { lower_half, share_of_depth, upper_half, widest_radius }

// How far the tip leans toward the viewer.
pub data Tilt { sin: F64, cos: F64 }

pub fn tilt_of(radians: F64) -> Tilt { Tilt { sin: radians.sin(), cos: radians.cos() } }

pub data Direction { x: F64, y: F64, z: F64 }

// `depth` goes from 0 at the tip to 1 at the base, and `turns` is the angle round from the front.
pub data Hit { depth: F64, turns: F64, normal: Direction }

// The picture is centered on the middle of the egg, which is this far above its widest part.
const center_height = (upper_half - lower_half) / 2.0

pub fn hit(x: F64, y: F64, tilt: Tilt) -> Hit? {
  hit_half(x, y, tilt, upper_half, 1.0) else hit_half(x, y, tilt, lower_half, -1.0)
}

// Meets the whole ellipsoid, and then asks whether that was on the half that's part of the egg.
fn hit_half(x: F64, y: F64, tilt: Tilt, half: F64, side: F64) -> Hit? {
  across = 1.0 / (widest_radius * widest_radius)
  along = 1.0 / (half * half)
  height_at_screen = y * tilt.cos + center_height
  front_at_screen = -y * tilt.sin
  a = tilt.cos * tilt.cos * across + tilt.sin * tilt.sin * along
  b = front_at_screen * tilt.cos * across + height_at_screen * tilt.sin * along
  c = (x * x + front_at_screen * front_at_screen) * across
    + height_at_screen * height_at_screen * along
    - 1.0
  if b * b < a * c { return none }

  z = (-b + (b * b - a * c).sqrt()) / a
  height = height_at_screen + z * tilt.sin
  front = front_at_screen + z * tilt.cos
  if height * side < -1e-9 { return none }

  (right, up, out) = (x * across, height * along, front * across)
  length = (right * right + up * up + out * out).sqrt()
  Hit {
    depth: share_of_depth((height / half).clamp(-1.0, 1.0).acos()),
    turns: x.atan2(front) / tau,
    normal: Direction {
      x: right / length,
      y: (up * tilt.cos - out * tilt.sin) / length,
      z: (up * tilt.sin + out * tilt.cos) / length,
    },
  }
}

// How much of the shell's own color shows, from 0 to 1. A lamp is above and to the left, and the
// table throws a little light back.
pub fn brightness(normal: Direction) -> F64 {
  lamp = max(-0.36 * normal.x + 0.44 * normal.y + 0.82 * normal.z + 0.2, 0.0) / 1.2
  bounce = max(0.5 * normal.x - 0.86 * normal.y, 0.0)
  min(0.43 + 0.63 * lamp + 0.16 * bounce * bounce, 1.0)
}

// How much white the varnish adds, from 0 to 1.
pub fn gloss(normal: Direction) -> F64 {
  glint = max(-0.33 * normal.x + 0.44 * normal.y + 0.835 * normal.z, 0.0)
  rim = 1.0 - max(normal.z, 0.0)
  sheen = squared(squared(squared(squared(glint))))
  0.07 * sheen + 0.3 * squared(squared(squared(sheen))) + 0.14 * squared(squared(rim))
}

fn squared(x: F64) -> F64 { x * x }

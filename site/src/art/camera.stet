// Takes pictures of an egg. What each pixel looks at is worked out once, so that turning the egg or
// changing its colors only takes a lookup for each.
import ../rules/repeats { full_turn }
import ./pattern { Pattern }
import ./sight { Direction, brightness, gloss, hit, tilt_of }
import ./surface { Surface }

// The picture's height, in egg lengths.
pub const frame_height = 1.02

pub data Framing { height: Int, tilt: F64, row_count: Int }

pub fn Framing.width(self) -> Int { @height * 2 / 5 * 2 }

// The lists have an item for each pixel. A pixel's color is the shell's times `shade` / 256, plus
// `glaze`, which also holds its opacity. A pixel that misses the egg has 0 for both.
pub type Camera {
  pub readonly framing: Framing,
  rows: List<u16>,
  angles: List<u16>,
  shades: List<u8>,
  glazes: List<u32>,
}

pub fn Camera.new(framing: Framing) -> Camera {
  (width, height) = (framing.width(), framing.height)
  var camera = Camera {
    framing,
    rows: List.filled(width * height, u16(0)),
    angles: List.filled(width * height, u16(0)),
    shades: List.filled(width * height, u8(0)),
    glazes: List.filled(width * height, u32(0)),
  }

  tilt = tilt_of(framing.tilt)
  pixel = frame_height / F64(height)
  for y in 0..height {
    middle = y * width + width / 2
    for x in 0..width / 2 {
      // The egg is the same on both sides, so each line of sight serves two pixels.
      seen =
        hit((F64(x) + 0.5) * pixel, (F64(height) / 2.0 - F64(y) - 0.5) * pixel, tilt) else break
      row = u16(
        (seen.depth * F64(framing.row_count)).floor().to_int_clamped(0, framing.row_count - 1)
      )
      angle = u16.wrap((seen.turns * F64(full_turn)).to_int_clamped(0, full_turn))
      camera.aim(middle + x, row, angle, seen.normal)
      camera.aim(middle - x - 1, row, 0 -% angle, Direction { ..seen.normal, x: -seen.normal.x })
    }
  }

  camera
}

fn Camera.aim(edit self, pixel: Int, row: u16, angle: u16, normal: Direction) {
  white = u8((gloss(normal) * 255.0).to_int_clamped(0, 255))
  @rows[pixel] = row
  @angles[pixel] = angle
  @shades[pixel] = u8((brightness(normal) * F64(255 - white)).to_int_clamped(0, 255))
  @glazes[pixel] = 0xff000000 | (u32(white) *% 0x010101)
}

// The rows from `from` up to `to` have the `inside` palette, and the rest have `outside`. That's
// how the egg is shown part of the way through a step.
pub data Coat { inside: List<Int>, outside: List<Int> = [], from: u16 = 0, to: u16 = 65_535 }

// Gives each pixel's red, green, blue and opacity, from the low byte up, as a canvas wants them.
pub fn Camera.shoot(self, map: Surface, coat: Coat, turns: F64) -> List<u32> {
  (inside, outside) = (coat.inside.map(red_first), coat.outside.map(red_first))
  turn = u16.wrap((turns.floor_mod(1.0) * F64(full_turn)).to_int_clamped(0, full_turn))
  var pixels = List.filled(@glazes.size, u32(0))
  for pixel, glaze in @glazes {
    if glaze == 0 { continue }
    row = @rows[pixel]
    code = map.code_at(row, @angles[pixel] +% turn)
    color = if coat.from <= row < coat.to { inside[code] } else { outside[code] }

    // Red and blue are far enough apart to be multiplied together.
    shade = u32(@shades[pixel])
    red_blue = (((color & 0xff00ff) *% shade) >> 8) & 0xff00ff
    green = (((color & 0x00ff00) *% shade) >> 8) & 0x00ff00
    pixels[pixel] = (red_blue | green) +% glaze
  }

  pixels
}

// A ring as if it were peeled off and laid flat, with its proportions true along its middle.
pub fn unrolled(pattern: Pattern, index: Int, colors: [Int], width: Int, height: Int) -> List<u32> {
  ring = pattern.rings[index]
  (first_row, end_row) = pattern.rows_of(ring)
  girth = pattern.design.egg.girth_at((ring.top + ring.bottom) / 2.0)
  pixel_angle = (ring.bottom - ring.top) / F64(height) / girth * F64(full_turn)
  List.filled_by(width * height, pixel => {
    row = first_row + (2 * (pixel / width) + 1) * (end_row - first_row) / (2 * height)
    angle = u16.wrap((F64(pixel % width - width / 2) * pixel_angle).to_int_clamped())
    0xff000000 | red_first(colors[pattern.surface.code_at(u16(row), angle)])
  })
}

fn red_first(rgb: Int) -> u32 {
  u32(((rgb & 0xff) << 16) | (rgb & 0xff00) | ((rgb >> 16) & 0xff))
}

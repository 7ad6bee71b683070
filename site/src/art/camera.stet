// Takes pictures of an egg. What each pixel looks at is worked out once, so that turning the egg or
// changing its colors only takes a lookup for each.
import ../rules/repeats { full_turn }
import ./pattern { Pattern }
import ./sight { Direction, brightness, gloss, hit, tilt_of }
import ./surface { Rows, Surface }

// The picture's height, in egg lengths.
const frame_height = 1.02

pub data Framing { height: Int, tilt: F64, row_count: Int }

pub fn Framing.width(self) -> Int { @height * 2 / 5 * 2 }

// The lists have an item for each pixel. A pixel's color is the shell's times `shade` / 256, plus
// `glaze`, which also holds its opacity. A pixel that misses the egg has 0 for both.
pub type Camera {
  pub readonly framing: Framing,
  rows: List<u16>,
  angles: List<u16>,
  shades: List<u8>,
  glazes: List<u32>,
}

pub fn Camera.new(framing: Framing) -> Camera {
  (width, height) = (framing.width(), framing.height)
  var camera = Camera {
    framing,
    rows: List.filled(width * height, u16(0)),
    angles: List.filled(width * height, u16(0)),
    shades: List.filled(width * height, u8(0)),
    glazes: List.filled(width * height, u32(0)),
  }

  tilt = tilt_of(framing.tilt)
  pixel = frame_height / F64(height)
  for y in 0..height {
    middle = y * width + width / 2
    for x in 0..width / 2 {
      // The egg is the same on both sides, so each line of sight serves two pixels.
      seen =
        hit((F64(x) + 0.5) * pixel, (F64(height) / 2.0 - F64(y) - 0.5) * pixel, tilt) else break
      (row, angle) = (row_at(seen.depth, framing.row_count), angle_of(seen.turns))
      camera.aim(middle + x, row, angle, seen.normal)
      camera.aim(middle - x - 1, row, 0 -% angle, Direction { ..seen.normal, x: -seen.normal.x })
    }
  }

  camera
}

fn Camera.aim(edit self, pixel: Int, row: u16, angle: u16, normal: Direction) {
  white = u8((gloss(normal) * 255.0).to_int_clamped(0, 255))
  @rows[pixel] = row
  @angles[pixel] = angle
  @shades[pixel] = u8((brightness(normal) * F64(255 - white)).to_int_clamped(0, 255))
  @glazes[pixel] = 0xff000000 | (u32(white) *% 0x010101)
}

// The egg has `colors`, except that each of the `belts` has `belt_colors`. That's how a band is
// picked out, or a step is shown part of the way through.
pub data Coat { colors: List<Int>, belt_colors: List<Int> = [], belts: List<Rows> = [] }

// Gives each pixel's red, green, blue and opacity, from the low byte up, as a canvas wants them.
pub fn Camera.shoot(self, map: Surface, coat: Coat, turns: F64) -> List<u32> {
  colors = (coat.colors + coat.belt_colors).map(red_first)
  var first_color = List.filled(map.rows.size, u8(0))
  for belt in coat.belts { first_color[belt.from..belt.to].fill(u8(coat.colors.size)) }

  turn = angle_of(turns)
  var pixels = List.filled(@glazes.size, u32(0))
  for pixel, glaze in @glazes {
    if glaze == 0 { continue }
    row = @rows[pixel]
    code = map.code_at(row, @angles[pixel] +% turn)
    color = colors[Int(first_color[row]) + code]

    // Red and blue are far enough apart to be multiplied together.
    shade = u32(@shades[pixel])
    red_blue = (((color & 0xff00ff) *% shade) >> 8) & 0xff00ff
    green = (((color & 0x00ff00) *% shade) >> 8) & 0x00ff00
    pixels[pixel] = (red_blue | green) +% glaze
  }

  pixels
}

// The row and the angle of the map that a point of the picture shows, whatever the picture's size.
// `x` and `y` are from its center, in shares of its height, with y going down.
pub fn point_under(map: Surface, tilt: F64, turns: F64, x: F64, y: F64) -> (u16, u16)? {
  seen = try hit(x * frame_height, -y * frame_height, tilt_of(tilt))
  (row_at(seen.depth, map.rows.size), angle_of(seen.turns + turns))
}

fn row_at(depth: F64, row_count: Int) -> u16 {
  u16((depth * F64(row_count)).to_int_clamped(0, row_count - 1))
}

fn angle_of(turns: F64) -> u16 { u16.wrap((turns * F64(full_turn)).to_int_clamped()) }

// A ring as if it were peeled off and laid flat, with its proportions true along its middle.
pub fn unrolled(pattern: Pattern, index: Int, colors: [Int], width: Int, height: Int) -> List<u32> {
  ring = pattern.rings[index]
  rows = pattern.rows_of(ring)
  girth = pattern.design.egg.girth_at((ring.top + ring.bottom) / 2.0)
  pixel_turns = (ring.bottom - ring.top) / F64(height) / girth
  List.filled_by(width * height, pixel => {
    row = rows.from + (2 * (pixel / width) + 1) * (rows.to - rows.from) / (2 * height)
    angle = angle_of(F64(pixel % width - width / 2) * pixel_turns)
    0xff000000 | red_first(colors[pattern.surface.code_at(u16(row), angle)])
  })
}

fn red_first(rgb: Int) -> u32 {
  u32(((rgb & 0xff) << 16) | (rgb & 0xff00) | ((rgb >> 16) & 0xff))
}

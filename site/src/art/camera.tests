import math { pi, tau }
import ../rules/design { Band, Design, Fill }
import ../rules/repeats { Repeats }
import ../testing/samples { band_of, design_of }
import ./numbering { code_count, code_of }

// Only the first fill's ground has any red in it, and so it's told from the rest under any light.
fn marking(ring: Int) -> List<Int> {
  List.filled_by(code_count, code => if code == code_of(ring, :first, :ground) {
    0xff0000
  } else {
    0x0000ff
  })
}

fn is_marked(pixel: u32) -> Bool { (pixel & 0xff) > ((pixel >> 16) & 0xff) }

fn paneled(repeats: Repeats) -> Pattern {
  Pattern(
    Design {
      ..design_of([Band { ..band_of(10, :plain), cut: :panels, repeats }]),
      tool: :extra_fine,
    },
    400,
  )
}

fn starts_in(marks: [Bool]) -> Int {
  var count = 0
  for step in 1..marks.size {
    if marks[step] and not marks[step - 1] { count += 1 }
  }

  count
}

// The egg is turned a little, so that its two sides differ.
test "seen from above, a band shows each of its repeats, evenly round the tip" (repeats: Repeats) {
  framing = Framing { height: 400, tilt: pi / 2.0, row_count: 400 }
  turns = 0.1 / F64(repeats)
  pixels = Camera(framing).shoot(paneled(repeats).surface, Coat { colors: marking(0) }, turns)
  for panel in 0..2 * repeats {
    // The front is at the bottom of the picture, and turning the egg moves it to the left.
    angle = (F64(panel) / F64(2 * repeats) - turns) * tau
    x = (160.0 + 140.0 * angle.sin()).floor().to_int_clamped()
    y = (200.0 + 140.0 * angle.cos()).floor().to_int_clamped()
    expect is_marked(pixels[y * framing.width() + x]) == (panel % 2 == 0)
  }
}

// The band is 79.3 mm tall and 135.3 round its middle, so one turn is 171 pixels of this strip.
test "a band that's laid flat keeps its proportions" {
  pixels = unrolled(paneled(5), 0, marking(0), 171, 100)
  expect starts_in(pixels[50 * 171..51 * 171].map(is_marked)) == 5
}

// Ways for the page tests to read a picture's colors.
import test_tabs { BrowserTab, TestColor, css, wait }
import ../rules/dye { Dye }

// `x` and `y` are shares of the picture's width and height.
pub fn color_in(tab: BrowserTab, picture: Str, x: F64, y: F64) -> TestColor {
  wait(50ms)
  box = tab.bounding_box(picture)
  tab.color_at(picture, x * box.width, y * box.height)
}

// Whether a pixel is this color, allowing for the shade and the shine of the egg's front.
pub fn looks_like(seen: TestColor, rgb: Int) -> Bool {
  [(seen.r, 16), (seen.g, 8), (seen.b, 0)].all(((value, shift)) => {
    wanted = (rgb >> shift) & 0xff
    wanted * 3 / 4 <= value <= wanted + 16
  })
}

pub fn egg_shows(tab: BrowserTab, x: F64, y: F64, dye: Dye) -> Bool {
  looks_like(color_in(tab, css("#egg"), x, y), dye.rgb)
}

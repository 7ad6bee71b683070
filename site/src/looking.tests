// Ways for the page tests to open the page, and to read its pictures back.
import json
import test_tabs { BrowserTab, TestColor, css, open_blank_tab, role, wait }
import ./rules/design { Design }
import ./rules/dye { Dye }
import ./rules/samples { design_of }
import ./starters { Starter, fill, ribbon }

// The egg stands still, so that a test knows which side of it is showing.
pub fn open_with(design: Design, is_touch: Bool = false) -> BrowserTab {
  tab = open_blank_tab()
  if is_touch { tab.add_touch_screen() }
  tab.set_reduced_motion(true)
  tab.store(:local, "egg", json.encode(design))
  tab.visit("/")
  tab
}

pub fn saved_design(tab: BrowserTab) -> Design {
  json.try_decode<Design>(tab.stored(:local, "egg") else "") else panic("no egg is saved")
}

// It has a plain ribbon in each dye, all of one height.
pub fn rainbow() -> Design {
  design_of(Dye.all[1..].map(dye => ribbon(4, fill(:plain, dye, dye, dye))))
}

// Rose star, with green in place of its orange, and that green dabbed.
pub fn dabbed_rose() -> Design {
  var design = Starter.rose.design()
  design.swap_dyes(:orange, :green)
  Design { ..design, dabs: [:green] }
}

// The dyes, washes and rinses, as the strip under the egg has them.
pub fn order_in(tab: BrowserTab) -> Text {
  List
    .filled_by(tab.count(css(".frames button")), at => {
      label = tab.attribute(css(".frames button:nth-child({at + 1})"), "aria-label") else ""
      Text(label.cut_text(": ").1 else "")
    })
    .filter_map(title => {
      if title.starts_with("Wash") { return some("wash") }
      if title == "Rinse in orange" { return some("rinse") }
      if title.strip_prefix("Dab on ") is some(dye) { return some("{dye} (dab)") }
      title.strip_prefix("Dip in ").map(dye => Text(dye))
    })
    .join(", ")
}

pub fn swap_dye(tab: BrowserTab, bath: Str, other: Str) {
  tab.click("Swap {bath}")
  tab.click(role(:menuitem, other))
}

// `x` and `y` are shares of the picture's width and height.
pub fn color_in(tab: BrowserTab, picture: Str, x: F64, y: F64) -> TestColor {
  wait(50ms)
  box = tab.bounding_box(picture)
  tab.color_at(picture, x * box.width, y * box.height)
}

// Whether a pixel is this color, allowing for the shade and the shine of the egg's front.
pub fn looks_like(seen: TestColor, rgb: Int) -> Bool {
  [(seen.r, 16), (seen.g, 8), (seen.b, 0)].all(((value, shift)) => {
    wanted = (rgb >> shift) & 0xff
    wanted * 3 / 4 <= value <= wanted + 16
  })
}

pub fn egg_shows(tab: BrowserTab, x: F64, y: F64, dye: Dye) -> Bool {
  looks_like(color_in(tab, css("#egg"), x, y), dye.rgb)
}

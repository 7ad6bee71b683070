// Ways for the page tests to open the page, to use it and to read it back.
import json
import test_tabs { BrowserTab, css, open_blank_tab, open_tab, role }
import ../link { fragment_for }
import ../rules/design { Design }

// The egg stands still, so that a test knows which side of it is showing.
pub fn open_with(design: Design, is_touch: Bool = false) -> BrowserTab {
  tab = open_blank_tab()
  if is_touch { tab.add_touch_screen() }
  tab.set_reduced_motion(true)
  tab.store(:local, "egg", json.encode(design))
  tab.visit("/")
  tab
}

pub fn open_at(tab_name: Str, design: Design) -> BrowserTab {
  tab = open_with(design)
  tab.click(tab_name)
  tab
}

pub fn link_to(design: Design) -> Text { "/#{fragment_for(design)}" }

// Presses "Copy link", and opens that link in another browser.
pub fn send_to_friend(tab: BrowserTab) -> BrowserTab {
  tab.click("Copy link")
  (_, fragment) = (tab.copied() else "").cut('#')
  open_tab("/#{fragment else ""}", browser: "friend")
}

pub fn saved_design(tab: BrowserTab) -> Design {
  json.try_decode<Design>(tab.stored(:local, "egg") else "") else panic("no egg is saved")
}

// The dyes, washes and rinses, as the strip under the egg has them.
pub fn order_in(tab: BrowserTab) -> Text {
  List
    .filled_by(tab.count(css(".frames button")), at => {
      label = tab.attribute(css(".frames button:nth-child({at + 1})"), "aria-label") else ""
      Text(label.cut_text(": ").1 else "")
    })
    .filter_map(title => {
      if title.starts_with("Wash") { return some("wash") }
      if title == "Rinse in orange" { return some("rinse") }
      if title.strip_prefix("Dab on ") is some(dye) { return some("{dye} (dab)") }
      title.strip_prefix("Dip in ").map(dye => Text(dye))
    })
    .join(", ")
}

// The list under Dyes, where a badge comes after its dye's name.
pub fn dye_rows(tab: BrowserTab) -> List<Text> {
  tab.texts(css(".dye-row strong, .dye-row .badge"))
}

pub fn dye_names(tab: BrowserTab) -> List<Text> { tab.texts(css(".dye-row strong")) }

pub fn swap_dye(tab: BrowserTab, dye: Str, other: Str) {
  tab.click("Swap {dye}")
  tab.click(role(:menuitem, other))
}

pub fn band_names(tab: BrowserTab) -> List<Text> { tab.texts(css(".band strong")) }

pub fn highlighted(tab: BrowserTab) -> Text {
  [name] = tab.texts(css(".band[aria-pressed=true] strong")) else panic("one band is highlighted")
  name
}

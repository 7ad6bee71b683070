// The page in small windows, such as a phone's, or a screen that's zoomed to 400%.
import test_tabs { BoundingBox, BrowserTab, css }
import ./looking { open_with, rainbow }
import ./rules/design { Design }
import ./rules/dye { Dye }
import ./starters { Starter }

with test_tabs

// Words and controls are larger on a touch screen.
fn open_in(design: Design, width: Int, height: Int, is_touch: Bool = false) -> BrowserTab {
  tab = open_with(design, is_touch: is_touch)
  tab.set_frame_rate(2)
  tab.resize(width, height)
  tab
}

// It has 35 steps, and an offer of ten dabs.
fn longest() -> Design { Design { ..rainbow(), dye_order: Dye.all[1..].reversed() } }

// The egg fills all but a fiftieth of its picture's height.
fn egg_height(tab: BrowserTab) -> F64 { tab.bounding_box(css("#egg")).height / 1.02 }

fn is_inside(inner: BoundingBox, outer: BoundingBox) -> Bool {
  outer.x <= inner.x
    and inner.x + inner.width <= outer.x + outer.width
    and outer.y <= inner.y
    and inner.y + inner.height <= outer.y + outer.height
}

test "at 400% zoom the egg is large enough, its buttons cover nothing, and every tab opens" {
  set_time_limit(2m)
  tab = open_in(Starter.rose.design(), 320, 256)
  tab.click("Turn")
  expect egg_height(tab) >= 120.0
  for name in ["Start", "Bands", "Dyes", "Guide"] {
    tab.click(name)
    expect tab.texts(css("[role=tab][aria-selected=true]")) == [name]
    expect not tab.overflows_horizontally(css("html, .stage, [role=tablist], .sheet"))
    others = tab.bounding_boxes(css("#egg, .caption p, .masthead, .bench"))
    for button in ["Watch it made", "Hold still"] {
      expect not others.any(box => box.overlaps(tab.bounding_box(button)))
    }
  }
}

test "the whole Diamonds button shows in a narrow window" {
  tab = open_in(Starter.rose.design(), 320, 640, is_touch: each(false, true))
  tab.click("Bands")
  button = tab.bounding_box("Diamonds")
  expect button.x + button.width <= 320.0 and not tab.overflows_horizontally(css(".sheet"))
}

test "on a small phone on its side, an egg with 35 steps shows, and each can be chosen" {
  set_time_limit(2m)
  tab = open_in(longest(), 568, 270)
  expect egg_height(tab) >= 120.0
  for step in 1..=35 {
    frame = css(".frames button:nth-child({step})")
    tab.click(frame)
    expect tab.attribute(frame, "aria-pressed") == "true"
    expect tab.bounding_box(frame).width >= 24.0 and egg_height(tab) >= 120.0
  }
}

test "a long offer of dabs stays in its box on a phone" {
  tab = open_in(longest(), 390, 800)
  tab.click("Dyes")
  offer = tab.bounding_box(css(".offer"))
  expect tab.bounding_boxes(css(".offer > *")).all(box => is_inside(box, offer))
  expect not tab.overflows_horizontally(css(".sheet, .offer, .offer > *"))
}

// Fingers on a phone's screen, where a touch on a control may be the start of a scroll.
import test_tabs { BrowserTab, css, open_blank_tab }

with test_tabs

// It's her first visit, so the egg is Rose star.
fn open_bands() -> BrowserTab {
  tab = open_blank_tab()
  tab.add_touch_screen()
  tab.set_reduced_motion(true)
  tab.resize(390, 800)
  tab.visit("/")
  tab.set_frame_rate(2)
  tab.tap("Bands")
  tab
}

// How far down the window the panel's contents begin.
fn top_of_panel(tab: BrowserTab) -> F64 { tab.bounding_box(css(".sheet > :first-child")).y }

// Returns whether the panel scrolled.
fn swipe(tab: BrowserTab, slider: Str, x: F64, right: F64, down: F64) -> Bool {
  tab.finger_down(slider, x, 12.0)
  top = top_of_panel(tab)
  tab.finger_move(slider, x + right, 12.0 + down)
  tab.finger_up()
  top_of_panel(tab) != top
}

test "a swipe up from a slider only scrolls, and a sideways drag is one step" {
  set_time_limit(2m)
  tab = open_bands()
  expect swipe(tab, "Height", 20.0, 0.0, -120.0)
  expect tab.value("Height") == "34" and tab.is_disabled("Undo")

  expect not swipe(tab, "Height", 20.0, 60.0, 0.0)
  dragged = tab.value("Height")
  expect dragged != "34"
  tab.tap("Undo")
  expect tab.value("Height") == "34" and tab.is_disabled("Undo")

  expect swipe(tab, "Repeats", tab.bounding_box("Repeats").width - 4.0, 0.0, -120.0)
  expect tab.value("Repeats") == "2" and tab.is_disabled("Undo")
  tab.tap("Redo")
  expect tab.value("Height") == dragged
}

// The sliders, in two sections: with a mouse, and with fingers.
import random
import test_tabs { BrowserTab, css, open_blank_tab }
import ../rules/design { Design, Height }
import ../testing/page { open_at, saved_design }
import ../testing/samples { blue_middle }

with test_tabs

// With a mouse, a drag is one step.

test "each drag of a slider is one step to undo" {
  tab = open_at("Bands", blue_middle())
  for stops in [[140.0, 200.0, 260.0], [260.0, 100.0, 40.0]] {
    tab.point_at("Height", stops[0], 8.0)
    tab.pointer_down()
    for x in stops[1..] { tab.point_at("Height", x, 8.0) }
    tab.pointer_up()
  }

  expect saved_design(tab).bands[1].height < 20
  tab.click("Undo")
  expect saved_design(tab).bands[1].height > 20
  tab.click("Undo")
  expect saved_design(tab).bands[1].height == 20 and tab.is_disabled("Undo")
}

// Drags a slider's thumb to each of these values in turn, and lets go.
fn drag_through(tab: BrowserTab, slider: Str, values: [Int]) {
  track = tab.bounding_box(slider).width - 16.0
  for at, value in [tab.value(slider).to_int() else panic("a slider has a number")] + values {
    tab.point_at(slider, 8.0 + track * F64(value - 2) / 46.0, 8.0)
    if at == 0 { tab.pointer_down() }
  }

  tab.pointer_up()
}

test "a count that she drags away and back is kept when she undoes the next drag" {
  tab = open_at("Bands", blue_middle())
  drag_through(tab, "Repeats", [20, 4])
  drag_through(tab, "Height", [30])
  tab.click("Undo")
  expect saved_design(tab).bands[1].height == 20 and saved_design(tab).bands[1].repeats == 4
}

test "after a drag that ends where it began, any change is a step of its own" {
  set_time_limit(2m)
  tab = open_at("Bands", blue_middle())
  tab.set_frame_rate(2)
  (slider, start) = each(("Height", 20), ("Repeats", 4))
  for (next, is_dragged) in [("Height", true), ("Repeats", true), ("Height", false)] {
    drag_through(tab, slider, [40, start])
    before = saved_design(tab)
    if is_dragged { drag_through(tab, next, [30]) } else { tab.press_in(next, "right") }
    expect saved_design(tab) != before
    tab.click("Undo")
    expect saved_design(tab) == before
  }
}

// On a phone's screen, a touch on a control may be the start of a scroll.

// It's her first visit, so the egg is Rose star. The sliders are in view, with room to scroll.
fn open_on_phone() -> BrowserTab {
  tab = open_blank_tab()
  tab.add_touch_screen()
  tab.set_reduced_motion(true)
  tab.resize(390, 800)
  tab.visit("/")
  tab.set_frame_rate(2)
  tab.tap("Bands")
  tab.scroll_by(css(".sheet"), 0.0, 150.0)
  tab
}

// How far down the window the panel's contents begin.
fn top_of_panel(tab: BrowserTab) -> F64 { tab.bounding_box(css(".sheet > :first-child")).y }

// Returns whether the panel scrolled.
fn swipe(tab: BrowserTab, slider: Str, x: F64, right: F64, down: F64) -> Bool {
  tab.finger_down(slider, x, 12.0)
  top = top_of_panel(tab)
  tab.finger_move(slider, x + right, 12.0 + down)
  tab.finger_up()
  top_of_panel(tab) != top
}

test "a swipe up from a slider only scrolls, and a sideways drag is one step" {
  set_time_limit(2m)
  tab = open_on_phone()
  expect swipe(tab, "Height", 20.0, 0.0, -120.0)
  expect tab.value("Height") == "34" and tab.is_disabled("Undo")

  _ = swipe(tab, "Height", 20.0, 60.0, 0.0)
  dragged = tab.value("Height")
  expect dragged != "34"
  tab.tap("Undo")
  expect tab.value("Height") == "34" and tab.is_disabled("Undo")

  expect swipe(tab, "Repeats", tab.bounding_box("Repeats").width - 4.0, 0.0, -120.0)
  expect tab.value("Repeats") == "2" and tab.is_disabled("Undo")
  tab.tap("Redo")
  expect tab.value("Height") == dragged
}

// What she has now, and what Undo and Redo would bring back.
fn work_in(tab: BrowserTab) -> List<Text?> {
  [
    tab.stored(:local, "egg"),
    tab.stored(:local, "steps"),
    tab.attribute("Undo", "disabled"),
    tab.attribute("Redo", "disabled"),
  ]
}

// There's a step to undo, and one to redo.
fn open_with_steps() -> BrowserTab {
  tab = open_on_phone()
  for name in ["Flip", "Ground: Blue", "Undo"] { tab.tap(name) }
  tab
}

// How far to the right a finger wavers before it sets off, and how far it then strays in 64 pixels
// up or down. Any further, and the browser would take it for a sideways drag.
const starts = [(0.0, 0.0), (6.0, 0.0), (-6.0, 32.0), (4.0, -32.0), (0.0, 60.0), (0.0, -60.0)]

test "wherever a scroll begins and whichever way it goes, the egg never changes, even midway" {
  set_time_limit(4m)
  tab = open_with_steps()
  (work, sliders) = (work_in(tab), [tab.value("Height"), tab.value("Repeats")])
  var dice = random.new(1)
  others = ["Bands 4 and 6", "Diamonds", "Flip", "Best fit", "Sun", "Ground: Pink"]
  for at, control in ["Height", "Repeats"].flat_map(it => List.filled(starts.size, it)) + others {
    tab.scroll_by(css(".sheet"), 0.0, tab.bounding_box(control).y - 620.0)
    box = tab.bounding_box(control)
    (x, y) = ((0.1 + 0.8 * dice.float()) * box.width, box.height / 2.0)
    tab.finger_down(control, x, y)
    expect work_in(tab) == work

    top = top_of_panel(tab)
    down = if top < 200.0 { 64.0 } else { -64.0 }
    (waver, aside) = starts[at % starts.size]
    for (right, fall) in [(waver, 0.0), (aside, down), (20.0, 0.0)] {
      tab.finger_move(control, max(x + right, 1.0 - box.x), y + fall)
      expect work_in(tab) == work
    }

    tab.finger_up()
    expect top_of_panel(tab) != top and work_in(tab) == work
    expect [tab.value("Height"), tab.value("Repeats")] == sliders
  }
}

test "a touch that the browser takes away leaves no change, however far it had got" {
  set_time_limit(2m)
  tab = open_with_steps()
  work = work_in(tab)
  for slider in ["Height", "Repeats"] {
    value = tab.value(slider)
    for right in [0.0, 60.0] {
      tab.finger_down(slider, 30.0, 12.0)
      tab.finger_move(slider, 30.0 + right, 12.0)
      tab.cancel_touch()
      expect work_in(tab) == work and tab.value(slider) == value
    }
  }
}

test "after a scroll, each tap, drag and key sets the slider, as a step of its own" {
  set_time_limit(2m)
  tab = open_with_steps()
  slider = each("Height", "Repeats")
  var eggs: List<Design> = [saved_design(tab)]
  for (x, right) in [(20.0, 0.0), (50.0, 8.0), (150.0, -60.0)] {
    expect swipe(tab, slider, 100.0, 0.0, -30.0)
    _ = swipe(tab, slider, x, right, 0.0)
    eggs.push(saved_design(tab))
  }

  expect swipe(tab, slider, 100.0, 0.0, 30.0)
  tab.press_in(slider, "right")
  for egg in eggs.reversed() {
    expect saved_design(tab) != egg
    tab.tap("Undo")
    expect saved_design(tab) == egg
  }
}

test "the egg follows a sideways drag while the finger is still down" {
  set_time_limit(2m)
  tab = open_on_phone()
  tab.finger_down("Height", 20.0, 12.0)
  for x in [60.0, 150.0, 20.0] {
    tab.finger_move("Height", x, 12.0)
    expect "{saved_design(tab).bands[4].height}" == tab.value("Height")
  }
}

test "a tap sets a slider that has just been scrolled into view" {
  set_time_limit(2m)
  tab = open_on_phone()
  tab.scroll_by(css(".sheet"), 0.0, -150.0)
  tab.finger_down("Repeats", tab.bounding_box("Repeats").width / 2.0, 12.0)
  tab.finger_up()
  expect saved_design(tab).bands[4].repeats == 25
}

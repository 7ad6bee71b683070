import test_tabs { css, wait }
import ../testing/page { highlighted, open_with }
import ../testing/pictures { egg_shows }
import ../testing/samples { quartered }

with test_tabs

test "the egg turns until it's told to hold still" {
  set_time_limit(2m)
  tab = open_with(quartered())
  tab.resize(900, 560)
  tab.set_frame_rate(10)
  wait(200ms)
  expect egg_shows(tab, 0.5, 0.5, :yellow)
  tab.click("Turn")
  wait(6500ms)
  tab.click("Hold still")
  expect egg_shows(tab, 0.5, 0.5, :blue)
  wait(6500ms)
  expect egg_shows(tab, 0.5, 0.5, :blue)
}

test "dragging turns the egg, and tips it to show its top" {
  tab = open_with(quartered())
  tab.point_at(css("#egg"), 50.0, 200.0)
  tab.pointer_down()
  tab.point_at(css("#egg"), 380.0, 200.0)
  expect egg_shows(tab, 0.5, 0.5, :blue)
  tab.point_at(css("#egg"), 380.0, 550.0)
  tab.pointer_up()
  expect egg_shows(tab, 0.5, 0.5, :green)
}

test "the arrow keys turn it too" {
  tab = open_with(quartered())
  for _ in 0..6 { tab.press_in(css("#egg"), "left") }
  expect egg_shows(tab, 0.5, 0.5, :blue)
}

test "a touch that's interrupted lets go of the egg" {
  tab = open_with(quartered())
  tab.finger_down(css("#egg"), 200.0, 200.0)
  tab.finger_move(css("#egg"), 240.0, 200.0)
  expect tab.count(css("#egg.held")) == 1
  tab.cancel_touch()
  expect tab.count(css("#egg.held")) == 0
}

test "a click on the egg chooses the band and the fill under it" {
  tab = open_with(quartered())
  box = tab.bounding_box(css("#egg"))
  for (x, y) in [(0.5, 0.08), (0.07, 0.6)] {
    tab.point_at(css("#egg"), x * box.width, y * box.height)
    tab.pointer_down()
    tab.pointer_up()
    expect highlighted(tab) == if x == 0.5 { "Band 1" } else { "Band 2" }
  }

  expect tab.attribute("Second panels", "aria-pressed") == "true"
  expect egg_shows(tab, 0.5, 0.5, :yellow) and not egg_shows(tab, 0.6, 0.1, :green)
  wait(1s)
  expect egg_shows(tab, 0.6, 0.1, :green)
}

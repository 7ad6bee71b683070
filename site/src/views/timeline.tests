import test_tabs { BrowserTab, css, wait }
import ../testing/page { open_with }
import ../testing/pictures { color_in, egg_shows, looks_like }
import ../testing/samples { two_toned }

with test_tabs

// The front is wine, so it goes through the yellow bath too.
fn open_egg() -> BrowserTab {
  tab = open_with(two_toned(:wine, :yellow))
  tab.set_frame_rate(20)
  tab
}

fn caption(tab: BrowserTab) -> Text { tab.texts(css(".caption p"))[0] }

test "choosing a step shows the egg as it is then" {
  tab = open_egg()
  tab.click("Step 3: Dip in yellow")
  expect caption(tab) == "Dip in yellow Step 3 of 7" and egg_shows(tab, 0.5, 0.5, :yellow)
  tab.click("Guide")
  tab.click("Show step 6 on the large egg")
  expect looks_like(color_in(tab, css("#egg"), 0.5, 0.5), 0xffe2a0)
  expect tab.texts(css(".step.current h3")) == ["6 Wax what stays wine"]
}

test "it plays every step, can be paused, and ends on the finished egg" {
  tab = open_egg()
  tab.click("Watch it made")
  expect caption(tab) == "Pencil the guidelines Step 1 of 7" and egg_shows(tab, 0.5, 0.5, :white)
  wait(4500ms)
  tab.click("Pause")
  wait(5s)
  expect caption(tab) == "Dip in yellow Step 3 of 7"
  tab.click("Watch it made")
  expect caption(tab) == "Wax what stays yellow Step 4 of 7"
  wait(8500ms)
  expect caption(tab).starts_with("The finished egg") and egg_shows(tab, 0.5, 0.5, :wine)
}

test "a change to the design stops the playing, even if it leaves fewer steps" {
  tab = open_egg()
  tab.click("Step 5: Dip in wine")
  tab.click("Watch it made")
  tab.click("Start from Blank egg")
  wait(3s)
  expect caption(tab).starts_with("The finished egg") and tab.is_visible("Watch it made")
  expect tab.count(css(".frames button")) == 3
}

test "the dye climbs the egg" {
  tab = open_egg()
  tab.set_reduced_motion(false)
  tab.click("Step 3: Dip in yellow")
  wait(350ms)
  expect egg_shows(tab, 0.5, 0.7, :yellow) and egg_shows(tab, 0.5, 0.2, :white)
  wait(600ms)
  expect egg_shows(tab, 0.5, 0.2, :yellow)
}

// The page as a whole. Any other test goes beside the view or the state that it's about.
import test_tabs
import ./starters { Starter }
import ./testing/page { open_with, saved_design }
import ./testing/samples { quartered }

with test_tabs

test "the keys undo and redo" {
  tab = open_with(quartered())
  tab.click("Quail egg")
  tab.press("ctrl+z")
  expect saved_design(tab).egg == :hen
  tab.press("ctrl+shift+z")
  expect saved_design(tab).egg == :quail
}

test "clicking about at random breaks nothing" {
  set_time_limit(3m)
  tab = open_with(Starter.harvest.design())
  tab.resize(900, 560)
  tab.set_frame_rate(2)
  tab.click(each("Bands", "Dyes"))
  tab.run_random_steps(40)
}

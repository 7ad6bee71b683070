// The page as a whole. Any other test goes beside the view or the state that it's about.
import test_tabs { css, open_tab }
import ./starters { Starter }
import ./testing/page { open_with, saved_design }
import ./testing/samples { quartered }

with test_tabs

test "the example in README.md gives the steps that it shows" {
  tab = open_tab("/")
  for name in ["Start from Winter", "Guide"] { tab.click(name) }
  expect tab.texts(css(".needs, .words :is(h3, p:not(.key), li)")) == [
    "Hen egg · Fine tool, 0.45 mm · 2 baths",
    "1 Pencil the guidelines",
    "Start with a clean white egg. Measure along the shell from its pointed end.",
    "Circle the egg at 10.6, 24.7, 28.2, 51.1, 54.6 and 68.7 mm",
    "Bands 1 and 7: 8 equal parts",
    "Bands 2 and 6: 10 equal parts",
    "Bands 3 and 5: 32 equal parts",
    "Band 4: 6 diamonds",
    "2 Wax what stays white",
    "All the dividing lines",
    "The outlines of the motifs",
    "Bands 2 and 6: the firs",
    "Bands 3 and 5: the dots",
    "Band 4: the stars' main points",
    "3 Dip in sky blue",
    "Leave it until the color is even, and pat it dry.",
    "4 Wax what stays sky blue",
    "Bands 1 and 7: the leaves",
    "Bands 3 and 5: the ground",
    "Band 4: the stars' accent points; the lattice",
    "5 Dip in blue",
    "Leave it until the color is even, and pat it dry.",
    "6 Wax what stays blue",
    "That's all of the shell that's still bare.",
    "Bands 1, 2, 4, 6 and 7: the ground",
    "7 Melt off the wax",
    "Warm the egg beside a flame, a little at a time, and wipe it clean.",
  ]
}

test "the keys undo and redo" {
  tab = open_with(quartered())
  tab.click("Quail egg")
  tab.press("ctrl+z")
  expect saved_design(tab).egg == :hen
  tab.press("ctrl+shift+z")
  expect saved_design(tab).egg == :quail
}

test "clicking about at random breaks nothing" {
  set_time_limit(3m)
  tab = open_with(Starter.harvest.design())
  tab.resize(900, 560)
  tab.set_frame_rate(2)
  tab.click(each("Bands", "Dyes"))
  tab.run_random_steps(40)
}

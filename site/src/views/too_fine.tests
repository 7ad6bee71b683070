import test_tabs { css }
import ../rules/design { Band, Design, Height, numbered }
import ../starters { Starter, divided, fill, ribbon }
import ../testing/page { dye_names, open_at, open_with, saved_design }
import ../testing/pictures { egg_shows }
import ../testing/samples { belted, plain_ribbon }

with test_tabs

// The belt is 7.93 mm tall, of which a heavy tool's lines leave 6.93.
fn petal_belt() -> Design {
  belted(ribbon(4, fill(:petal, :black, :scarlet, :yellow), repeats: 8))
}

test "a heavier tool simplifies a motif and says so, and a finer one brings it back" {
  tab = open_with(petal_belt())
  expect egg_shows(tab, 0.5, 0.6, :yellow) and tab.count(css(".too-fine")) == 0
  tab.click("Heavy tool")
  expect egg_shows(tab, 0.5, 0.6, :scarlet)
  expect tab.texts(css(".too-fine li"))
    == ["Band 2: Petal needs 8.0 mm and has 6.9, so it becomes Leaf."]
  expect saved_design(tab).bands[1].first.motif == :petal
  tab.click("Medium tool")
  expect egg_shows(tab, 0.5, 0.6, :yellow) and tab.count(css(".too-fine")) == 0
}

test "the list counts what's really drawn, and the editor explains just its own band" {
  tab = open_at("Bands", Design { ..petal_belt(), tool: :heavy })
  expect tab.texts(css(".band")) == ["Band 1 Plain", "Band 2 8 × Leaf Simpler", "Band 3 Plain"]
  expect tab.count(css(".too-fine")) == 0
  tab.click("Band 2")
  tab.type("Repeats", "48")
  expect tab.texts(css(".too-fine li"))
    == ["Band 2: Petal needs 8.0 mm and has 1.7, so it's left out."]
}

fn capped(cap_height: Height, middle: Band) -> Design {
  Design { bands: numbered([plain_ribbon(cap_height, :black), middle]) }
}

test "a petal that leaves a hairline of its diamond is warned of, and the dyes stay" {
  set_time_limit(2m)
  (petals, black) = (fill(:petal, :green, :scarlet, :yellow), fill(:plain, :black, :black, :black))
  design = capped(20, divided(16, :diamonds, petals, black, repeats: 8))
  tab = open_with(Design { ..design, tool: :medium })
  for name in ["Bands", "Guide", "Start"] {
    tab.click(name)
    expect tab.texts(css(".too-fine li"))
      == ["Band 2: the ground in the whole diamonds is narrower than your tool."]
  }

  tab.click("Dyes")
  expect dye_names(tab) == ["Yellow", "Green", "Scarlet", "Black"]
  tab.click("Start")
  tab.click("Fine tool")
  expect tab.count(css(".too-fine")) == 0
}

test "crowded panels are all dividing line, then hairlines, and then wide enough" {
  (scarlet, yellow) =
    (fill(:plain, :scarlet, :black, :black), fill(:plain, :yellow, :black, :black))
  design = capped(30, divided(12, :panels, scarlet, yellow, repeats: 48))
  tab = open_at("Bands", Design { ..design, egg: :quail, tool: :heavy })
  expect tab.texts(css(".too-fine li")) == [
    "Band 2: the dividing lines fill the first panels.",
    "Band 2: the dividing lines fill the second panels.",
  ]
  tab.type("Repeats", "32")
  expect tab.texts(css(".too-fine li")) == [
    "Band 2: the ground in the first panels is narrower than your tool.",
    "Band 2: the ground in the second panels is narrower than your tool.",
  ]
  tab.type("Repeats", "16")
  expect tab.count(css(".too-fine")) == 0
}

test "a heavy tool is too wide for six of Rose star's motifs, and for its two yellow ribbons" {
  tab = open_with(Design { ..Starter.rose.design(), tool: :heavy })
  notes = tab.texts(css(".too-fine li"))
  expect notes.count(note => note.contains(" needs ")) == 6
  expect notes.filter(note => not note.contains(" needs ")) == [
    "Band 4: the ground in the ribbon is narrower than your tool.",
    "Band 6: the ground in the ribbon is narrower than your tool.",
  ]
}

test "crowded teeth are judged by their width, however tall their ribbon" {
  design = capped(20, ribbon(16, fill(:teeth, :black, :scarlet, :yellow), repeats: 48))
  expect open_with(Design { ..design, tool: :medium }).texts(css(".too-fine li"))
    == ["Band 2: Wolf's teeth needs 4.2 mm and has 1.8, so it becomes Bar."]
}

import test_tabs { css }
import ../looking { egg_shows, open_with, saved_design }
import ../rules/design { Design }
import ../rules/samples { design_of }
import ../starters { fill, ribbon }

with test_tabs

// The belt is 7.93 mm tall, of which a heavy tool's lines leave 6.93.
fn belted() -> Design {
  cap = ribbon(18, fill(:plain, :black, :black, :black))
  design_of([cap, ribbon(4, fill(:petal, :black, :scarlet, :yellow), repeats: 8), cap])
}

test "a heavier tool simplifies a motif and says so, and a finer one brings it back" {
  tab = open_with(belted())
  expect egg_shows(tab, 0.5, 0.6, :yellow) and tab.count(css(".too-fine")) == 0
  tab.click("Heavy tool")
  expect egg_shows(tab, 0.5, 0.6, :scarlet)
  expect tab.texts(css(".too-fine li"))
    == ["Band 2: Petal needs 8.0 mm and has 6.9, so it becomes Leaf."]
  expect saved_design(tab).bands[1].first.motif == :petal
  tab.click("Medium tool")
  expect egg_shows(tab, 0.5, 0.6, :yellow) and tab.count(css(".too-fine")) == 0
}

test "the list counts what's really drawn, and the editor explains just its own band" {
  tab = open_with(Design { ..belted(), tool: :heavy })
  tab.click("Bands")
  expect tab.texts(css(".band")) == ["Band 1 Plain", "Band 2 8 × Leaf Simpler", "Band 3 Plain"]
  expect tab.count(css(".too-fine")) == 0
  tab.click("Band 2")
  tab.type("Repeats", "48")
  expect tab.texts(css(".too-fine li"))
    == ["Band 2: Petal needs 8.0 mm and has 1.7, so it's left out."]
}

import test_tabs { css }
import ../rules/design { Design, numbered }
import ../rules/dye { Dye }
import ../starters { Starter, fill, ribbon }
import ../testing/page { band_names, highlighted, open_at, saved_design }
import ../testing/pictures { color_in, egg_shows, looks_like }

with test_tabs

fn striped() -> Design {
  Design {
    bands: numbered([
      ribbon(10, fill(:plain, :green, :black, :black)),
      ribbon(10, fill(:dot, :blue, :blue, :black), repeats: 7),
      ribbon(10, fill(:plain, :yellow, :black, :black)),
    ]),
  }
}

test "each band is listed with its numbers, its picture and what it holds" {
  tab = open_at("Bands", striped())
  expect tab.texts(css(".band")) == ["Bands 1 and 5 Plain", "Bands 2 and 4 7 × Dot", "Band 3 Plain"]
  expect looks_like(color_in(tab, css("li:nth-child(2) .band canvas"), 0.5, 0.5), Dye.blue.rgb)
}

test "without mirroring, every band is listed by itself" {
  tab = open_at("Bands", striped())
  tab.click("Mirror top and bottom")
  expect band_names(tab) == ["Band 1", "Band 2", "Band 3", "Band 4", "Band 5"]
  tab.click("Band 5")
  tab.click("Remove")
  expect saved_design(tab).bands.map(band => band.first.ground) == [:green, :blue, :yellow, :blue]
  expect highlighted(tab) == "Band 4"
}

test "a new band goes below the chosen one, but never takes the middle" {
  tab = open_at("Bands", striped())
  tab.click("Add a band")
  expect highlighted(tab) == "Bands 3 and 5"
  tab.click("Bands 1 and 7")
  tab.click("Add a band")
  expect saved_design(tab).bands.map(band => band.first.motif)
    == [:plain, :teeth, :dot, :teeth, :plain]
}

test "an egg has from one band to thirteen" {
  tab = open_at("Bands", Starter.blank.design())
  expect tab.is_disabled("Remove")
  for _ in 0..6 { tab.click("Add a band") }
  expect tab.is_disabled("Add a band") and tab.is_visible("Bands 1 and 13")
  for _ in 0..6 { tab.click("Remove") }
  expect band_names(tab) == ["Band 1"]
}

test "undoing a new band leaves another one chosen" {
  tab = open_at("Bands", striped())
  tab.click("Add a band")
  tab.click("Undo")
  expect highlighted(tab) == "Band 3"
}

test "dragging a band to the end of the list puts it round the middle of the egg" {
  tab = open_at("Bands", striped())
  expect egg_shows(tab, 0.5, 0.55, :yellow)
  tab.drag("Bands 1 and 5", "Band 3")
  expect egg_shows(tab, 0.5, 0.55, :green)
}

test "the band that's highlighted from the start stays chosen when it's dragged" {
  tab = open_at("Bands", Starter.rose.design())
  tab.drag("Move Band 5", "Move Bands 4 and 6")
  expect tab.texts(css(".band[aria-pressed=true]")) == ["Bands 4 and 6 2 × Rose star, 2 × Sprig"]
  tab.click("Remove")
  expect saved_design(tab).bands.map(band => band.first.motif) == [:petal, :teeth, :wave, :plain]
}

test "turning Mirror off leaves the highlight where it is, even on a band that stands in" {
  set_time_limit(2m)
  tab = open_at("Bands", Starter.rose.design())
  tab.click("Mirror top and bottom")
  expect highlighted(tab) == "Band 5" and tab.texts(css(".line h2")) == ["Rose star"]
  for name in ["Undo", "Band 5", "Start", "Start from Winter", "Bands"] { tab.click(name) }
  expect highlighted(tab) == "Band 4"
  tab.click("Mirror top and bottom")
  expect highlighted(tab) == "Band 4"
}

// The list under Bands, in two sections: the bands, and the highlight.
import random
import test_tabs { BrowserTab, css, open_tab }
import ../rules/design { BandId, Design, numbered }
import ../rules/dye { Dye }
import ../starters { Starter, fill, ribbon }
import ../testing/page {
  band_names, dye_names, highlighted, open_at, open_with, order_in, saved_design, swap_dye,
}
import ../testing/pictures { color_in, egg_shows, looks_like }
import ../testing/samples { ribbons_of }

with test_tabs

fn striped() -> Design {
  Design {
    bands: numbered([
      ribbon(10, fill(:plain, :green, :black, :black)),
      ribbon(10, fill(:dot, :blue, :blue, :black), repeats: 7),
      ribbon(10, fill(:plain, :yellow, :black, :black)),
    ]),
  }
}

// The list, and adding, removing and moving bands.

test "each band is listed with its numbers, its picture and what it holds" {
  tab = open_at("Bands", striped())
  expect tab.texts(css(".band")) == ["Bands 1 and 5 Plain", "Bands 2 and 4 7 × Dot", "Band 3 Plain"]
  expect looks_like(color_in(tab, css("li:nth-child(2) .band canvas"), 0.5, 0.5), Dye.blue.rgb)
}

test "without mirroring, every band is listed by itself" {
  tab = open_at("Bands", striped())
  tab.click("Mirror top and bottom")
  expect band_names(tab) == ["Band 1", "Band 2", "Band 3", "Band 4", "Band 5"]
  tab.click("Band 5")
  tab.click("Remove")
  expect saved_design(tab).bands.map(band => band.first.ground) == [:green, :blue, :yellow, :blue]
  expect highlighted(tab) == "Band 4"
}

test "a new band goes below the chosen one, but never takes the middle" {
  tab = open_at("Bands", striped())
  tab.click("Add a band")
  expect highlighted(tab) == "Bands 3 and 5"
  tab.click("Bands 1 and 7")
  tab.click("Add a band")
  expect saved_design(tab).bands.map(band => band.first.motif)
    == [:plain, :teeth, :dot, :teeth, :plain]
}

test "an egg has from one band to thirteen" {
  tab = open_at("Bands", Starter.blank.design())
  expect tab.is_disabled("Remove")
  for _ in 0..6 { tab.click("Add a band") }
  expect tab.is_disabled("Add a band") and tab.is_visible("Bands 1 and 13")
  for _ in 0..6 { tab.click("Remove") }
  expect band_names(tab) == ["Band 1"]
}

test "dragging a band to the end of the list puts it round the middle of the egg" {
  tab = open_at("Bands", striped())
  expect egg_shows(tab, 0.5, 0.55, :yellow)
  tab.drag("Bands 1 and 5", "Band 3")
  expect egg_shows(tab, 0.5, 0.55, :green)
}

// Which band is highlighted, as the egg changes under it.

test "undoing a new band leaves another one chosen" {
  tab = open_at("Bands", striped())
  tab.click("Add a band")
  tab.click("Undo")
  expect highlighted(tab) == "Band 3"
}

test "the band that's highlighted from the start stays chosen when it's dragged" {
  tab = open_at("Bands", Starter.rose.design())
  tab.drag("Move Band 5", "Move Bands 4 and 6")
  expect tab.texts(css(".band[aria-pressed=true]")) == ["Bands 4 and 6 2 × Rose star, 2 × Sprig"]
  tab.click("Remove")
  expect saved_design(tab).bands.map(band => band.first.motif) == [:petal, :teeth, :wave, :plain]
}

test "turning Mirror off leaves the highlight where it is, even on a band that stands in" {
  set_time_limit(2m)
  tab = open_at("Bands", Starter.rose.design())
  tab.click("Mirror top and bottom")
  expect highlighted(tab) == "Band 5" and tab.texts(css(".line h2")) == ["Rose star"]
  for name in ["Undo", "Band 5", "Start", "Start from Winter", "Bands"] { tab.click(name) }
  expect highlighted(tab) == "Band 4"
  tab.click("Mirror top and bottom")
  expect highlighted(tab) == "Band 4"
}

test "a band that stands in keeps the highlight when the one that it stood in for comes back" {
  tab = open_with(Starter.triangles.design())
  for name in ["Bands", "Add a band", "Undo", "Redo"] { tab.click(name) }
  expect highlighted(tab) == "Band 4"
}

test "until she chooses a band, each new egg opens at its middle one" {
  set_time_limit(2m)
  tab = open_with(Starter.rose.design())
  for (button, middle) in [
    ("Start from Highland", "Band 6"),
    ("Start from Blank egg", "Band 1"),
    ("Undo", "Band 6"),
  ] {
    for name in ["Start", button, "Bands"] { tab.click(name) }
    expect highlighted(tab) == middle
  }
}

test "a band that she clicked has its match in a new egg, until a reload forgets it" {
  set_time_limit(2m)
  tab = open_at("Bands", Starter.rose.design())
  for name in ["Bands 2 and 8", "Start", "Start from Winter", "Bands"] { tab.click(name) }
  expect highlighted(tab) == "Bands 2 and 6"
  tab.reload()
  tab.click("Bands")
  expect highlighted(tab) == "Band 4"
  for name in ["Bands 1 and 7", "Remove"] { tab.click(name) }
  expect highlighted(tab) == "Bands 1 and 5" and tab.texts(css(".line h2")) == ["Fir"]
}

test "if Mirror takes her band away, the last one is highlighted, and stays so after Undo" {
  tab = open_at("Bands", ribbons_of([:yellow, :orange, :scarlet, :black]))
  for name in ["Band 4", "Mirror top and bottom"] { tab.click(name) }
  expect band_names(tab) == ["Bands 1 and 5", "Bands 2 and 4", "Band 3"]
  expect highlighted(tab) == "Band 3" and order_in(tab) == "yellow, orange, scarlet"
  tab.click("Undo")
  expect band_names(tab) == ["Band 1", "Band 2", "Band 3", "Band 4"]
  expect highlighted(tab) == "Band 3" and order_in(tab) == "yellow, orange, scarlet, black"
}

fn highlighted_id(tab: BrowserTab) -> BandId {
  place = band_names(tab).find(highlighted(tab)) else panic("it's in the list")
  saved_design(tab).bands[place].id
}

type Move = drag | mirror | edit_band | swap_colors | add | remove | undo | redo

fn make(tab: BrowserTab, move: Move, edit dice: random.Rng) {
  var names = band_names(tab)
  match move {
    :drag => if names.size > 1 {
      dice.shuffle(edit names)
      tab.drag("Move {names[0]}", "Move {names[1]}")
    }
    :mirror => tab.click("Mirror top and bottom")
    :edit_band => tab.click("Flip")
    :swap_colors => {
      tab.click("Dyes")
      first = dye_names(tab)[0]
      swap_dye(tab, first, if first == "Pink" { "Yellow" } else { "Pink" })
      tab.click("Bands")
    }
    :add => press_if_enabled(tab, "Add a band")
    :remove => press_if_enabled(tab, "Remove")
    :undo => press_if_enabled(tab, "Undo")
    :redo => press_if_enabled(tab, "Redo")
  }
}

fn press_if_enabled(tab: BrowserTab, button: Str) {
  if tab.is_enabled(button) { tab.click(button) }
}

// She never clicks a band here, and every change is to the one egg, so an id tells its bands apart.
test "whatever either tab changes, a highlight stays until its band goes or that tab adds one" {
  set_time_limit(4m)
  var dice = random.new(each(1, 2, 3))
  tabs = [open_with(Starter.triangles.design()), open_tab("/")]
  for tab in tabs {
    tab.set_frame_rate(2)
    tab.click("Bands")
  }

  for _ in 0..16 {
    (mover, move) = (dice.below(2), Move.all[dice.below(Move.all.size)])
    before = tabs.map(highlighted_id)
    make(tabs[mover], move, edit dice)
    for at, tab in tabs {
      is_listed = saved_design(tab).bands.any(band => band.id == before[at])
      if is_listed and (at, move) != (mover, :add) { expect highlighted_id(tab) == before[at] }
    }
  }
}

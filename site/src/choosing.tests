// Which band is highlighted, as the egg changes under it.
import random
import test_tabs { BrowserTab, open_tab }
import ./rules/design { BandId }
import ./starters { Starter }
import ./testing/page { band_names, dye_names, highlighted, open_with, saved_design, swap_dye }

with test_tabs

fn highlighted_id(tab: BrowserTab) -> BandId {
  place = band_names(tab).find(highlighted(tab)) else panic("it's in the list")
  saved_design(tab).bands[place].id
}

type Move = drag | mirror | edit_band | swap_colors | add | remove | undo | redo

fn make(tab: BrowserTab, move: Move, edit dice: random.Rng) {
  var names = band_names(tab)
  match move {
    :drag => if names.size > 1 {
      dice.shuffle(edit names)
      tab.drag("Move {names[0]}", "Move {names[1]}")
    }
    :mirror => tab.click("Mirror top and bottom")
    :edit_band => tab.click("Flip")
    :swap_colors => {
      tab.click("Dyes")
      first = dye_names(tab)[0]
      swap_dye(tab, first, if first == "Pink" { "Yellow" } else { "Pink" })
      tab.click("Bands")
    }
    :add => press_if_enabled(tab, "Add a band")
    :remove => press_if_enabled(tab, "Remove")
    :undo => press_if_enabled(tab, "Undo")
    :redo => press_if_enabled(tab, "Redo")
  }
}

fn press_if_enabled(tab: BrowserTab, button: Str) {
  if tab.is_enabled(button) { tab.click(button) }
}

// She never clicks a band here, and every change is to the one egg, so an id tells its bands apart.
test "whatever either tab changes, a highlight stays until its band goes or that tab adds one" {
  set_time_limit(4m)
  var dice = random.new(each(1, 2, 3))
  tabs = [open_with(Starter.triangles.design()), open_tab("/")]
  for tab in tabs {
    tab.set_frame_rate(2)
    tab.click("Bands")
  }

  for _ in 0..16 {
    (mover, move) = (dice.below(2), Move.all[dice.below(Move.all.size)])
    before = tabs.map(highlighted_id)
    make(tabs[mover], move, edit dice)
    for at, tab in tabs {
      is_listed = saved_design(tab).bands.any(band => band.id == before[at])
      if is_listed and (at, move) != (mover, :add) { expect highlighted_id(tab) == before[at] }
    }
  }
}

test "a band that stands in keeps the highlight when the one that it stood in for comes back" {
  tab = open_with(Starter.triangles.design())
  for name in ["Bands", "Add a band", "Undo", "Redo"] { tab.click(name) }
  expect highlighted(tab) == "Band 4"
}

test "until she chooses a band, each new egg opens at its middle one" {
  set_time_limit(2m)
  tab = open_with(Starter.rose.design())
  for (button, middle) in [
    ("Start from Highland", "Band 6"),
    ("Start from Blank egg", "Band 1"),
    ("Undo", "Band 6"),
  ] {
    for name in ["Start", button, "Bands"] { tab.click(name) }
    expect highlighted(tab) == middle
  }
}

import json
import random
import test_tabs { BrowserTab, css, open_blank_tab, open_tab, role }
import ../rules/design { Band }
import ../rules/dye { Dye }
import ../testing/page { dye_names, link_to, open_at, open_with, saved_design, swap_dye }
import ../testing/pictures { egg_shows }
import ../testing/samples { band_of, design_of, quartered }

with test_tabs

fn shows(tab: BrowserTab, starter: Starter) -> Bool {
  tab.attribute("Start from {starter.title}", "aria-pressed") == "true"
}

test "Undo and Redo outlast a reload, and take back another tab's change" {
  set_time_limit(2m)
  tab = open_at("Dyes", Starter.rose.design())
  swap_dye(tab, "Orange", "Green")
  tab.click("Start")
  tab.click("Start from Winter")
  tab.reload()
  tab.click("Undo")
  tab.click("Dyes")
  expect dye_names(tab) == ["Yellow", "Green", "Scarlet", "Black"]
  tab.reload()
  tab.click("Redo")
  expect shows(tab, :winter)

  second = open_tab("/")
  second.click("Start from Blank egg")
  expect shows(tab, :blank)
  tab.click("Undo")
  expect shows(tab, :winter) and shows(second, :winter)
}

test "another tab's change is shown, and can be undone from here" {
  first = open_with(quartered())
  first.click("Quail egg")
  open_tab("/").click("Start from Blank egg")
  expect egg_shows(first, 0.5, 0.5, :white)
  first.click("Undo")
  expect saved_design(first) == Design { ..quartered(), egg: :quail }
}

test "she's told if her saved egg can't be read, but not on a first visit" {
  set_time_limit(2m)
  tab = open_tab("/")
  expect not tab.has_text(css("body"), "couldn't be read") and tab.is_disabled("Undo")
  tab.store(:local, "egg", `{"bands":[]}`, is_heard: false)
  tab.reload()
  expect shows(tab, :rose) and tab.has_text(css("body"), "Your saved egg couldn't be read")
}

type Who = one | other
type Move = start(Starter) | surprise | mirror | link | undo | redo | reload | reopen

// The model is every egg that she can get back to, in order, and which of them she has.
fn check_visit(moves: [(Who, Move)]) {
  var tabs = [open_with(Starter.meadow.design()), open_tab("/")]
  var eggs: List<Design> = [Starter.meadow.design()], place = 0
  for (who, move) in moves {
    tab = tabs[Int(who)]
    match move {
      :start(starter) => tab.click("Start from {starter.title}")
      :surprise => tab.click("Surprise me")
      :mirror => {
        tab.click("Bands")
        tab.click("Mirror top and bottom")
        tab.click("Start")
      }
      :link => {
        tab.visit(link_to(Starter.clay.design()))
        if tab.count(role(:dialog)) == 1 { tab.click("Open it") }
      }
      :undo => if place > 0 {
        tab.click("Undo")
        place -= 1
      }
      :redo => if place < eggs.size - 1 {
        tab.click("Redo")
        place += 1
      }
      :reload => tab.reload()
      :reopen => {
        for open in tabs { open.close() }
        tabs = [open_tab("/"), open_tab("/")]
      }
    }

    egg = saved_design(tabs[0])
    if move is :start(_) | :surprise | :mirror | :link and egg != eggs[place] {
      eggs.truncate(place + 1)
      eggs.push(egg)
      place += 1
    }

    expect egg == eggs[place]
    for open in tabs {
      expect open.is_enabled("Undo") == (place > 0)
      expect open.is_enabled("Redo") == (place < eggs.size - 1)
      expect Starter.all.all(starter => shows(open, starter) == (egg == starter.design()))
    }
  }
}

// A visit takes seconds, so there are only a few. rules/history.tests draws many more.
test "whatever replaces her egg in either tab, Undo and Redo go through every egg" {
  set_time_limit(3m)
  var dice = random.new(each(1, 2, 3))
  check_visit(List.filled_by(16, _ => {
    starter = Starter.all[dice.below(Starter.all.size)]
    moves: List<Move> = [
      :start(starter),
      :surprise,
      :mirror,
      :link,
      :undo,
      :undo,
      :redo,
      :reload,
      :reopen,
    ]
    (Who.all[dice.below(2)], moves[dice.below(moves.size)])
  }))
}

test "each way of replacing her egg can be undone after the page is closed" {
  set_time_limit(3m)
  check_visit([
    (:one, :mirror), (:other, :surprise), (:one, :link), (:other, :start(:blank)), (:one, :reopen),
    (:one, :undo), (:other, :undo), (:other, :reload), (:other, :undo), (:one, :undo),
    (:one, :reopen), (:other, :redo), (:one, :start(:winter)), (:other, :undo),
  ])
}

test "fifty steps outlast a reload, to undo and to redo" {
  set_time_limit(3m)
  start = design_of([Band { ..band_of(10, :plain), repeats: 48 }])
  tab = open_with(start)
  tab.set_frame_rate(2)
  tab.click("Dyes")
  lines = List.filled_by(50, step => Dye.all[1 + step % 11])
  for dye in lines { tab.click("Lines: {dye.title}") }
  tab.reload()
  for dye in lines.reversed() {
    expect saved_design(tab).line == dye
    tab.press("ctrl+z")
  }

  tab.reload()
  expect saved_design(tab) == start and tab.is_disabled("Undo")
  for dye in lines {
    tab.press("ctrl+y")
    expect saved_design(tab).line == dye
  }
}

test "her egg opens even if its steps can't be read, and new ones are kept" {
  set_time_limit(2m)
  tab = open_with(Starter.meadow.design())
  tab.click("Start from Winter")
  tab.store(:local, "steps", each("", `{"earlier":[`, `{"present":{"bands":[]}}`), is_heard: false)
  tab.reload()
  expect shows(tab, :winter) and tab.is_disabled("Undo") and tab.count(css(".toast")) == 0
  tab.click("Start from Harvest")
  tab.reload()
  tab.click("Undo")
  expect shows(tab, :winter)
}

test "Undo brings back an egg that can't be read, if its steps can be" {
  set_time_limit(2m)
  tab = open_with(Starter.meadow.design())
  tab.click("Start from Winter")
  tab.store(:local, "egg", "\{", is_heard: false)
  tab.reload()
  expect shows(tab, :rose)
  tab.click("Undo")
  expect shows(tab, :winter)
}

test "she's told of an unreadable egg even if a link takes its place at once" {
  set_time_limit(2m)
  tab = open_blank_tab()
  tab.store(:local, "egg", `{"bands":[]}`)
  tab.visit(link_to(Starter.clay.design()))
  expect shows(tab, :clay) and tab.has_text(css("body"), "Your saved egg couldn't be read")
}

test "an egg that was saved without its step, and that this tab never heard of, isn't lost" {
  set_time_limit(2m)
  tab = open_with(Starter.meadow.design())
  tab.click("Start from Winter")
  tab.store(:local, "egg", json.encode(Starter.clay.design()), is_heard: false)
  tab.click("Start from Harvest")
  for starter in [Starter.clay, :winter, :meadow] {
    tab.click("Undo")
    expect shows(tab, starter)
  }
}

fn start_dragging(tab: BrowserTab) {
  tab.click("Bands")
  tab.point_at("Height", 140.0, 8.0)
  tab.pointer_down()
  for x in [100.0, 40.0] { tab.point_at("Height", x, 8.0) }
}

test "a drag is one step, even if the page is closed in the middle of it" {
  set_time_limit(2m)
  tab = open_with(Starter.meadow.design())
  start_dragging(tab)
  dragged = saved_design(tab)
  tab.close()
  next = open_tab("/")
  next.click("Undo")
  expect shows(next, :meadow) and next.is_disabled("Undo")
  next.click("Redo")
  expect saved_design(next) == dragged
}

test "a change in one tab, in the middle of a drag in another, loses neither" {
  set_time_limit(2m)
  (tab, other) = (open_with(Starter.meadow.design()), open_tab("/"))
  start_dragging(tab)
  dragged = saved_design(tab)
  other.click("Goose egg")
  for x in [200.0, 260.0] { tab.point_at("Height", x, 8.0) }
  tab.pointer_up()
  for earlier in [Design { ..dragged, egg: :goose }, dragged, Starter.meadow.design()] {
    other.click("Undo")
    expect saved_design(other) == earlier
  }

  expect tab.is_disabled("Undo")
}

test "she can go on designing when the browser has no room to save" {
  tab = open_with(quartered())
  tab.set_storage_full(true)
  tab.click("Start from Winter")
  tab.click("Start from Blank egg")
  expect egg_shows(tab, 0.5, 0.5, :white)
  tab.click("Undo")
  expect tab.attribute("Start from Winter", "aria-pressed") == "true"
}

test "with no room to save, each change can still be undone" {
  set_time_limit(2m)
  tab = open_with(Starter.meadow.design())
  tab.click("Start from Winter")
  tab.set_storage_full(true)
  for name in ["Harvest", "Old clay", "Triangles"] { tab.click("Start from {name}") }
  for starter in [Starter.clay, :harvest, :winter, :meadow] {
    tab.click("Undo")
    expect shows(tab, starter)
  }
}

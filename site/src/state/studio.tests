import test_tabs { BrowserTab, css, open_tab, role }
import ../link { fragment_for }
import ../looking { open_with, saved_design }

with test_tabs

fn shows(tab: BrowserTab, starter: Starter) -> Bool {
  tab.attribute("Start from {starter.title}", "aria-pressed") == "true"
}

test "Undo and Redo outlast a reload, and take back another tab's change" {
  set_time_limit(2m)
  tab = open_with(Starter.rose.design())
  tab.click("Dyes")
  tab.type("Swap Orange", "Green")
  tab.click("Start")
  tab.click("Start from Winter")
  tab.reload()
  tab.click("Undo")
  tab.click("Dyes")
  expect tab.texts(css(".bath strong")) == ["Yellow", "Green", "Scarlet", "Black"]
  tab.reload()
  tab.click("Redo")
  expect shows(tab, :winter)

  second = open_tab("/")
  second.click("Start from Blank egg")
  expect shows(tab, :blank)
  tab.click("Undo")
  expect shows(tab, :winter) and shows(second, :winter)
}

test "she's told if her saved egg can't be read, but not on a first visit" {
  tab = open_tab("/")
  expect not tab.has_text(css("body"), "couldn't be read") and tab.is_disabled("Undo")
  tab.store(:local, "egg", `{"bands":[]}`, is_heard: false)
  tab.reload()
  expect shows(tab, :rose) and tab.has_text(css("body"), "Your saved egg couldn't be read")
}

type Who = one | other
type Move = start(Starter) | surprise | mirror | link | undo | redo | reload | reopen
type Visit = List<(Who, Move)> where it.size <= 12

// The model is every egg that she can get back to, in order, and which of them she has.
fn check_visit(moves: [(Who, Move)]) {
  var tabs = [open_with(Starter.meadow.design()), open_tab("/")]
  var eggs: List<Design> = [Starter.meadow.design()], place = 0
  for (who, move) in moves {
    tab = tabs[Int(who)]
    match move {
      :start(starter) => tab.click("Start from {starter.title}")
      :surprise => tab.click("Surprise me")
      :mirror => {
        tab.click("Bands")
        tab.click("Mirror top and bottom")
        tab.click("Start")
      }
      :link => {
        tab.visit("/#{fragment_for(Starter.clay.design())}")
        if tab.count(role(:dialog)) == 1 { tab.click("Open it") }
      }
      :undo => if place > 0 {
        tab.click("Undo")
        place -= 1
      }
      :redo => if place < eggs.size - 1 {
        tab.click("Redo")
        place += 1
      }
      :reload => tab.reload()
      :reopen => {
        for open in tabs { open.close() }
        tabs = [open_tab("/"), open_tab("/")]
      }
    }

    egg = saved_design(tabs[0])
    if move is :start(_) | :surprise | :mirror | :link and egg != eggs[place] {
      eggs.truncate(place + 1)
      eggs.push(egg)
      place += 1
    }

    expect egg == eggs[place]
    for open in tabs {
      expect open.is_enabled("Undo") == (place > 0)
      expect open.is_enabled("Redo") == (place < eggs.size - 1)
      expect Starter.all.all(starter => shows(open, starter) == (egg == starter.design()))
    }
  }
}

test "whatever replaces her egg in either tab, Undo and Redo go through every egg" (moves: Visit) {
  set_time_limit(3m)
  check_visit(moves)
}

test "each way of replacing her egg can be undone after the page is closed" {
  set_time_limit(3m)
  check_visit([
    (:one, :mirror), (:other, :surprise), (:one, :link), (:other, :start(:blank)), (:one, :reopen),
    (:one, :undo), (:other, :undo), (:other, :reload), (:other, :undo), (:one, :undo),
    (:one, :reopen), (:other, :redo), (:one, :start(:winter)), (:other, :undo),
  ])
}

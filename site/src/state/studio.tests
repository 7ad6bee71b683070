import test_tabs { BrowserTab, css, open_tab }
import ../looking { open_with, saved_design }

with test_tabs

fn shows(tab: BrowserTab, starter: Starter) -> Bool {
  tab.attribute("Start from {starter.title}", "aria-pressed") == "true"
}

test "Undo and Redo outlast a reload, and take back another tab's change" {
  set_time_limit(2m)
  tab = open_with(Starter.rose.design())
  tab.click("Dyes")
  tab.type("Swap Orange", "Green")
  tab.click("Start")
  tab.click("Start from Winter")
  tab.reload()
  tab.click("Undo")
  tab.click("Dyes")
  expect tab.texts(css(".bath strong")) == ["Yellow", "Green", "Scarlet", "Black"]
  tab.reload()
  tab.click("Redo")
  expect shows(tab, :winter)

  second = open_tab("/")
  second.click("Start from Blank egg")
  expect shows(tab, :blank)
  tab.click("Undo")
  expect shows(tab, :winter) and shows(second, :winter)
}

test "she's told if her saved egg can't be read, but not on a first visit" {
  tab = open_tab("/")
  expect not tab.has_text(css("body"), "couldn't be read") and tab.is_disabled("Undo")
  tab.store(:local, "egg", `{"bands":[]}`, is_heard: false)
  tab.reload()
  expect shows(tab, :rose) and tab.has_text(css("body"), "Your saved egg couldn't be read")
}

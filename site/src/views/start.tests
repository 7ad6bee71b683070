import test_tabs { css, open_tab }
import ../testing/page { open_with, saved_design }
import ../testing/pictures { egg_shows }
import ../testing/samples { dabbed_rose, green_rose, quartered }

with test_tabs

test "choosing a starter replaces the egg, and Undo brings hers back" {
  tab = open_with(quartered())
  expect tab.is_disabled("Undo")
  tab.click("Start from Blank egg")
  tab.click("Start from Blank egg")
  expect egg_shows(tab, 0.5, 0.5, :white)
  tab.click("Undo")
  expect egg_shows(tab, 0.5, 0.5, :yellow) and tab.is_disabled("Undo")
  tab.click("Redo")
  expect saved_design(tab) == Starter.blank.design()
}

test "each egg and each tool is offered at its size" {
  expect open_with(quartered()).texts(css(".choices .tile")) == [
    "Quail 33 mm", "Bantam 47 mm", "Hen 57 mm", "Goose 86 mm",
    "Extra fine 0.3 mm", "Fine 0.45 mm", "Medium 0.7 mm", "Heavy 1 mm",
  ]
}

test "the egg and the tool are kept after a reload" {
  tab = open_tab("/")
  tab.click("Goose egg")
  tab.click("Heavy tool")
  tab.reload()
  expect tab.texts(css("[aria-pressed=true].tile")) == ["Rose star", "Goose 86 mm", "Heavy 1 mm"]
}

test "a starter or a surprise changes the pattern, but not her egg or her tool" {
  tab = open_with(Design { ..quartered(), egg: :goose, tool: :heavy })
  tab.click("Start from Winter")
  expect saved_design(tab) == Design { ..Starter.winter.design(), egg: :goose, tool: :heavy }
  tab.click("Surprise me")
  first = saved_design(tab)
  tab.click("Surprise me")
  expect saved_design(tab) != first and first.egg == :goose and first.tool == :heavy
}

test "a starter or a surprise has none of her dabs" {
  tab = open_with(dabbed_rose())
  tab.click(each("Start from Meadow", "Surprise me"))
  expect saved_design(tab).dabs == []
}

test "a surprise or a blank egg leaves her choice of rinsing as it is" {
  set_time_limit(2m)
  wants_rinses = each(false, true)
  tab = open_with(Design { ..green_rose(), wants_rinses })
  tab.click(each("Surprise me", "Start from Blank egg"))
  tab.click("Dyes")
  expect tab.is_checked("Rinse in orange") == wants_rinses
}

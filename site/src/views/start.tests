import test_tabs
import ../testing/page { open_with, saved_design }
import ../testing/samples { dabbed_rose, green_rose }

with test_tabs

test "a starter or a surprise has none of her dabs" {
  tab = open_with(dabbed_rose())
  tab.click(each("Start from Meadow", "Surprise me"))
  expect saved_design(tab).dabs == []
}

test "a surprise or a blank egg leaves her choice of rinsing as it is" {
  set_time_limit(2m)
  wants_rinses = each(false, true)
  tab = open_with(Design { ..green_rose(), wants_rinses })
  tab.click(each("Surprise me", "Start from Blank egg"))
  tab.click("Dyes")
  expect tab.is_checked("Rinse in orange") == wants_rinses
}

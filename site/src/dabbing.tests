// Switching dyes between Dip and Dab, on the eggs that the owner tried.
import test_tabs { BrowserTab, css }
import ./rules/design { Design }
import ./starters { Starter }
import ./testing/page {
  dye_rows, open_at, open_with, order_in, saved_design, send_to_friend, swap_dye,
}
import ./testing/samples { dabbed_rose }

with test_tabs

fn switches(tab: BrowserTab) -> Text { tab.texts(css(".bath [aria-pressed=true]")).join(" ") }

fn reasons(tab: BrowserTab) -> List<Text> { tab.texts(css(".dipped-instead li")) }

test "dyes start as dips, and one that's over a fifth of the egg can't be dabbed" {
  tab = open_at("Dyes", Starter.rose.design())
  expect switches(tab) == "Dip Dip Dip Dip" and reasons(tab) == []
  expect tab.texts(css(".bath .name"))[3] == "Black 51% of the egg"
  expect tab.is_disabled("Dab Black") and tab.is_enabled("Dab Scarlet")
}

test "a dab of orange strips nothing, so Highland then needs a wash" {
  tab = open_at("Dyes", Starter.highland.design())
  tab.click("Dab Orange")
  expect order_in(tab) == "yellow, orange (dab), green, wash, scarlet, walnut"
  expect switches(tab) == "Dip Dab Dip Dip Dip"
  tab.click("Dip Orange")
  expect saved_design(tab) == Starter.highland.design()
}

test "by keyboard, the focus stays on the switch while its row moves up or down" {
  tab = open_at("Dyes", Starter.highland.design())
  tab.focus("Dip Orange")
  tab.press("tab")
  tab.press(each("enter", "space"))
  expect switches(tab) == "Dip Dab Dip Dip Dip" and tab.is_focused("Dab Orange")
  tab.press("shift+tab")
  tab.press("enter")
  expect saved_design(tab) == Starter.highland.design() and tab.is_focused("Dip Orange")
}

test "a swapped dye is still dabbed, and has a place in the order" {
  tab = open_at("Dyes", dabbed_rose())
  swap_dye(tab, "Green", "Blue")
  expect order_in(tab) == "blue (dab), yellow, scarlet, black"
  tab.drag("Move Blue", "Move Yellow")
  expect order_in(tab) == "yellow, wash, blue (dab), scarlet, black"
  expect dye_rows(tab)[1..3] == ["Blue", "Wash first"]
  tab.click("Let the page choose the order")
  expect order_in(tab) == "blue (dab), yellow, scarlet, black"
}

test "the lines' color is dipped, and its dab comes back with white lines" {
  tab = open_at("Dyes", dabbed_rose())
  tab.click("Lines: Green")
  expect order_in(tab) == "yellow, green, wash, scarlet, black"
  expect reasons(tab) == ["Green is dipped, since it's the lines' color."]
  expect switches(tab) == "Dip Dip Dip Dip" and tab.is_disabled("Dab Green")
  tab.click("Lines: White")
  expect order_in(tab) == "yellow, green (dab), scarlet, black" and reasons(tab) == []
}

test "she can take back a choice that's only being remembered" {
  tab = open_at("Dyes", Design { ..dabbed_rose(), line: :green })
  tab.click("Dip Green")
  expect reasons(tab) == []
  tab.click("Lines: White")
  expect order_in(tab) == "yellow, green, wash, scarlet, black"
}

test "a dab that grows past a fifth of the egg is dipped, and every tab says why" {
  set_time_limit(2m)
  tab = open_with(Design { ..Starter.meadow.design(), dabs: [:yellow, :green] })
  tab.click("Goose egg")
  expect order_in(tab) == "yellow (dab), pink, violet, wash, green"
  for name in ["Bands", "Dyes", "Guide", "Start"] {
    tab.click(name)
    expect reasons(tab)
      == ["Green is dipped, since it's 21% of the egg, and a dab can be 20% at most."]
  }

  tab.click("Hen egg")
  expect order_in(tab) == "yellow (dab), green (dab), pink, violet" and reasons(tab) == []
}

fn offers(tab: BrowserTab) -> List<Text> { tab.texts(css(".offer span")) }

test "of two dabs that would each save the wash, the smaller is offered" {
  tab = open_at("Dyes", Starter.rose.design())
  swap_dye(tab, "Orange", "Green")
  expect order_in(tab) == "yellow, green, wash, scarlet, black"
  expect offers(tab) == ["Dabbing Green (7%) would save 1 wash."]
  tab.click("Guide")
  expect tab.has_text(css(".step:nth-child(7) p"), "Scarlet over green would turn muddy.")
  tab.click("Dyes")
  tab.click("Dab on Green")
  expect order_in(tab) == "yellow, green (dab), scarlet, black" and offers(tab) == []
  expect saved_design(tab) == dabbed_rose() and tab.is_focused(css("#baths"))
}

test "an offer of two dabs is one step, which a reload and a link both keep" {
  set_time_limit(2m)
  (washed, dabbed) =
    ("yellow, green, wash, pink, violet", "yellow (dab), green (dab), pink, violet")
  tab = open_at("Dyes", Starter.meadow.design())
  expect order_in(tab) == washed
  tab.click("Dab on Yellow and Green")
  expect order_in(tab) == dabbed
  tab.reload()
  expect order_in(tab) == dabbed
  expect order_in(send_to_friend(tab)) == dabbed
  tab.click("Undo")
  expect order_in(tab) == washed and tab.is_disabled("Undo")
}

test "an offer keeps her order, her other dabs and the choices that are only remembered" {
  tab = open_at("Dyes", Design {
    ..Starter.highland.design(),
    dye_order: [:yellow, :orange, :green, :scarlet, :walnut],
    dabs: [:orange, :blue],
  })

  expect order_in(tab) == "yellow, orange (dab), green, wash, scarlet, walnut"
  tab.click("Dab on Green")
  expect order_in(tab) == "yellow, orange (dab), green (dab), scarlet, walnut"
  expect saved_design(tab).dabs == [:orange, :green, :blue]
}

test "a dye that can't be dabbed isn't offered" {
  tab = open_at("Dyes", Design { ..dabbed_rose(), line: :green })
  expect offers(tab) == ["Dabbing Scarlet (12%) would save 1 wash."]
}

test "a starter or a surprise has none of her dabs" {
  tab = open_with(dabbed_rose())
  tab.click(each("Start from Meadow", "Surprise me"))
  expect saved_design(tab).dabs == []
}

// The order that the page chooses, on the eggs that the owner tried.
import test_tabs { css, open_tab }
import ./rules/design { Design }
import ./rules/dye { Dye }
import ./starters { Starter }
import ./testing/page { open_at, open_with, order_in, saved_design }
import ./testing/samples { longest, rainbow }

with test_tabs

const hand_back = "Let the page choose the order"

test "each starter goes in the order with the fewest washes" {
  set_time_limit(2m)
  tab = open_with(Starter.blank.design())
  for (name, order) in [
    ("Highland", "yellow, green, orange, scarlet, walnut"),
    ("Harvest", "yellow, green, orange, wine"),
    ("Rose star", "yellow, orange, scarlet, black"),
    ("Triangles", "yellow, scarlet, black"),
    ("Winter", "sky blue, blue"),
    ("Old clay", "orange, wine, black"),
  ] {
    tab.click("Start from {name}")
    tab.click("Dyes")
    expect order_in(tab) == order and tab.count(css(".note")) == 0
    tab.click("Start")
  }
}

test "Highland's bath of orange says that it strips the green" {
  tab = open_at("Guide", Starter.highland.design())
  expect tab.texts(css(".step h3"))[6] == "7 Dip in orange"
  expect tab.has_text(css(".step:nth-child(7) p"), "This bath strips the green.")
}

// The page made this link while it still took any darker dye to cover a lighter one.
const old_link: [u8] = embed "golden/old_highland.txt"

test "an old link opens the same egg in her order, with the washes that it now needs" {
  tab = open_tab("/#{old_link.utf8_lossy()}")
  dye_order: List<Dye> = [:yellow, :orange, :green, :scarlet, :walnut]
  expect saved_design(tab) == Design { ..Starter.highland.design(), dye_order }
  expect order_in(tab) == "yellow, orange, wash, green, wash, scarlet, walnut"
}

test "a dye that's new to her order goes where it needs no wash" {
  tab = open_at("Bands", Design {
    ..Starter.rose.design(),
    dye_order: [:yellow, :orange, :scarlet, :black],
  })

  tab.click(css(".band", showing: "Bands 4 and 6"))
  tab.click("Ground: Green")
  expect order_in(tab) == "yellow, green, orange, scarlet, black"
}

test "all eleven dyes need two washes, and ten if she goes from dark to light" {
  set_time_limit(2m)
  tab = open_at("Dyes", longest())
  expect tab.count(css(".frames button")) == 35 and tab.count(css(".bath .badge")) == 10
  expect tab.texts(css(".washes span"))
    == ["This egg needs 10 washes in your order, and 2 washes in the page's."]
  tab.click(hand_back)
  expect order_in(tab)
    == "yellow, green, orange, wash, sky blue, blue, violet, wash, pink, scarlet, wine, walnut, black"
  expect saved_design(tab) == rainbow() and not tab.is_visible(hand_back)
}

test "an order of hers that costs no extra wash has no button to hand it back" {
  tab = open_at("Dyes", Design {
    ..Starter.meadow.design(),
    dye_order: [:pink, :violet, :yellow, :green],
  })

  expect order_in(tab) == "pink, violet, wash, yellow, green" and not tab.is_visible(hand_back)
  expect tab.has_text(
    css(".washes"),
    "This order needs 1 wash, and reordering alone wouldn't save a step.",
  )
}

test "Meadow's note speaks only of reordering, since the offer under it saves the wash" {
  tab = open_at("Dyes", Starter.meadow.design())
  expect tab.texts(css(".note span")) == [
    "This order needs 1 wash, and reordering alone wouldn't save a step.",
    "Dabbing Yellow (7%) and Green (19%) would save 1 wash.",
  ]
}

// The Dyes tab, in six sections: the list, the order, swaps, dabs, offers and rinses.
import test_tabs { BrowserTab, css, role, wait }
import ../starters { Starter, fill, ribbon }
import ../testing/page {
  dye_names, dye_rows, open_at, open_with, order_in, saved_design, send_to_friend, swap_dye,
}
import ../testing/pictures { egg_shows }
import ../testing/samples {
  dabbed_rose, design_of, green_rose, longest, plain_ribbon, rainbow, ribbons_of, two_toned,
}

with test_tabs

const hand_back = "Let the page choose the order"

fn dips_and_dabs(tab: BrowserTab) -> Text {
  tab.texts(css(".dye-row [aria-pressed=true]")).join(" ")
}

fn reasons_for_dipping(tab: BrowserTab) -> List<Text> { tab.texts(css(".dipped-instead li")) }

fn offers(tab: BrowserTab) -> List<Text> { tab.texts(css(".offer span")) }

fn notes(tab: BrowserTab) -> List<Text> { tab.texts(css(".note span")) }

// Opens the guide, whose heading counts the baths, dabs and rinses.
fn guide_counts(tab: BrowserTab) -> Text {
  tab.click("Guide")
  tab.texts(css(".needs"))[0].replace("Hen egg · Fine tool, 0.45 mm · ", "")
}

// The list of dyes.

test "only the colors that show are listed, each with its share of the egg" {
  expect open_at("Dyes", two_toned(:yellow, :walnut)).texts(css(".dye-row .name"))
    == ["Yellow 49% of the egg", "Walnut 49% of the egg"]
}

test "colored lines need a dye too" {
  tab = open_at("Dyes", two_toned(:yellow, :walnut))
  tab.click("Lines: Green")
  expect tab.texts(css(".dye-row .name"))[1] == "Green 2% of the egg"
}

test "a white egg has no dyes" {
  tab = open_at("Dyes", Starter.blank.design())
  expect tab.count(css(".dye-row")) == 0 and tab.has_text(css(".sheet"), "needs no dye")
}

// The order, and the note on what it costs.

test "a dye after one that it can't cover needs a wash, and the egg comes out the same" {
  tab = open_at("Dyes", two_toned(:yellow, :walnut))
  tab.drag("Move Yellow", "Move Walnut")
  expect dye_rows(tab) == ["Walnut", "Yellow", "Wash first"]
  expect tab.has_text(css(".note"), "needs 1 wash in your order, and no wash in the page's.")
    and egg_shows(tab, 0.5, 0.5, :yellow)
  tab.click(hand_back)
  expect dye_rows(tab) == ["Yellow", "Walnut"]
  expect tab.count(css(".note")) == 0 and tab.is_focused(css("#dye-order"))
}

test "each starter goes in the order with the fewest washes" {
  set_time_limit(2m)
  tab = open_with(Starter.blank.design())
  for (name, order) in [
    ("Highland", "yellow, green, orange, scarlet, walnut"),
    ("Harvest", "yellow, green, orange, wine"),
    ("Rose star", "yellow, orange, scarlet, black"),
    ("Triangles", "yellow, scarlet, black"),
    ("Winter", "sky blue, blue"),
    ("Old clay", "orange, wine, black"),
  ] {
    tab.click("Start from {name}")
    tab.click("Dyes")
    expect order_in(tab) == order and tab.count(css(".note")) == 0
    tab.click("Start")
  }
}

test "a dye that's new to her order goes where it needs no wash" {
  tab = open_at("Bands", Design {
    ..Starter.rose.design(),
    dye_order: [:yellow, :orange, :scarlet, :black],
  })

  tab.click(css(".band", showing: "Bands 4 and 6"))
  tab.click("Ground: Green")
  expect order_in(tab) == "yellow, green, orange, scarlet, black"
}

test "a dye that isn't showing keeps its place in her order, until she drags another" {
  set_time_limit(2m)
  tab = open_at("Bands", Design {
    ..ribbons_of([:yellow, :orange, :scarlet]),
    dye_order: [:black, :yellow, :orange, :scarlet],
  })

  for name in ["Band 3", "Ground: Black"] { tab.click(name) }
  expect order_in(tab) == "black, wash, yellow, orange"
  for name in ["Undo", "Dyes"] { tab.click(name) }
  tab.drag("Move Orange", "Move Yellow")
  expect order_in(tab) == "orange, wash, yellow, scarlet"
  for name in ["Bands", "Ground: Black"] { tab.click(name) }
  expect order_in(tab) == "orange, wash, yellow, black"
}

test "all eleven dyes need two washes, and ten if she goes from black back to yellow" {
  set_time_limit(2m)
  tab = open_at("Dyes", longest())
  expect tab.count(css(".frames button")) == 35 and tab.count(css(".dye-row .badge")) == 10
  expect tab.texts(css(".order-note span"))
    == ["This egg needs 10 washes in your order, and 2 washes in the page's."]
  tab.click(hand_back)
  expect order_in(tab)
    == "yellow, green, orange, wash, sky blue, blue, violet, wash, pink, scarlet, wine, walnut, black"
  expect saved_design(tab) == rainbow() and not tab.is_visible(hand_back)
}

test "an order of hers that costs no extra wash has no button to hand it back" {
  tab = open_at("Dyes", Design {
    ..Starter.meadow.design(),
    dye_order: [:pink, :violet, :yellow, :green],
  })

  expect order_in(tab) == "pink, violet, wash, yellow, green" and not tab.is_visible(hand_back)
  expect tab.has_text(
    css(".order-note"),
    "This order needs 1 wash, and reordering alone wouldn't save a step.",
  )
}

test "Meadow's note speaks only of reordering, since the offer under it saves the wash" {
  tab = open_at("Dyes", Starter.meadow.design())
  expect tab.texts(css(".note span")) == [
    "This order needs 1 wash, and reordering alone wouldn't save a step.",
    "Dabbing Yellow (7%) and Green (19%) would save 1 wash.",
  ]
}

// Swapping one dye for another.

test "swapping a dye recolors the egg, and the new dye finds its own place" {
  tab = open_at("Dyes", two_toned(:yellow, :walnut))
  swap_dye(tab, "Yellow", "Black")
  expect dye_names(tab) == ["Walnut", "Black"] and egg_shows(tab, 0.5, 0.5, :black)
}

test "two dyes that the egg has trade places, and can trade back" {
  tab = open_at("Dyes", two_toned(:yellow, :walnut))
  swap_dye(tab, "Yellow", "Walnut")
  expect egg_shows(tab, 0.5, 0.5, :walnut) and tab.texts("Swap Yellow") == ["Swap"]
  swap_dye(tab, "Yellow", "Walnut")
  expect egg_shows(tab, 0.5, 0.5, :yellow)
}

test "once she has ordered the dyes, a new one takes the old one's place" {
  tab = open_at("Dyes", Starter.rose.design())
  tab.drag("Move Black", "Move Yellow")
  swap_dye(tab, "Black", "Walnut")
  expect dye_rows(tab) == ["Walnut", "Yellow", "Wash first", "Orange", "Scarlet"]
  swap_dye(tab, "Yellow", "Blue")
  expect dye_rows(tab) == ["Walnut", "Blue", "Wash first", "Orange", "Wash first", "Scarlet"]
}

test "with no order of hers, the page still chooses the order after a swap" {
  tab = open_at("Dyes", Starter.rose.design())
  swap_dye(tab, "Yellow", "Blue")
  expect dye_rows(tab) == ["Orange", "Scarlet", "Blue", "Wash first", "Black"]
}

test "by keyboard, the egg doesn't change until she picks a dye, and the focus follows it" {
  tab = open_at("Dyes", Starter.rose.design())
  tab.focus("Swap Black")
  for _ in ["Walnut", "Wine", "Violet", "Blue"] {
    tab.press("up")
    expect saved_design(tab) == Starter.rose.design()
  }

  tab.press("enter")
  expect dye_rows(tab) == ["Yellow", "Orange", "Scarlet", "Blue", "Wash first"]
  expect tab.is_focused("Swap Blue")
  tab.click("Undo")
  expect saved_design(tab) == Starter.rose.design() and tab.is_disabled("Undo")
}

test "no key that only moves among the choices swaps a dye, or loses her place" {
  set_time_limit(2m)
  tab = open_at("Dyes", Starter.rose.design())
  tab.set_frame_rate(2)
  for key in ["up", "down", "left", "right", "home", "end", "pageup", "pagedown", "w", "s"] {
    for swap in ["Swap Yellow", "Swap Black"] {
      tab.press_in(swap, key)
      tab.press("down")
      tab.press(key)
      tab.press("escape")
      expect saved_design(tab) == Starter.rose.design() and tab.is_focused(swap)
    }
  }
}

test "whichever dye she picks, it's one step, and the focus goes to its row if it has one" {
  set_time_limit(2m)
  tab = open_at("Dyes", Starter.rose.design())
  tab.set_frame_rate(2)
  for other in Dye.all.filter(it => it != :orange) {
    swap_dye(tab, "Orange", other.title)

    // The white lines turn orange, so that row stays.
    expect tab.is_focused("Swap {if other == :white { "Orange" } else { other.title }}")
    tab.press("ctrl+z")
    expect saved_design(tab) == Starter.rose.design() and tab.is_disabled("Undo")
  }
}

test "if a swap for white takes the row away, the focus goes to the heading" {
  tab = open_at("Dyes", two_toned(:yellow, :walnut))
  tab.click("Lines: Green")
  swap_dye(tab, "Yellow", "White")
  expect dye_rows(tab) == ["Green", "Walnut"] and tab.is_focused(css("#dye-order"))
}

// The menu lies inside a row that can be dragged.
test "a press that slips or lingers on a choice picks it, and moves no row" {
  tab = open_at("Dyes", Starter.rose.design())
  tab.click("Swap Yellow")
  choice = role(:menuitem, "Green")
  if each(false, true) {
    tab.finger_down(choice, 20.0, 10.0)
    wait(450ms)
    tab.finger_up()
  } else {
    tab.point_at(choice, 20.0, 10.0)
    tab.pointer_down()
    tab.point_at(choice, 60.0, 14.0)
    tab.pointer_up()
  }

  expect dye_rows(tab) == ["Green", "Orange", "Scarlet", "Black"]
  expect saved_design(tab).dye_order == []
}

test "a press outside the menu closes it, and swaps nothing" {
  tab = open_at("Dyes", Starter.rose.design())
  tab.click("Swap Black")
  expect tab.count(role(:menu)) == 1
  tab.point_at(css(".floating-backdrop"), 20.0, 200.0)
  tab.pointer_down()
  tab.pointer_up()
  expect tab.count(role(:menu)) == 0 and tab.is_disabled("Undo")
}

// Dip or Dab.

test "dyes start as dips, and one that's over a fifth of the egg can't be dabbed" {
  tab = open_at("Dyes", Starter.rose.design())
  expect dips_and_dabs(tab) == "Dip Dip Dip Dip" and reasons_for_dipping(tab) == []
  expect tab.texts(css(".dye-row .name"))[3] == "Black 51% of the egg"
  expect tab.is_disabled("Dab Black") and tab.is_enabled("Dab Scarlet")
}

test "a dab of orange strips nothing, so Highland then needs a wash" {
  tab = open_at("Dyes", Starter.highland.design())
  tab.click("Dab Orange")
  expect order_in(tab) == "yellow, orange (dab), green, wash, scarlet, walnut"
  expect dips_and_dabs(tab) == "Dip Dab Dip Dip Dip"
  tab.click("Dip Orange")
  expect saved_design(tab) == Starter.highland.design()
}

test "by keyboard, the focus stays on the switch while its row moves up or down" {
  tab = open_at("Dyes", Starter.highland.design())
  tab.focus("Dip Orange")
  tab.press("tab")
  tab.press(each("enter", "space"))
  expect dips_and_dabs(tab) == "Dip Dab Dip Dip Dip" and tab.is_focused("Dab Orange")
  tab.press("shift+tab")
  tab.press("enter")
  expect saved_design(tab) == Starter.highland.design() and tab.is_focused("Dip Orange")
}

test "a swapped dye is still dabbed, and has a place in the order" {
  tab = open_at("Dyes", dabbed_rose())
  swap_dye(tab, "Green", "Blue")
  expect order_in(tab) == "blue (dab), yellow, scarlet, black"
  tab.drag("Move Blue", "Move Yellow")
  expect order_in(tab) == "yellow, wash, blue (dab), scarlet, black"
  expect dye_rows(tab)[1..3] == ["Blue", "Wash first"]
  tab.click(hand_back)
  expect order_in(tab) == "blue (dab), yellow, scarlet, black"
}

test "the lines' color is dipped, and its dab comes back with white lines" {
  tab = open_at("Dyes", dabbed_rose())
  tab.click("Lines: Green")
  expect order_in(tab) == "yellow, green, wash, scarlet, black"
  expect reasons_for_dipping(tab) == ["Green is dipped, since it's the lines' color."]
  expect dips_and_dabs(tab) == "Dip Dip Dip Dip" and tab.is_disabled("Dab Green")
  tab.click("Lines: White")
  expect order_in(tab) == "yellow, green (dab), scarlet, black" and reasons_for_dipping(tab) == []
}

test "the lines' color can't be dabbed even on an egg of one band, where no line shows" {
  set_time_limit(2m)
  dots = ribbon(12, fill(:dot, :black, :yellow, :yellow), repeats: 12)
  tab = open_at("Dyes", Design { ..design_of([dots]), line: :yellow })
  expect tab.texts(css(".dye-row .name"))[0] == "Yellow 3% of the egg"
    and tab.is_disabled("Dab Yellow")
  for name in ["Lines: White", "Dab Yellow"] { tab.click(name) }
  expect guide_counts(tab) == "1 bath and 1 dab"
  expect tab.texts(css(".step h3")) == [
    "1 Pencil the guidelines",
    "2 Dab on yellow",
    "3 Wax what stays yellow",
    "4 Dip in black",
    "5 Wax what stays black",
    "6 Melt off the wax",
  ]
  tab.click("Bands")
  expect tab.is_disabled("Height") and tab.is_disabled("Remove")
}

test "she can take back a choice that's only being remembered" {
  tab = open_at("Dyes", Design { ..dabbed_rose(), line: :green })
  tab.click("Dip Green")
  expect reasons_for_dipping(tab) == []
  tab.click("Lines: White")
  expect order_in(tab) == "yellow, green, wash, scarlet, black"
}

test "a dab that grows past a fifth of the egg is dipped, and every tab says why" {
  set_time_limit(2m)
  tab = open_with(Design { ..Starter.meadow.design(), dabs: [:yellow, :green] })
  tab.click("Goose egg")
  expect order_in(tab) == "yellow (dab), pink, violet, wash, green"
  for name in ["Bands", "Dyes", "Guide", "Start"] {
    tab.click(name)
    expect reasons_for_dipping(tab)
      == ["Green is dipped, since it's 21% of the egg, and a dab can be 20% at most."]
  }

  tab.click("Hen egg")
  expect order_in(tab) == "yellow (dab), green (dab), pink, violet"
    and reasons_for_dipping(tab) == []
}

// Offers of more dabs.

test "of two dabs that would each save the wash, the smaller is offered" {
  tab = open_at("Dyes", Starter.rose.design())
  swap_dye(tab, "Orange", "Green")
  expect order_in(tab) == "yellow, green, wash, scarlet, black"
  expect offers(tab) == ["Dabbing Green (7%) would save 1 wash."]
  tab.click("Guide")
  expect tab.has_text(css(".step:nth-child(7) p"), "Scarlet over green would turn muddy.")
  tab.click("Dyes")
  tab.click("Dab on Green")
  expect order_in(tab) == "yellow, green (dab), scarlet, black" and offers(tab) == []
  expect saved_design(tab) == dabbed_rose() and tab.is_focused(css("#dye-order"))
}

test "an offer of two dabs is one step, which a reload and a link both keep" {
  set_time_limit(2m)
  (dipped, dabbed) =
    ("yellow, green, wash, pink, violet", "yellow (dab), green (dab), pink, violet")
  tab = open_at("Dyes", Starter.meadow.design())
  expect order_in(tab) == dipped
  tab.click("Dab on Yellow and Green")
  expect order_in(tab) == dabbed
  tab.reload()
  expect order_in(tab) == dabbed
  expect order_in(send_to_friend(tab)) == dabbed
  tab.click("Undo")
  expect order_in(tab) == dipped and tab.is_disabled("Undo")
}

test "an offer keeps her order, her other dabs and the choices that are only remembered" {
  tab = open_at("Dyes", Design {
    ..Starter.highland.design(),
    dye_order: [:yellow, :orange, :green, :scarlet, :walnut],
    dabs: [:orange, :blue],
  })

  expect order_in(tab) == "yellow, orange (dab), green, wash, scarlet, walnut"
  tab.click("Dab on Green")
  expect order_in(tab) == "yellow, orange (dab), green (dab), scarlet, walnut"
  expect saved_design(tab).dabs == [:orange, :green, :blue]
}

test "a dye that can't be dabbed isn't offered" {
  tab = open_at("Dyes", Design { ..dabbed_rose(), line: :green })
  expect offers(tab) == ["Dabbing Scarlet (12%) would save 1 wash."]
}

// Rinsing in orange.

const switch = "Rinse in orange"
const rinsed = "yellow, green, rinse, scarlet, black"
const washed = "yellow, green, wash, scarlet, black"

fn open_rinsing(design: Design) -> BrowserTab {
  tab = open_at("Dyes", design)
  tab.click(switch)
  tab
}

test "green is rinsed off before scarlet, and the rinse isn't one of the dyes" {
  tab = open_at("Dyes", Starter.rose.design())
  expect not tab.is_checked(switch)
  swap_dye(tab, "Orange", "Green")
  tab.click(switch)
  expect order_in(tab) == rinsed
  expect dye_rows(tab) == ["Yellow", "Green", "Scarlet", "Rinse first", "Black"]
  expect guide_counts(tab) == "4 baths and 1 rinse" and tab.count(css(".step")) == 12
  expect tab.texts(css(".step h3"))[6..8] == ["7 Rinse in orange", "8 Dip in scarlet"]
  expect tab.has_text(css(".step:nth-child(7) p"), "This rinse strips the green.")
  expect tab.count(css(".step:nth-child(7) canvas")) == 2
}

test "a reload and a link both keep the rinse, and one Undo takes it back" {
  set_time_limit(2m)
  tab = open_rinsing(green_rose())
  tab.reload()
  expect order_in(tab) == rinsed
  expect order_in(send_to_friend(tab)) == rinsed
  tab.click("Dyes")
  expect tab.is_checked(switch)
  tab.click("Undo")
  expect not tab.is_checked(switch) and tab.is_visible("Step 7: Wash back to white")
  expect saved_design(tab) == green_rose() and tab.is_disabled("Undo")
}

test "the switch works by keyboard, and keeps the focus" {
  tab = open_at("Dyes", green_rose())
  tab.focus("Swap Black")
  tab.press("tab")
  tab.press("space")
  expect order_in(tab) == rinsed and tab.is_checked(switch) and tab.is_focused(switch)
  tab.press(each("space", "ctrl+z"))
  expect order_in(tab) == washed and not tab.is_checked(switch) and tab.is_focused(switch)
}

test "a dab is offered to save a rinse, and taking it leaves the switch on" {
  tab = open_rinsing(green_rose())
  expect notes(tab) == [
    "This order needs 1 rinse, and reordering alone wouldn't save a step.",
    "Dabbing Green (7%) would save 1 rinse.",
  ]
  tab.click("Dab on Green")
  expect order_in(tab) == "yellow, green (dab), scarlet, black"
  expect tab.is_checked(switch) and notes(tab) == []
}

test "an order of hers that costs only a rinse can be handed back" {
  tab = open_rinsing(Design {
    ..design_of([plain_ribbon(20, :green), plain_ribbon(2, :scarlet)]),
    dye_order: [:green, :scarlet],
    dabs: [:scarlet],
  })

  expect order_in(tab) == "green, rinse, scarlet (dab)"
  expect notes(tab) == ["This egg needs 1 rinse in your order, and none in the page's."]
  tab.click(hand_back)
  expect order_in(tab) == "scarlet (dab), green"
}

test "a wash of any other color stays" {
  tab = open_rinsing(green_rose())
  tab.drag("Move Black", "Move Yellow")
  expect order_in(tab) == "black, wash, yellow, green, rinse, scarlet"
  expect dye_rows(tab) == ["Black", "Yellow", "Wash first", "Green", "Scarlet", "Rinse first"]
  expect notes(tab)[0]
    == "This egg needs 1 wash and 1 rinse in your order, and 1 rinse in the page's."
  tab.click(hand_back)
  expect order_in(tab) == rinsed
}

test "Meadow keeps its wash, since pink can't cover orange" {
  tab = open_rinsing(Starter.meadow.design())
  expect order_in(tab) == "yellow, green, wash, pink, violet"
  expect dye_rows(tab) == ["Yellow", "Green", "Pink", "Wash first", "Violet"]
  expect guide_counts(tab) == "4 baths"
  expect tab.has_text(css(".step:nth-child(7) p"), "pink can't go on an orange shell.")
}

test "a dab of her own orange keeps its wash, and a bath of it needs none" {
  tab = open_at("Guide", Design {
    ..design_of([plain_ribbon(20, :green), plain_ribbon(2, :orange), plain_ribbon(20, :black)]),
    dye_order: [:green, :orange, :black],
    dabs: [:orange],
    wants_rinses: true,
  })

  expect tab.texts(css(".step:nth-child(5) :is(h3, p)")) == [
    "5 Wash back to white",
    "Orange over green would turn muddy. A rinse won't do, since orange can't go on an orange shell. Wash the bare shell in cool, soapy water.",
  ]
  for name in ["Dyes", "Dip Orange"] { tab.click(name) }
  expect order_in(tab) == "green, orange, black"
}

test "the switch stays on for Winter, whose sky blue is rinsed off before wine" {
  tab = open_rinsing(green_rose())
  tab.click("Start")
  tab.click("Start from Winter")
  expect tab.attribute("Start from Winter", "aria-pressed") == "true"
  tab.click("Dyes")
  expect tab.is_checked(switch) and order_in(tab) == "sky blue, blue"
  swap_dye(tab, "Blue", "Wine")
  expect order_in(tab) == "sky blue, rinse, wine"
  tab.click("Guide")
  expect tab.has_text(css(".step:nth-child(5) p"), "This rinse strips the sky blue.")
}

test "Highland needs a rinse only once its own orange is dabbed" {
  tab = open_rinsing(Starter.highland.design())
  expect order_in(tab) == "yellow, green, orange, scarlet, walnut"
  tab.click("Dab Orange")
  expect order_in(tab) == "yellow, orange (dab), green, rinse, scarlet, walnut"
  expect guide_counts(tab) == "4 baths, 1 dab and 1 rinse"
}

test "all eleven dyes can have two rinses, with orange of their own" {
  set_time_limit(2m)
  dye_order: List<Dye> = [
    :black, :walnut, :violet, :blue, :green, :wine, :sky, :scarlet, :pink, :orange, :yellow,
  ]
  tab = open_rinsing(Design { ..rainbow(), dye_order })
  expect order_in(tab).contains("green, rinse, wine, wash, sky blue, rinse, scarlet, wash, pink")
  expect notes(tab)[0]
    == "This egg needs 8 washes and 2 rinses in your order, and 2 washes in the page's."
  expect guide_counts(tab) == "11 baths and 2 rinses" and tab.count(css(".step")) == 35
}

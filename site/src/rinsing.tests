// Rinsing in orange instead of washing, on the eggs that the owner tried.
import codec
import test_tabs { BrowserTab, css, open_blank_tab, role, wait }
import ./rules/design { Design, Height }
import ./rules/dye { Dye }
import ./starters { Starter }
import ./testing/page {
  dye_rows, open_at, open_with, order_in, saved_design, send_to_friend, swap_dye,
}
import ./testing/pictures { color_in, looks_like }
import ./testing/samples { design_of, green_rose, plain_ribbon, rainbow }

with test_tabs

const switch = "Rinse in orange"
const rinsed = "yellow, green, rinse, scarlet, black"
const washed = "yellow, green, wash, scarlet, black"

fn open_rinsing(design: Design) -> BrowserTab {
  tab = open_at("Dyes", design)
  tab.click(switch)
  tab
}

fn green_over_scarlet(top: Height, bottom: Height) -> Design {
  design_of([plain_ribbon(top, :green), plain_ribbon(bottom, :scarlet)])
}

fn notes(tab: BrowserTab) -> List<Text> { tab.texts(css(".note span")) }

fn heading(tab: BrowserTab) -> Text {
  tab.click("Guide")
  tab.texts(css(".needs"))[0].replace("Hen egg · Fine tool, 0.45 mm · ", "")
}

test "green is rinsed off before scarlet, and the rinse isn't one of the dyes" {
  tab = open_at("Dyes", Starter.rose.design())
  expect not tab.is_checked(switch)
  swap_dye(tab, "Orange", "Green")
  tab.click(switch)
  expect order_in(tab) == rinsed
  expect dye_rows(tab) == ["Yellow", "Green", "Scarlet", "Rinse first", "Black"]
  expect heading(tab) == "4 baths and 1 rinse" and tab.count(css(".step")) == 12
  expect tab.texts(css(".step h3"))[6..8] == ["7 Rinse in orange", "8 Dip in scarlet"]
  expect tab.has_text(css(".step:nth-child(7) p"), "This rinse strips the green.")
  expect tab.count(css(".step:nth-child(7) canvas")) == 2
}

// The front is scarlet, under a cap of green.
test "the bare shell is orange in the guide, in the strip and as it's made, but not at the end" {
  tab = open_rinsing(green_over_scarlet(4, 20))
  tab.set_frame_rate(20)
  tab.click("Guide")
  tab.click("Step 4: Wax what stays green")
  tab.click("Watch it made")
  expect tab.has_text(css(".caption p"), "Rinse in orange")
  pictures = [
    role(:img, "Step 5, from the front"),
    css(".frames button:nth-child(5) canvas"),
    css("#egg"),
  ]
  for picture in pictures {
    expect looks_like(color_in(tab, picture, 0.5, 0.5), Dye.orange.rgb)
  }

  wait(8s)
  expect tab.has_text(css(".caption p"), "The finished egg")
  expect looks_like(color_in(tab, css("#egg"), 0.5, 0.5), Dye.scarlet.rgb)
}

test "a reload and a link both keep the rinse, and one Undo takes it back" {
  set_time_limit(2m)
  tab = open_rinsing(green_rose())
  tab.reload()
  expect order_in(tab) == rinsed
  expect order_in(send_to_friend(tab)) == rinsed
  tab.click("Dyes")
  expect tab.is_checked(switch)
  tab.click("Undo")
  expect not tab.is_checked(switch) and tab.is_visible("Step 7: Wash back to white")
  expect saved_design(tab) == green_rose() and tab.is_disabled("Undo")
}

// The page made this link before it had the switch.
const old_link: [u8] = embed "golden/old_green_rose.txt"

test "an old link opens with the switch off, even if hers was on" {
  tab = open_rinsing(Starter.rose.design())
  tab.visit("/#{old_link.utf8_lossy()}")
  tab.click("Open it")
  tab.click("Dyes")
  expect saved_design(tab) == green_rose()
    and order_in(tab) == washed
    and not tab.is_checked(switch)
}

test "an egg that was saved before opens with the switch off" {
  old_egg = codec.from_base64(old_link.utf8_lossy().replace("egg=", "")) else panic("it's a link")
  tab = open_blank_tab()
  tab.store(:local, "egg", old_egg.utf8_lossy())
  tab.visit("/")
  tab.click("Dyes")
  expect order_in(tab) == washed and not tab.is_checked(switch)
}

test "the switch works by keyboard, and keeps the focus" {
  tab = open_at("Dyes", green_rose())
  tab.focus("Swap Black")
  tab.press("tab")
  tab.press("space")
  expect order_in(tab) == rinsed and tab.is_checked(switch) and tab.is_focused(switch)
  tab.press(each("space", "ctrl+z"))
  expect order_in(tab) == washed and not tab.is_checked(switch) and tab.is_focused(switch)
}

test "a dab is offered to save a rinse, and taking it leaves the switch on" {
  tab = open_rinsing(green_rose())
  expect notes(tab) == [
    "This order needs 1 rinse, and reordering alone wouldn't save a step.",
    "Dabbing Green (7%) would save 1 rinse.",
  ]
  tab.click("Dab on Green")
  expect order_in(tab) == "yellow, green (dab), scarlet, black"
  expect tab.is_checked(switch) and notes(tab) == []
}

test "an order of hers that costs only a rinse can be handed back" {
  tab = open_rinsing(Design {
    ..green_over_scarlet(20, 2),
    dye_order: [:green, :scarlet],
    dabs: [:scarlet],
  })

  expect order_in(tab) == "green, rinse, scarlet (dab)"
  expect notes(tab) == ["This egg needs 1 rinse in your order, and none in the page's."]
  tab.click("Let the page choose the order")
  expect order_in(tab) == "scarlet (dab), green"
}

test "a wash of any other color stays" {
  tab = open_rinsing(green_rose())
  tab.drag("Move Black", "Move Yellow")
  expect order_in(tab) == "black, wash, yellow, green, rinse, scarlet"
  expect dye_rows(tab) == ["Black", "Yellow", "Wash first", "Green", "Scarlet", "Rinse first"]
  expect notes(tab)[0]
    == "This egg needs 1 wash and 1 rinse in your order, and 1 rinse in the page's."
  tab.click("Let the page choose the order")
  expect order_in(tab) == rinsed
}

test "Meadow keeps its wash, since pink can't cover orange" {
  tab = open_rinsing(Starter.meadow.design())
  expect order_in(tab) == "yellow, green, wash, pink, violet"
  expect dye_rows(tab) == ["Yellow", "Green", "Pink", "Wash first", "Violet"]
  expect heading(tab) == "4 baths"
  expect tab.has_text(css(".step:nth-child(7) p"), "pink can't go on an orange shell.")
}

test "the switch stays on for Winter, whose sky blue is rinsed off before wine" {
  tab = open_rinsing(green_rose())
  tab.click("Start")
  tab.click("Start from Winter")
  expect tab.attribute("Start from Winter", "aria-pressed") == "true"
  tab.click("Dyes")
  expect tab.is_checked(switch) and order_in(tab) == "sky blue, blue"
  swap_dye(tab, "Blue", "Wine")
  expect order_in(tab) == "sky blue, rinse, wine"
  tab.click("Guide")
  expect tab.has_text(css(".step:nth-child(5) p"), "This rinse strips the sky blue.")
}

test "a surprise or a blank egg leaves the switch as it is" {
  set_time_limit(2m)
  wants_rinses = each(false, true)
  tab = open_with(Design { ..green_rose(), wants_rinses })
  tab.click(each("Surprise me", "Start from Blank egg"))
  tab.click("Dyes")
  expect tab.is_checked(switch) == wants_rinses
}

test "Highland needs a rinse only once its own orange is dabbed" {
  tab = open_rinsing(Starter.highland.design())
  expect order_in(tab) == "yellow, green, orange, scarlet, walnut"
  tab.click("Dab Orange")
  expect order_in(tab) == "yellow, orange (dab), green, rinse, scarlet, walnut"
  expect heading(tab) == "4 baths, 1 dab and 1 rinse"
}

test "all eleven dyes can have two rinses, with orange of their own" {
  set_time_limit(2m)
  dye_order: List<Dye> = [
    :black, :walnut, :violet, :blue, :green, :wine, :sky, :scarlet, :pink, :orange, :yellow,
  ]
  tab = open_rinsing(Design { ..rainbow(), dye_order })
  expect order_in(tab).contains("green, rinse, wine, wash, sky blue, rinse, scarlet, wash, pink")
  expect notes(tab)[0]
    == "This egg needs 8 washes and 2 rinses in your order, and 2 washes in the page's."
  expect heading(tab) == "11 baths and 2 rinses" and tab.count(css(".step")) == 35
}

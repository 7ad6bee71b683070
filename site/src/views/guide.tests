import test_tabs { BrowserTab, css, role, wait }
import ../art/palette { under_wax }
import ../rules/design { Design }
import ../rules/dye { Dye }
import ../starters { Starter, divided, fill, ribbon }
import ../testing/page { open_at }
import ../testing/pictures { color_in, looks_like }
import ../testing/samples { dabbed_rose, design_of, plain_ribbon, two_toned }

with test_tabs

fn shows(tab: BrowserTab, step: Int, side: Str, rgb: Int) -> Bool {
  looks_like(color_in(tab, role(:img, "Step {step}, from the {side}"), 0.5, 0.5), rgb)
}

test "each step's pictures show the front and the side as they are by then" {
  tab = open_at("Guide", two_toned(:yellow, :wine))
  (white, yellow, wine) = (Dye.white.rgb, Dye.yellow.rgb, Dye.wine.rgb)
  fronts = [white, white, yellow, 0x1d1209, under_wax(:yellow), under_wax(:yellow), yellow]
  sides = [white, white, yellow, yellow, wine, 0xffe2a0, wine]
  expect tab.count(css(".step")) == 7
  for step in 1..=7 {
    expect shows(tab, step, "front", fronts[step - 1]) and shows(tab, step, "side", sides[step - 1])
  }

  expect tab.texts(css(".needs")) == ["Hen egg · Fine tool, 0.45 mm · 2 baths"]
}

// The cap is the last 8 mm of the shell, and is all that's waxed in step 4.
test "what's waxed round the blunt end is in one of its step's pictures" {
  (wine, yellow) = (fill(:plain, :wine, :pink, :pink), fill(:plain, :yellow, :pink, :pink))
  tab = open_at("Guide", design_of([ribbon(45, wine), ribbon(5, yellow)]))
  var shows_wax = false
  for number in 1..=tab.count(css(".step:nth-child(4) canvas")) {
    picture = css(".step:nth-child(4) canvas:nth-child({number})")
    for y in [0.5, 0.9, 0.95] {
      seen = color_in(tab, picture, 0.5, y)
      if seen.a == 255 and looks_like(seen, 0x1d1209) { shows_wax = true }
    }
  }

  expect shows_wax
}

test "the guide follows her order of dyes" {
  tab = open_at("Guide", Design { ..two_toned(:yellow, :wine), dye_order: [:wine, :yellow] })
  expect tab.texts(css(".step h3")) == [
    "1 Pencil the guidelines",
    "2 Wax what stays white",
    "3 Dip in wine",
    "4 Wax what stays wine",
    "5 Wash back to white",
    "6 Dip in yellow",
    "7 Wax what stays yellow",
    "8 Melt off the wax",
  ]
  expect shows(tab, 5, "front", Dye.white.rgb) and shows(tab, 5, "side", under_wax(:wine))
}

test "a dab is counted apart, names its parts and is shown from all four sides" {
  // Her choices for black, which is too large, and blue, which doesn't show, aren't counted.
  tab = open_at("Guide", dabbed_rose().with_dabbing([:black, :blue], true))
  expect tab.texts(css(".needs")) == ["Hen egg · Fine tool, 0.45 mm · 3 baths and 1 dab"]
  expect tab.texts(css(".step h3"))[4..6] == ["5 Dab on green", "6 Wax what stays green"]
  expect tab.texts(css(".step:nth-child(5) li"))
    == ["Bands 2 and 8: the ground", "Band 5: the sprigs' leaves"]
  for side in ["front", "side", "tip", "blunt end"] {
    expect tab.is_visible(role(:img, "Step 5, from the {side}"))
  }
}

// From the tip, the bands are scarlet, green, yellow and scarlet.
test "a dab colors only its own parts, in the guide and on the large egg" {
  bands = [(18, Dye.scarlet), (4, :green), (4, :yellow), (14, :scarlet)].map(((height, dye)) => {
    plain_ribbon(height, dye)
  })

  tab = open_at("Guide", Design { ..design_of(bands), dabs: [:green] })
  tab.click("Step 5: Dab on green")
  for picture in [role(:img, "Step 5, from the front"), css("#egg")] {
    expect looks_like(color_in(tab, picture, 0.5, 0.59), Dye.green.rgb)
    expect looks_like(color_in(tab, picture, 0.5, 0.42), Dye.yellow.rgb)
  }
}

// The lower half diamonds are narrower, and only have room for a sun's simpler form.
test "two forms of one fill are both named, with no word on which is where" {
  (black, suns) = (fill(:plain, :black, :black, :black), fill(:sun, :black, :yellow, :scarlet))
  diamonds = divided(30, :diamonds, black, suns, repeats: 6)
  tab = open_at("Bands", design_of([plain_ribbon(20, :black), diamonds, plain_ribbon(4, :black)]))
  expect tab.texts(css(".contents"))[1] == "6 × Sun, 6 × Ring"
  tab.click("Guide")
  expect tab.texts(css(".step:nth-child(4) .words li"))
    == ["Band 2: the suns' rays and centers; the rings"]
  expect tab.texts(css(".step:nth-child(6) .words li"))
    == ["Band 2: the suns' rings; the rings' centers"]
}

test "the guide follows an undo while it's open" {
  tab = open_at("Guide", two_toned(:yellow, :wine))
  tab.click("Start")
  tab.click("Start from Highland")
  tab.click("Guide")
  expect tab.count(css(".step")) == 13
  tab.click("Undo")
  expect tab.count(css(".step")) == 7 and shows(tab, 7, "side", Dye.wine.rgb)
}

test "on paper, the guide has the whole sheet and isn't cut off" {
  tab = open_at("Guide", two_toned(:yellow, :wine))
  tab.set_printing(true)
  expect not tab.is_visible(css("#egg")) and not tab.is_visible("Print")
  (sheet, last) = (tab.bounding_box(css(".sheet")), tab.bounding_box(css(".step:last-child")))
  expect last.y + last.height <= sheet.y + sheet.height
}

test "Highland's bath of orange says that it strips the green" {
  tab = open_at("Guide", Starter.highland.design())
  expect tab.texts(css(".step h3"))[6] == "7 Dip in orange"
  expect tab.has_text(css(".step:nth-child(7) p"), "This bath strips the green.")
}

// The front is scarlet, under a cap of green.
test "the bare shell is orange in the guide, in the strip and as it's made, but not at the end" {
  tab = open_at("Dyes", design_of([plain_ribbon(4, :green), plain_ribbon(20, :scarlet)]))
  tab.click("Rinse in orange")
  tab.set_frame_rate(20)
  tab.click("Guide")
  tab.click("Step 4: Wax what stays green")
  tab.click("Watch it made")
  expect tab.has_text(css(".caption p"), "Rinse in orange")
  pictures = [
    role(:img, "Step 5, from the front"),
    css(".frames button:nth-child(5) canvas"),
    css("#egg"),
  ]
  for picture in pictures {
    expect looks_like(color_in(tab, picture, 0.5, 0.5), Dye.orange.rgb)
  }

  wait(8s)
  expect tab.has_text(css(".caption p"), "The finished egg")
  expect looks_like(color_in(tab, css("#egg"), 0.5, 0.5), Dye.scarlet.rgb)
}

test "the most crowded egg has a picture for each of its steps" {
  set_time_limit(2m)
  dyes = Dye.all
  bands = List.filled_by(13, at => {
    first = fill(:rose, dyes[at % 12], dyes[(at + 1) % 12], dyes[(at + 2) % 12])
    divided(
      if at == 6 { 48 } else { 2 },
      :diamonds,
      first,
      fill(:sieve, :black, :white, :white),
      repeats: 48,
    )
  })

  tab = open_at("Guide", Design {
    ..design_of(bands),
    tool: :extra_fine,
    dye_order: dyes.reversed(),
  })

  // Eleven baths and twelve waxings, ten washes, the pencil and the flame.
  expect tab.count(css(".step")) == 35 and tab.count(css(".frames button")) == 35
}

import test_tabs { css, open_tab, wait }
import ./rules/design { Design }
import ./rules/dye { Dye }
import ./starters { Starter, divided, fill, ribbon }
import ./testing/page { highlighted, open_at, open_with, saved_design }
import ./testing/pictures { egg_shows }
import ./testing/samples { design_of }

with test_tabs

// The front is yellow and the sides are blue, under a green cap.
fn quartered() -> Design {
  design_of([
    ribbon(4, fill(:plain, :green, :white, :white)),
    divided(
      20,
      :panels,
      fill(:plain, :yellow, :white, :white),
      fill(:plain, :blue, :white, :white),
      repeats: 2,
    ),
  ])
}

test "the egg turns until it's told to hold still" {
  set_time_limit(2m)
  tab = open_with(quartered())
  tab.resize(900, 560)
  tab.set_frame_rate(10)
  wait(200ms)
  expect egg_shows(tab, 0.5, 0.5, :yellow)
  tab.click("Turn")
  wait(6500ms)
  tab.click("Hold still")
  expect egg_shows(tab, 0.5, 0.5, :blue)
  wait(6500ms)
  expect egg_shows(tab, 0.5, 0.5, :blue)
}

test "dragging turns the egg, and tips it to show its top" {
  tab = open_with(quartered())
  tab.point_at(css("#egg"), 50.0, 200.0)
  tab.pointer_down()
  tab.point_at(css("#egg"), 380.0, 200.0)
  expect egg_shows(tab, 0.5, 0.5, :blue)
  tab.point_at(css("#egg"), 380.0, 550.0)
  tab.pointer_up()
  expect egg_shows(tab, 0.5, 0.5, :green)
}

test "the arrow keys turn it too" {
  tab = open_with(quartered())
  for _ in 0..6 { tab.press_in(css("#egg"), "left") }
  expect egg_shows(tab, 0.5, 0.5, :blue)
}

test "a touch that's interrupted lets go of the egg" {
  tab = open_with(quartered())
  tab.finger_down(css("#egg"), 200.0, 200.0)
  tab.finger_move(css("#egg"), 240.0, 200.0)
  expect tab.count(css("#egg.held")) == 1
  tab.cancel_touch()
  expect tab.count(css("#egg.held")) == 0
}

test "choosing a starter replaces the egg, and Undo brings hers back" {
  tab = open_with(quartered())
  expect tab.is_disabled("Undo")
  tab.click("Start from Blank egg")
  tab.click("Start from Blank egg")
  expect egg_shows(tab, 0.5, 0.5, :white)
  tab.click("Undo")
  expect egg_shows(tab, 0.5, 0.5, :yellow) and tab.is_disabled("Undo")
  tab.click("Redo")
  expect saved_design(tab) == Starter.blank.design()
}

test "the egg and the tool are kept after a reload" {
  tab = open_tab("/")
  tab.click("Goose egg")
  tab.click("Heavy tool")
  tab.reload()
  expect tab.texts(css("[aria-pressed=true].tile")) == ["Rose star", "Goose 86 mm", "Heavy 1 mm"]
}

test "each egg and each tool is offered at its size" {
  expect open_with(quartered()).texts(css(".choices .tile")) == [
    "Quail 33 mm", "Bantam 47 mm", "Hen 57 mm", "Goose 86 mm",
    "Extra fine 0.3 mm", "Fine 0.45 mm", "Medium 0.7 mm", "Heavy 1 mm",
  ]
}

test "another tab's change is shown, and can be undone from here" {
  first = open_with(quartered())
  first.click("Quail egg")
  open_tab("/").click("Start from Blank egg")
  expect egg_shows(first, 0.5, 0.5, :white)
  first.click("Undo")
  expect saved_design(first) == Design { ..quartered(), egg: :quail }
}

test "a click on the egg chooses the band and the fill under it" {
  tab = open_with(quartered())
  box = tab.bounding_box(css("#egg"))
  for (x, y) in [(0.5, 0.08), (0.07, 0.6)] {
    tab.point_at(css("#egg"), x * box.width, y * box.height)
    tab.pointer_down()
    tab.pointer_up()
    expect highlighted(tab) == if x == 0.5 { "Band 1" } else { "Band 2" }
  }

  expect tab.attribute("Second panels", "aria-pressed") == "true"
  expect egg_shows(tab, 0.5, 0.5, :yellow) and not egg_shows(tab, 0.6, 0.1, :green)
  wait(1s)
  expect egg_shows(tab, 0.6, 0.1, :green)
}

test "a starter or a surprise changes the pattern, but not her egg or her tool" {
  tab = open_with(Design { ..quartered(), egg: :goose, tool: :heavy })
  tab.click("Start from Winter")
  expect saved_design(tab) == Design { ..Starter.winter.design(), egg: :goose, tool: :heavy }
  tab.click("Surprise me")
  first = saved_design(tab)
  tab.click("Surprise me")
  expect saved_design(tab) != first and first.egg == :goose and first.tool == :heavy
}

test "the keys undo and redo" {
  tab = open_with(quartered())
  tab.click("Quail egg")
  tab.press("ctrl+z")
  expect saved_design(tab).egg == :hen
  tab.press("ctrl+shift+z")
  expect saved_design(tab).egg == :quail
}

test "she can go on designing when the browser has no room to save" {
  tab = open_with(quartered())
  tab.set_storage_full(true)
  tab.click("Start from Winter")
  tab.click("Start from Blank egg")
  expect egg_shows(tab, 0.5, 0.5, :white)
  tab.click("Undo")
  expect tab.attribute("Start from Winter", "aria-pressed") == "true"
}

test "a saved egg that can't be read gives way to the first starter" {
  tab = open_with(quartered())
  tab.store(:local, "egg", `{"bands":[]}`, is_heard: false)
  tab.reload()
  expect tab.attribute("Start from Rose star", "aria-pressed") == "true"
}

test "the most crowded egg has a picture for each of its steps" {
  set_time_limit(2m)
  dyes = Dye.all
  bands = List.filled_by(13, at => {
    first = fill(:rose, dyes[at % 12], dyes[(at + 1) % 12], dyes[(at + 2) % 12])
    divided(
      if at == 6 { 48 } else { 2 },
      :diamonds,
      first,
      fill(:sieve, :black, :white, :white),
      repeats: 48,
    )
  })

  tab = open_at("Guide", Design {
    ..design_of(bands),
    tool: :extra_fine,
    dye_order: dyes.reversed(),
  })

  // Eleven baths and twelve waxings, ten washes, the pencil and the flame.
  expect tab.count(css(".step")) == 35 and tab.count(css(".frames button")) == 35
}

test "clicking about at random breaks nothing" {
  set_time_limit(3m)
  tab = open_with(Starter.harvest.design())
  tab.resize(900, 560)
  tab.set_frame_rate(2)
  tab.click(each("Bands", "Dyes"))
  tab.run_random_steps(40)
}

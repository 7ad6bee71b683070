import test_tabs { BrowserTab, css }
import ../rules/design { Design, numbered }
import ../starters { fill, ribbon }
import ../testing/page { open_at, saved_design }
import ../testing/pictures { egg_shows }

with test_tabs

// The middle band is chosen, and is half of the 79.3 mm from the tip to the base.
fn blue_middle() -> Design {
  cap = ribbon(10, fill(:plain, :green, :black, :black))
  Design { bands: numbered([cap, ribbon(20, fill(:plain, :blue, :pink, :yellow))]) }
}

test "a motif and its colors go onto the egg" {
  tab = open_at("Bands", blue_middle())
  tab.click("Ring")
  expect egg_shows(tab, 0.5, 0.58, :yellow) and egg_shows(tab, 0.65, 0.58, :pink)
  tab.click("Accent: Scarlet")
  tab.click("Motif: Orange")
  tab.click("Ground: Violet")
  expect egg_shows(tab, 0.5, 0.58, :scarlet) and egg_shows(tab, 0.65, 0.58, :orange)
  expect egg_shows(tab, 0.3, 0.34, :violet) and egg_shows(tab, 0.5, 0.12, :green)
}

test "only the parts that a motif has can be colored" {
  tab = open_at("Bands", blue_middle())
  expect tab.texts(css(".dyes > span")) == ["Ground"]
  tab.click("Net")
  expect tab.texts(css(".dyes > span")) == ["Ground", "Motif"]
  tab.click("Star")
  expect tab.texts(css(".dyes > span")) == ["Ground", "Motif", "Accent"]
}

test "panels take two fills, and a ribbon goes back to the first" {
  tab = open_at("Bands", blue_middle())
  tab.click("Panels")
  tab.type("Repeats", "3")
  tab.click("Sun")
  tab.click("Second panels")
  tab.click("Sprig")
  expect tab.texts(css(".contents")) == ["Plain", "3 × Sun, 3 × Sprig"]
  tab.click("Ribbon")
  tab.click("Star")
  expect tab.texts(css(".contents")) == ["Plain", "3 × Star"]
  expect saved_design(tab).bands[1].second.motif == :sprig
}

test "the count follows the band's height until she sets it" {
  tab = open_at("Bands", blue_middle())
  tab.click("Dot")
  expect tab.texts(css("output")) == ["39.6 mm", "4"]
  tab.type("Height", "4")
  expect tab.texts(css("output")) == ["13.2 mm", "10"]
  tab.type("Repeats", "7")
  tab.type("Height", "20")
  expect tab.texts(css("output")) == ["39.6 mm", "7"] and not tab.is_checked("Best fit")
  tab.click("Best fit")
  expect tab.texts(css("output")) == ["39.6 mm", "4"]
}

test "each drag of a slider is one step to undo" {
  tab = open_at("Bands", blue_middle())
  for stops in [[140.0, 200.0, 260.0], [260.0, 100.0, 40.0]] {
    tab.point_at("Height", stops[0], 8.0)
    tab.pointer_down()
    for x in stops[1..] { tab.point_at("Height", x, 8.0) }
    tab.pointer_up()
  }

  expect saved_design(tab).bands[1].height < 20
  tab.click("Undo")
  expect saved_design(tab).bands[1].height > 20
  tab.click("Undo")
  expect saved_design(tab).bands[1].height == 20 and tab.is_disabled("Undo")
}

// Drags a slider's thumb to each of these values in turn, and lets go.
fn drag_through(tab: BrowserTab, slider: Str, values: [Int]) {
  track = tab.bounding_box(slider).width - 16.0
  for at, value in [tab.value(slider).to_int() else panic("a slider has a number")] + values {
    tab.point_at(slider, 8.0 + track * F64(value - 2) / 46.0, 8.0)
    if at == 0 { tab.pointer_down() }
  }

  tab.pointer_up()
}

test "a count that she drags away and back is kept when she undoes the next drag" {
  tab = open_at("Bands", blue_middle())
  drag_through(tab, "Repeats", [20, 4])
  drag_through(tab, "Height", [30])
  tab.click("Undo")
  expect saved_design(tab).bands[1].height == 20 and saved_design(tab).bands[1].repeats == 4
}

test "after a drag that ends where it began, any change is a step of its own" {
  set_time_limit(2m)
  tab = open_at("Bands", blue_middle())
  tab.set_frame_rate(2)
  (slider, start) = each(("Height", 20), ("Repeats", 4))
  for (next, is_dragged) in [("Height", true), ("Repeats", true), ("Height", false)] {
    drag_through(tab, slider, [40, start])
    before = saved_design(tab)
    if is_dragged { drag_through(tab, next, [30]) } else { tab.press_in(next, "right") }
    expect saved_design(tab) != before
    tab.click("Undo")
    expect saved_design(tab) == before
  }
}

test "flipping a band of triangles swaps which of them point up" {
  tab = open_at("Bands", blue_middle())
  tab.click("Triangles")
  expect tab.texts(css("[aria-label='Fields to fill'] [aria-pressed=true]")) == ["Up triangles"]
  tab.click("Flip")
  expect tab.texts(css("[aria-label='Fields to fill'] [aria-pressed=true]")) == ["Down triangles"]
}

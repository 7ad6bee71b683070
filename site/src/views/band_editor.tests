import test_tabs { css }
import ../testing/page { open_at, saved_design }
import ../testing/pictures { egg_shows }
import ../testing/samples { blue_middle }

with test_tabs

test "a motif and its colors go onto the egg" {
  tab = open_at("Bands", blue_middle())
  tab.click("Ring")
  expect egg_shows(tab, 0.5, 0.58, :yellow) and egg_shows(tab, 0.65, 0.58, :pink)
  tab.click("Accent: Scarlet")
  tab.click("Motif: Orange")
  tab.click("Ground: Violet")
  expect egg_shows(tab, 0.5, 0.58, :scarlet) and egg_shows(tab, 0.65, 0.58, :orange)
  expect egg_shows(tab, 0.3, 0.34, :violet) and egg_shows(tab, 0.5, 0.12, :green)
}

test "only the parts that a motif has can be colored" {
  tab = open_at("Bands", blue_middle())
  expect tab.texts(css(".dyes > span")) == ["Ground"]
  tab.click("Net")
  expect tab.texts(css(".dyes > span")) == ["Ground", "Motif"]
  tab.click("Star")
  expect tab.texts(css(".dyes > span")) == ["Ground", "Motif", "Accent"]
}

test "panels take two fills, and a ribbon goes back to the first" {
  tab = open_at("Bands", blue_middle())
  tab.click("Panels")
  tab.type("Repeats", "3")
  tab.click("Sun")
  tab.click("Second panels")
  tab.click("Sprig")
  expect tab.texts(css(".contents")) == ["Plain", "3 × Sun, 3 × Sprig"]
  tab.click("Ribbon")
  tab.click("Star")
  expect tab.texts(css(".contents")) == ["Plain", "3 × Star"]
  expect saved_design(tab).bands[1].second.motif == :sprig
}

test "the count follows the band's height until she sets it" {
  tab = open_at("Bands", blue_middle())
  tab.click("Dot")
  expect tab.texts(css("output")) == ["39.6 mm", "4"]
  tab.type("Height", "4")
  expect tab.texts(css("output")) == ["13.2 mm", "10"]
  tab.type("Repeats", "7")
  tab.type("Height", "20")
  expect tab.texts(css("output")) == ["39.6 mm", "7"] and not tab.is_checked("Best fit")
  tab.click("Best fit")
  expect tab.texts(css("output")) == ["39.6 mm", "4"]
}

test "flipping a band of triangles swaps which of them point up" {
  tab = open_at("Bands", blue_middle())
  tab.click("Triangles")
  expect tab.texts(css("[aria-label='Fields to fill'] [aria-pressed=true]")) == ["Up triangles"]
  tab.click("Flip")
  expect tab.texts(css("[aria-label='Fields to fill'] [aria-pressed=true]")) == ["Down triangles"]
}

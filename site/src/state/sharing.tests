import codec
import test_tabs { becomes_true, css, open_blank_tab, open_tab, role }
import ../rules/design { Design }
import ../rules/dye { Dye }
import ../starters { Starter }
import ../testing/page { link_to, open_at, open_with, order_in, saved_design, send_to_friend }
import ../testing/samples { green_rose, ribbons_of }

with test_tabs

test "a copied link opens the same egg in a friend's browser" {
  hers = open_with(Starter.meadow.design())
  hers.click("Goose egg")
  expect saved_design(send_to_friend(hers)) == saved_design(hers)
}

test "a link asks before it replaces her own egg" {
  tab = open_with(Starter.meadow.design())
  tab.visit(link_to(Starter.winter.design()))
  tab.click("Keep mine")
  expect saved_design(tab) == Starter.meadow.design()
  tab.visit(link_to(Starter.winter.design()))
  tab.click("Open it")
  expect saved_design(tab) == Starter.winter.design()
  tab.click("Undo")
  expect saved_design(tab) == Starter.meadow.design()
}

test "a link doesn't ask if she's back at Rose star, and it clears Redo" {
  tab = open_tab("/")
  for name in ["Start from Meadow", "Undo"] { tab.click(name) }
  expect tab.is_enabled("Redo")
  tab.visit(link_to(ribbons_of([:yellow, :black])))
  expect tab.count(role(:dialog)) == 0 and saved_design(tab) == ribbons_of([:yellow, :black])
  expect tab.is_disabled("Redo")
  tab.click("Undo")
  expect saved_design(tab) == Starter.rose.design() and tab.is_disabled("Undo")
}

test "a reload doesn't open the link again over her changes" {
  tab = open_tab(link_to(Starter.winter.design()))
  tab.click("Quail egg")
  tab.reload()
  expect tab.count(role(:dialog)) == 0 and saved_design(tab).egg == :quail
}

test "a damaged link says so, and leaves her egg alone" {
  tab = open_with(Starter.meadow.design())
  tab.visit(link_to(Starter.winter.design()).first_bytes(90))
  expect tab.has_text(css(".toast"), "That link is damaged")
  expect saved_design(tab) == Starter.meadow.design()
}

test "the saved picture is a PNG of 800 by 1000, with something in it" {
  tab = open_with(Starter.rose.design())
  tab.click("Save picture")
  expect becomes_true(5s, () => tab.downloads().size == 1)
  picture = tab.downloads()[0].body
  expect picture[1..4] == "PNG".bytes and picture.be32(16) == 800 and picture.be32(20) == 1000
  expect picture.size > 100_000
}

// The page made this link while it still took any darker dye to cover a lighter one.
const old_highland: [u8] = embed "../golden/old_highland.txt"

test "an old link opens the same egg in her order, with the washes that it now needs" {
  tab = open_tab("/#{old_highland.utf8_lossy()}")
  dye_order: List<Dye> = [:yellow, :orange, :green, :scarlet, :walnut]
  expect saved_design(tab) == Design { ..Starter.highland.design(), dye_order }
  expect order_in(tab) == "yellow, orange, wash, green, wash, scarlet, walnut"
}

// The page made this link before it had "Rinse in orange".
const old_green_rose: [u8] = embed "../golden/old_green_rose.txt"

test "an old link opens with rinsing off, even if she had it on" {
  tab = open_at("Dyes", Starter.rose.design())
  tab.click("Rinse in orange")
  tab.visit("/#{old_green_rose.utf8_lossy()}")
  tab.click("Open it")
  tab.click("Dyes")
  expect saved_design(tab) == green_rose()
    and order_in(tab) == "yellow, green, wash, scarlet, black"
    and not tab.is_checked("Rinse in orange")
}

test "an egg that was saved before there were rinses opens with rinsing off" {
  old_egg =
    codec.from_base64(old_green_rose.utf8_lossy().replace("egg=", "")) else panic("it's a link")
  tab = open_blank_tab()
  tab.store(:local, "egg", old_egg.utf8_lossy())
  tab.visit("/")
  tab.click("Dyes")
  expect order_in(tab) == "yellow, green, wash, scarlet, black"
    and not tab.is_checked("Rinse in orange")
}

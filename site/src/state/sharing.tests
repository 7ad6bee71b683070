import test_tabs { becomes_true, css, open_tab, role }
import ../starters { Starter }
import ../testing/page { link_to, open_with, saved_design, send_to_friend }

with test_tabs

test "a copied link opens the same egg in a friend's browser" {
  hers = open_with(Starter.meadow.design())
  hers.click("Goose egg")
  expect saved_design(send_to_friend(hers)) == saved_design(hers)
}

test "a link asks before it replaces her own egg" {
  tab = open_with(Starter.meadow.design())
  tab.visit(link_to(Starter.winter.design()))
  tab.click("Keep mine")
  expect saved_design(tab) == Starter.meadow.design()
  tab.visit(link_to(Starter.winter.design()))
  tab.click("Open it")
  expect saved_design(tab) == Starter.winter.design()
  tab.click("Undo")
  expect saved_design(tab) == Starter.meadow.design()
}

test "a reload doesn't open the link again over her changes" {
  tab = open_tab(link_to(Starter.winter.design()))
  tab.click("Quail egg")
  tab.reload()
  expect tab.count(role(:dialog)) == 0 and saved_design(tab).egg == :quail
}

test "a damaged link says so, and leaves her egg alone" {
  tab = open_with(Starter.meadow.design())
  tab.visit(link_to(Starter.winter.design()).first_bytes(90))
  expect tab.has_text(css(".toast"), "That link is damaged")
  expect saved_design(tab) == Starter.meadow.design()
}

test "the saved picture is a PNG of 800 by 1000, with something in it" {
  tab = open_with(Starter.rose.design())
  tab.click("Save picture")
  expect becomes_true(5s, () => tab.downloads().size == 1)
  picture = tab.downloads()[0].body
  expect picture[1..4] == "PNG".bytes and picture.be32(16) == 800 and picture.be32(20) == 1000
  expect picture.size > 100_000
}

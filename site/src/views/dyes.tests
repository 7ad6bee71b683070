import test_tabs { css, role, wait }
import ../starters { Starter }
import ../testing/page { dye_names, dye_rows, open_at, saved_design, swap_dye }
import ../testing/pictures { egg_shows }
import ../testing/samples { two_toned }

with test_tabs

test "only the colors that show get a bath, from light to dark" {
  expect open_at("Dyes", two_toned(:yellow, :walnut)).texts(css(".bath .name"))
    == ["Yellow 49% of the egg", "Walnut 49% of the egg"]
}

test "a light dye after a dark one needs a wash, and the egg comes out the same" {
  tab = open_at("Dyes", two_toned(:yellow, :walnut))
  tab.drag("Move Yellow", "Move Walnut")
  expect dye_rows(tab) == ["Walnut", "Yellow", "Wash first"]
  expect tab.has_text(css(".note"), "needs 1 wash in your order, and no wash in the page's.")
    and egg_shows(tab, 0.5, 0.5, :yellow)
  tab.click("Let the page choose the order")
  expect dye_rows(tab) == ["Yellow", "Walnut"]
  expect tab.count(css(".note")) == 0 and tab.is_focused(css("#baths"))
}

test "swapping a dye recolors the egg, and its bath finds its own place" {
  tab = open_at("Dyes", two_toned(:yellow, :walnut))
  swap_dye(tab, "Yellow", "Black")
  expect dye_names(tab) == ["Walnut", "Black"] and egg_shows(tab, 0.5, 0.5, :black)
}

test "two dyes that the egg has trade places, and can trade back" {
  tab = open_at("Dyes", two_toned(:yellow, :walnut))
  swap_dye(tab, "Yellow", "Walnut")
  expect egg_shows(tab, 0.5, 0.5, :walnut) and tab.texts("Swap Yellow") == ["Swap"]
  swap_dye(tab, "Yellow", "Walnut")
  expect egg_shows(tab, 0.5, 0.5, :yellow)
}

test "colored lines need a bath too" {
  tab = open_at("Dyes", two_toned(:yellow, :walnut))
  tab.click("Lines: Green")
  expect tab.texts(css(".bath .name"))[1] == "Green 2% of the egg"
}

test "a white egg has no baths" {
  tab = open_at("Dyes", Starter.blank.design())
  expect tab.count(css(".bath")) == 0 and tab.has_text(css(".sheet"), "needs no dye")
}

test "once she has ordered the baths, a new dye takes the old one's place" {
  tab = open_at("Dyes", Starter.rose.design())
  tab.drag("Move Black", "Move Yellow")
  swap_dye(tab, "Black", "Walnut")
  expect dye_rows(tab) == ["Walnut", "Yellow", "Wash first", "Orange", "Scarlet"]
  swap_dye(tab, "Yellow", "Blue")
  expect dye_rows(tab) == ["Walnut", "Blue", "Wash first", "Orange", "Wash first", "Scarlet"]
}

test "with no order of hers, the page still chooses the order after a swap" {
  tab = open_at("Dyes", Starter.rose.design())
  swap_dye(tab, "Yellow", "Blue")
  expect dye_rows(tab) == ["Orange", "Scarlet", "Blue", "Wash first", "Black"]
}

test "by keyboard, the egg doesn't change until she picks a dye, and the focus follows it" {
  tab = open_at("Dyes", Starter.rose.design())
  tab.focus("Swap Black")
  for _ in ["Walnut", "Wine", "Violet", "Blue"] {
    tab.press("up")
    expect saved_design(tab) == Starter.rose.design()
  }

  tab.press("enter")
  expect dye_rows(tab) == ["Yellow", "Orange", "Scarlet", "Blue", "Wash first"]
  expect tab.is_focused("Swap Blue")
  tab.click("Undo")
  expect saved_design(tab) == Starter.rose.design() and tab.is_disabled("Undo")
}

test "no key that only moves among the choices swaps a dye, or loses her place" {
  set_time_limit(2m)
  tab = open_at("Dyes", Starter.rose.design())
  tab.set_frame_rate(2)
  for key in ["up", "down", "left", "right", "home", "end", "pageup", "pagedown", "w", "s"] {
    for swap in ["Swap Yellow", "Swap Black"] {
      tab.press_in(swap, key)
      tab.press("down")
      tab.press(key)
      tab.press("escape")
      expect saved_design(tab) == Starter.rose.design() and tab.is_focused(swap)
    }
  }
}

test "whichever dye she picks, it's one step, and the focus goes to its bath if it has one" {
  set_time_limit(2m)
  tab = open_at("Dyes", Starter.rose.design())
  tab.set_frame_rate(2)
  for other in Dye.all.filter(it => it != :orange) {
    swap_dye(tab, "Orange", other.title)

    // The white lines turn orange, so that bath stays.
    expect tab.is_focused("Swap {if other == :white { "Orange" } else { other.title }}")
    tab.press("ctrl+z")
    expect saved_design(tab) == Starter.rose.design() and tab.is_disabled("Undo")
  }
}

test "if a swap for white takes the bath away, the focus goes to the heading" {
  tab = open_at("Dyes", two_toned(:yellow, :walnut))
  tab.click("Lines: Green")
  swap_dye(tab, "Yellow", "White")
  expect dye_rows(tab) == ["Green", "Walnut"] and tab.is_focused(css("#baths"))
}

// The menu lies inside a row that can be dragged.
test "a press that slips or lingers on a choice picks it, and moves no bath" {
  tab = open_at("Dyes", Starter.rose.design())
  tab.click("Swap Yellow")
  choice = role(:menuitem, "Green")
  if each(false, true) {
    tab.finger_down(choice, 20.0, 10.0)
    wait(450ms)
    tab.finger_up()
  } else {
    tab.point_at(choice, 20.0, 10.0)
    tab.pointer_down()
    tab.point_at(choice, 60.0, 14.0)
    tab.pointer_up()
  }

  expect dye_rows(tab) == ["Green", "Orange", "Scarlet", "Black"]
  expect saved_design(tab).dye_order == []
}

test "a press outside the menu closes it, and swaps nothing" {
  tab = open_at("Dyes", Starter.rose.design())
  tab.click("Swap Black")
  expect tab.count(role(:menu)) == 1
  tab.point_at(css(".floating-backdrop"), 20.0, 200.0)
  tab.pointer_down()
  tab.pointer_up()
  expect tab.count(role(:menu)) == 0 and tab.is_disabled("Undo")
}

import test_tabs { open_tab, role }

test "an egg is drawn on a clear ground" with test_tabs {
  tab = open_tab("/")
  expect tab.color_at(role(:img, "Blank egg"), 150.0, 200.0).r > 200
  expect tab.color_at(role(:img, "Blank egg"), 5.0, 5.0).a == 0
}

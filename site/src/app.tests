import test_tabs { open_tab, role }

test "a plant is painted from its root up" with test_tabs {
  tab = open_tab("/")
  expect tab.color_at(role(:img, "Cauliflower"), 220.0, 400.0).a == 255
  expect tab.color_at(role(:img, "Cauliflower"), 20.0, 400.0).a == 0
}

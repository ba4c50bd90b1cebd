import test_tabs
import ../helpers { button, copy_count, drag, is_painted, open_game, readings }

with test_tabs

test "the sliders show and change the selected copy, and no other" {
  tab = open_game()
  expect readings(tab) == ["47%", "35°"]
  tab.type("Size", "60")
  tab.type("Turn", "-20")
  tab.click("Mirror")
  expect readings(tab) == ["60%", "-20°"] and tab.attribute("Mirror", "aria-pressed") == "true"
  tab.click("Copy 1")
  expect readings(tab) == ["37%", "-75°"] and tab.attribute("Mirror", "aria-pressed") == "false"
}

test "neither the handle nor the keys can make a copy as large as the whole" {
  tab = open_game()
  tab.click("Copy 3")
  drag(tab, (0, 828), (1100, 420))
  expect readings(tab) == ["90%", "90°"]
  tab.press("w")
  expect readings(tab) == ["90%", "90°"]
}

test "copies can be added up to eight, removed down to none, and brought back" {
  tab = open_game()
  for _ in 0..3 { tab.click("Add a copy") }
  tab.press("a")
  expect copy_count(tab) == 8 and tab.is_disabled("Add a copy")
  for _ in 0..8 { tab.click(button("Remove")) }
  expect tab.is_disabled(button("Remove")) and tab.is_disabled("Size")
  expect not is_painted(tab, "#plant", 0, 20)
  tab.click(button("Start over"))
  expect copy_count(tab) == 5
  tab.click(button("Undo"))
  expect copy_count(tab) == 0
  tab.click(button("Redo"))
  expect copy_count(tab) == 5 and is_painted(tab, "#plant", 0, 20)
}

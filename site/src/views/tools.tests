import test_tabs { css }
import ../helpers { copy_count, drag, is_painted, open_game, percent, point_at, pull, readings }

with test_tabs

test "the sliders show and change the selected copy, and no other" {
  tab = open_game()
  expect readings(tab) == ["47%", "35°"]
  tab.type("Size", "60")
  tab.type("Turn", "-20")
  tab.click("Mirror")
  expect readings(tab) == ["60%", "-20°"] and tab.attribute("Mirror", "aria-pressed") == "true"
  tab.click("Copy 1")
  expect readings(tab) == ["37%", "-75°"] and tab.attribute("Mirror", "aria-pressed") == "false"
}

test "neither the handle nor the keys can make a copy as large as the whole" {
  tab = open_game()
  tab.click("Copy 3")
  drag(tab, (0, 828), (1100, 420))
  expect readings(tab) == ["90%", "90°"]
  tab.press("w")
  expect readings(tab) == ["90%", "90°"]
}

test "copies can be added up to eight, removed down to none, and brought back" {
  tab = open_game()
  for _ in 0..3 { tab.click("Add a copy") }
  tab.press("a")
  expect copy_count(tab) == 8 and tab.is_disabled("Add a copy")
  for _ in 0..8 { tab.click("Remove") }
  expect tab.is_disabled("Remove") and tab.is_disabled("Size")
  expect not is_painted(tab, "#plant", 0, 20)
  tab.click("Start over")
  expect copy_count(tab) == 5
  tab.click("Undo")
  expect copy_count(tab) == 0
  tab.click("Redo")
  expect copy_count(tab) == 5 and is_painted(tab, "#plant", 0, 20)
}

test "the keys select, turn, resize and remove" {
  tab = open_game()
  for key in ["n", "e", "e", "e", "q", "s", "s", "w"] { tab.press(key) }
  expect readings(tab) == ["36%", "-73°"]
  tab.press("delete")
  expect copy_count(tab) == 4
}

test "a slider with the focus keeps its arrow keys" {
  tab = open_game()
  tab.press_in("Size", "right")
  expect readings(tab) == ["48%", "35°"]
}

test "Escape or Undo in the middle of a drag puts the copy back, and lets go of it" {
  tab = open_game()
  tab.click("Copy 3")
  pull(tab, (0, 828), (255, 420))
  expect readings(tab) == ["30%", "90°"]
  tab.press(each("escape", "ctrl+z"))
  point_at(tab, -255, 420)
  tab.pointer_up()
  expect readings(tab) == ["48%", "0°"] and tab.is_disabled("Undo")
}

test "a press on bare paper selects nothing" {
  tab = open_game()
  drag(tab, (-450, 880), (-400, 800))
  expect tab.count(css(".copy[aria-pressed=true]")) == 0 and readings(tab) == ["–", "–"]
}

test "each arrow key nudges a copy four units its own way" {
  tab = open_game()
  drag(tab, (170, 230), (138, 362))
  for key in ["left", "left", "up", "up"] { tab.press(key) }
  drag(tab, (120, 90), (142, 268))
  expect percent(tab) != "100%"
  for key in ["right", "right", "down", "down"] { tab.press(key) }
  expect percent(tab) == "100%"
}

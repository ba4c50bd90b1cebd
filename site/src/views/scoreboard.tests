import test_tabs { css }
import ../helpers {
  blue, button, color_at, drag, open_game, open_with, orange, percent, place, solve_cauliflower,
  stars_of,
}
import ../rules/arrangement { Arrangement }
import ../rules/grid { cells_of }
import ../rules/placement { Placement }
import ../rules/samples { fern_code, fern_copies }
import ../rules/species { Species }

with test_tabs

test "dragging the two stray florets home wins" {
  tab = open_game()
  expect tab.texts(css("#verdict")) == ["Reach 80% to win."] and tab.count(css(".earned")) == 0
  solve_cauliflower(tab)
  expect percent(tab) == "100%"
  expect tab.texts(css(".count")) == ["0 missed", "0 spilled"]
  expect tab.texts(css("#verdict")) == ["Best in show!"] and tab.count(css(".earned")) == 3
}

test "with no copies, every cell of the target is missed" {
  tab = open_game()
  for _ in 0..5 { tab.click(button("Remove")) }
  wanted = cells_of(Species.cauliflower.secret()).count(cell => cell)
  expect percent(tab) == "0%"
  expect tab.texts(css(".count")) == ["{wanted} missed", "0 spilled"]
}

test "the grid shows missed cells in blue, and spilled ones in orange" {
  tab = open_game()
  drag(tab, (170, 230), (-400, 0))
  tab.click("Show cells")
  expect color_at(tab, "#plant", 390, 590) == blue
  expect color_at(tab, "#plant", -390, 10) == orange
  tab.click("Show cells")
  expect color_at(tab, "#plant", 390, 590).a == 0
}

test "the percentage and its meter follow from the counts that are shown" {
  tab = open_game()
  counts = tab.texts(css(".count")).filter_map(text => text.cut(' ').0.to_int())
  (missed, spilled) = (counts[0], counts[1])
  wanted = cells_of(Species.cauliflower.secret()).count(cell => cell)
  expected = 100 * (wanted - missed) / (wanted + spilled)
  expect missed > 0 and spilled > 0 and percent(tab) == "{expected}%"
  filled = tab.bounding_box(css(".fill")).width / tab.bounding_box(css(".meter")).width
  expect filled.is_near(F64(expected) / 100.0, 0.002)
}

test "a win on the last plant, or on a challenge, leads to the greenhouse" {
  set_time_limit(120s)
  (address, key, copies) = each<(Text, Text, Arrangement)>(
    ("/?plant=kale", "kale", Species.kale.secret()),
    ("/?challenge={fern_code}", fern_code, fern_copies),
  )

  tab = open_game(address)
  expect tab.count(css(".scoreboard a")) == 0
  place(tab, key, copies)
  expect tab.texts(css(".scoreboard a")) == ["Grow your own"]
  tab.click(css(".scoreboard a"))
  expect tab.address() == "/?plant=greenhouse" and tab.texts(css("h2")) == ["Greenhouse"]
}

test "a match of 88% earns one star, which stays when every copy is removed" {
  set_time_limit(120s)
  tab = open_with("fern", fern_copies + [Placement { x: -15, y: 130, size: 39, turn: -58 }])
  tab.click(button("Shrink"))
  expect percent(tab) == "88%" and stars_of(tab, "fern") == "1 star"
  expect tab.texts(css("#verdict")) == ["It took root! 90% earns a second star."]
  expect tab.count(css(".bare")) == 0

  tab.click("Copy 1")
  tab.click(button("Remove"))
  for _ in 0..3 { tab.press("backspace") }
  expect percent(tab) == "0%" and stars_of(tab, "fern") == "1 star"
  expect tab.texts(css(".bare")) == ["Nothing grows here yet. Add a copy."]
}

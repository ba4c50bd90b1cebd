import test_tabs { TestColor, css }
import ../helpers { color_at, drag, open_game, percent, solve_cauliflower }
import ../rules/grid { cells_of }
import ../rules/species { Species }

with test_tabs

test "dragging the two stray florets home wins" {
  tab = open_game()
  expect tab.texts(css("#verdict")) == ["Reach 80% to win."] and tab.count(css(".earned")) == 0
  solve_cauliflower(tab)
  expect percent(tab) == "100%"
  expect tab.texts(css(".count")) == ["0 missed", "0 spilled"]
  expect tab.texts(css("#verdict")) == ["Best in show!"] and tab.count(css(".earned")) == 3
}

test "with no copies, every cell of the target is missed" {
  tab = open_game()
  for _ in 0..5 { tab.click("Remove") }
  wanted = cells_of(Species.cauliflower.secret()).count(cell => cell)
  expect percent(tab) == "0%"
  expect tab.texts(css(".count")) == ["{wanted} missed", "0 spilled"]
}

test "the grid shows missed cells in blue, and spilled ones in orange" {
  tab = open_game()
  drag(tab, (170, 230), (-400, 0))
  tab.click("Show cells")
  expect color_at(tab, "#plant", 390, 590) == TestColor { r: 0x5a, g: 0xb8, b: 0xff, a: 255 }
  expect color_at(tab, "#plant", -390, 10) == TestColor { r: 0xff, g: 0x8a, b: 0x4c, a: 255 }
  tab.click("Show cells")
  expect color_at(tab, "#plant", 390, 590).a == 0
}

test "the percentage and its meter follow from the counts that are shown" {
  tab = open_game()
  counts = tab.texts(css(".count")).filter_map(text => text.cut(' ').0.to_int())
  (missed, spilled) = (counts[0], counts[1])
  wanted = cells_of(Species.cauliflower.secret()).count(cell => cell)
  expected = 100 * (wanted - missed) / (wanted + spilled)
  expect missed > 0 and spilled > 0 and percent(tab) == "{expected}%"
  filled = tab.bounding_box(css(".fill")).width / tab.bounding_box(css(".meter")).width
  expect filled.is_near(F64(expected) / 100.0, 0.002)
}

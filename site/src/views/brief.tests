import test_tabs { TestColor, css }
import ../helpers { choose, color_at, drag, open_game, percent }

with test_tabs

test "a hint marks a missing copy without changing the score, and goes once that's in place" {
  tab = open_game()
  before = percent(tab)
  tab.click("Hint")

  // Copy 5 is the nearest to both gaps. It's 291 from the upper one, and 259 from the lower.
  expect tab.texts(css(".hint")) == ["A copy fits between the pink rings: size 47%, turn 35°."]
  expect percent(tab) == before
  drag(tab, (170, 230), (-400, 0))
  expect color_at(tab, "#board", 170, 427) == TestColor { r: 0xff, g: 0x2d, b: 0x95, a: 255 }
  drag(tab, (-400, 0), (130, 370))
  expect tab.count(css(".hint")) == 0
}

test "a hint can be put away, and doesn't follow the player to another plant" {
  tab = open_game()
  tab.click("Hint")
  tab.click("Hint")
  expect tab.count(css(".hint")) == 0
  tab.click("Hint")
  choose(tab, "Fern")
  expect tab.count(css(".hint")) == 0
}

import test_tabs { css }
import ./helpers { open_game, percent, solve_cauliflower }

with test_tabs

test "the page fits a phone, a tablet and a laptop, and a win doesn't move the board" {
  set_time_limit(120s)
  tab = open_game()
  tab.resize(each(340, 390, 820, 1280), 900)
  board = tab.bounding_box(css("#board"))
  tab.click("Hint")
  solve_cauliflower(tab)
  expect percent(tab) == "100%"
  expect tab.bounding_box(css("#board")) == board
  expect not tab.bounding_box("Next plant").overlaps(board)
  expect not tab.overflows_horizontally(css("html"))
}

test "pressing things at random breaks nothing" {
  set_time_limit(120s)
  tab = open_game()
  tab.set_frame_rate(2)
  tab.run_random_steps(60)
}

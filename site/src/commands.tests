import test_tabs
import ./helpers { open_game, percent }
import ./rules/challenge { Challenge }
import ./rules/placement { Placement }

with test_tabs

test "the keys alone win a challenge whose thin plant needs an exact foot" {
  set_time_limit(120s)
  secret = Placement { x: 91, y: 86, size: 89, turn: -12 }
  tab = open_game("/?challenge={Challenge { secret: [secret], coloring: :teal }.code()}")

  // The second copy starts at (130, 240), with a size of 55 and a turn of 20.
  presses = [
    ("n", 1), ("delete", 1), ("left", 10), ("shift+right", 1), ("down", 39), ("shift+up", 2),
    ("w", 34), ("q", 32),
  ]

  for (key, times) in presses {
    for _ in 0..times { tab.press(key) }
  }

  expect percent(tab) == "100%"
}

import test_tabs { wait }
import ../helpers { color_at, is_painted, open_game }

test "at rest, the same copies grow the same plant whatever the target is" with test_tabs {
  // These two open with the same seedling, and have the same colors.
  (first, second) = (open_game("/?plant=romanesco"), open_game("/?plant=fiddlehead"))
  wait(1s)
  expect is_painted(first, "#plant", 130, 240) and not is_painted(first, "#plant", 0, 750)
  for y in 0..900 by 120 {
    expect color_at(first, "#plant", 130, y) == color_at(second, "#plant", 130, y)
  }
}

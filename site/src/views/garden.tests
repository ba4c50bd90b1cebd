import test_tabs { css, wait }
import ../helpers { color_at, is_painted, open_game }

test "at rest, the same copies grow the same plant whatever the target is" with test_tabs {
  // These two open with the same seedling, and have the same colors.
  (first, second) = (open_game("/?plant=romanesco"), open_game("/?plant=fiddlehead"))
  wait(1s)
  expect is_painted(first, "#plant", 130, 240) and not is_painted(first, "#plant", 0, 750)
  for y in 0..900 by 120 {
    expect color_at(first, "#plant", 130, y) == color_at(second, "#plant", 130, y)
  }
}

test "Regrow and the growth slider are clear of the garden's picture" with test_tabs {
  tab = open_game()
  for width in [390, 700, 1280] {
    tab.resize(width, 800)
    picture = tab.bounding_box(css("#plant"))
    for control in ["Regrow", "Repeats", css("#repeats")] {
      expect not tab.bounding_box(control).overlaps(picture)
    }
  }
}

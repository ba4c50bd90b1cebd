import test_tabs { css, role }
import ../helpers { copy_count, open_game }

test "the help gives the rules and the keys, which do nothing while it's open" with test_tabs {
  tab = open_game()
  tab.click("How to play")
  expect tab.has_text(role(:dialog), "Match 80% to win.") and tab.has_text(css("dl"), "Mirror")
  expect tab.has_text(role(:dialog), "Settle a near miss.") and tab.has_text(css("dl"), "Settle")
  tab.press("a")
  tab.click("Close")
  expect copy_count(tab) == 5
}

// Each puzzle's copies and stars outlast a reload or a visit.
import test_tabs { css }
import ../helpers {
  button, choose, open_game, percent, pull, readings, solve_cauliflower, stars_of,
}

with test_tabs

test "a win earns stars that outlast starting over, and leads to the next plant" {
  tab = open_game()
  expect not tab.is_visible("Next plant") and stars_of(tab, "cauliflower") == "0 stars"
  solve_cauliflower(tab)
  tab.click("Next plant")
  expect tab.texts(css("h2")) == ["Broccoli"]
  choose(tab, "Cauliflower")
  expect percent(tab) == "100%"
  tab.click(button("Start over"))
  tab.reload()
  expect not tab.is_visible("Next plant")
  expect stars_of(tab, "cauliflower") == "3 stars" and stars_of(tab, "broccoli") == "0 stars"
}

test "a reload keeps finished changes, but not a drag that's under way" {
  tab = open_game()
  tab.type("Turn", "0")
  pull(tab, (170, 630), (425, 230))
  expect readings(tab) == ["30%", "90°"]
  tab.reload()
  expect readings(tab) == ["47%", "0°"]
}

test "a damaged record costs no other puzzle anything" {
  set_time_limit(120s)
  tab = open_game()
  solve_cauliflower(tab)
  tab.store(:local, "progress/fern", `{"copies":[{"x":0,"y":0,"size":100}],"best":100}`)
  tab.reload()
  expect percent(tab) == "100%" and stars_of(tab, "cauliflower") == "3 stars"
  choose(tab, "Fern")
  expect readings(tab) == ["55%", "20°"] and stars_of(tab, "fern") == "0 stars"
}

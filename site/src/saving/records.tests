// Progress that earlier versions saved, and progress that can't be saved.
import test_tabs
import ../helpers {
  button, choose, copy_count, journal_of, not_saved, open_game, percent, readings, recorded_copies,
  solve_cauliflower, stars_of,
}
import ../rules/arrangement { seedling }
import ../rules/placement { Placement }
import ../rules/samples { fern_copies }

with test_tabs

test "an earlier version's copies and stars stay as each puzzle is played on" {
  set_time_limit(120s)
  tab = open_game("/?plant=kelp")
  tab.store(:local, "journal", journal_of([
    ("fern", fern_copies, 100),
    ("kelp", seedling[..1], 91),
  ]))
  tab.reload()
  tab.click("Add a copy")
  tab.reload()
  expect copy_count(tab) == 2 and stars_of(tab, "kelp") == "2 stars"
  choose(tab, "Fern")
  expect percent(tab) == "100%" and stars_of(tab, "fern") == "3 stars"
}

test "an older page that's still open changes only the puzzle that it plays" {
  set_time_limit(120s)
  tab = open_game("/?plant=fern")
  tab.store(:local, "journal", journal_of([("fern", fern_copies, 100), ("kelp", seedling, 91)]))
  tab.click("Add a copy")
  tab.store(:local, "journal", journal_of([("fern", fern_copies, 100), ("kelp", [], 91)]))
  expect copy_count(tab) == 4
  tab.reload()
  expect copy_count(tab) == 4
  choose(tab, "Zigzag kelp")
  expect copy_count(tab) == 0
}

test "a damaged record costs no other puzzle anything" {
  set_time_limit(120s)
  tab = open_game()
  solve_cauliflower(tab)
  tab.store(:local, "progress/fern", `{"copies":[{"x":0,"y":0,"size":100}],"best":100}`)
  tab.reload()
  expect percent(tab) == "100%" and stars_of(tab, "cauliflower") == "3 stars"
  choose(tab, "Fern")
  expect readings(tab) == ["55%", "20°"] and stars_of(tab, "fern") == "0 stars"
}

test "a win that couldn't be saved outlasts other puzzles' saves, and is warned of until it's saved" {
  set_time_limit(120s)
  tab = open_game()
  tab.set_storage_full(true)
  solve_cauliflower(tab)
  tab.set_storage_full(false)
  open_game("/?plant=kelp").press("a")
  choose(tab, "Fern")
  tab.press("a")
  choose(tab, "Cauliflower")
  expect percent(tab) == "100%" and tab.is_visible(not_saved)
  tab.press("delete")
  expect not tab.is_visible(not_saved)
  tab.reload()
  expect copy_count(tab) == 4 and stars_of(tab, "cauliflower") == "3 stars"
}

test "a damaged record falls back on an earlier version's copies and stars, which can be played on" {
  set_time_limit(120s)
  tab = open_game("/?plant=fern")
  placed = Placement { x: 0, y: 100, size: 70, turn: 5 }
  tab.store(:local, "journal", journal_of([("fern", [placed], 91)]))
  tab.store(:local, "progress/fern", `{`)
  tab.reload()
  expect copy_count(tab) == 1 and readings(tab) == ["70%", "5°"]
  expect stars_of(tab, "fern") == "2 stars"
  tab.click(button("Enlarge"))
  tab.reload()
  expect readings(tab) == ["71%", "5°"] and stars_of(tab, "fern") == "2 stars"
  expect recorded_copies(tab, "fern") == [Placement { x: 0, y: 100, size: 71, turn: 5 }]
}

// When storage runs short, steps give way first. If that isn't enough, the page says so.
import test_tabs { BrowserTab }
import ../helpers {
  button, choose, copy_count, not_saved, open_game, percent, pull, readings, recorded_copies,
  solve_cauliflower, stars_of, stored_texts, take_steps, undo_all,
}

with test_tabs

// Fills Chromium's 5 MB, but for about this many bytes.
fn leave_room(tab: BrowserTab, room: Int) {
  // The tests' own browser takes a little over 100 bytes.
  used = 150 + stored_texts(tab).map((name, text) => name.size + text.size).sum()
  tab.store(:local, "filler", "x".repeat(5 * 1024 * 1024 - used - room))
}

test "when storage runs short, other plants' steps give way to copies, stars and new steps" {
  set_time_limit(120s)
  tab = open_game("/?plant=fern")
  take_steps(tab, 20)
  leave_room(tab, 100)
  choose(tab, "Cauliflower")
  solve_cauliflower(tab)
  expect not tab.is_visible(not_saved)
  tab.reload()
  expect stars_of(tab, "cauliflower") == "3 stars" and undo_all(tab) == 2
  choose(tab, "Fern")
  expect readings(tab) == ["75%", "20°"] and tab.is_disabled(button("Undo"))
}

test "when storage runs short, a plant's own steps give way to its copies, the oldest first" {
  set_time_limit(120s)
  tab = open_game("/?plant=fern")
  take_steps(tab, 20)
  leave_room(tab, 100)
  for _ in 0..5 { tab.click("Add a copy") }
  expect not tab.is_visible(not_saved)
  tab.reload()
  expect copy_count(tab) == 7
  tab.click(button("Undo"))
  expect copy_count(tab) == 6 and undo_all(tab) < 24
}

test "steps that gave way don't let a save of another puzzle end a drag" {
  set_time_limit(120s)
  tab = open_game("/?plant=fern")
  take_steps(tab, 20)
  leave_room(tab, 100)
  for _ in 0..5 { tab.click("Add a copy") }
  pull(tab, (0, 400), (0, 500))
  tab.store(:local, "filler", none)
  open_game("/?plant=kelp").press("a")
  tab.pointer_up()
  expect recorded_copies(tab, "fern")?.get(2)?.y == 500
}

test "with no storage at all, the page says so, and Undo still works" {
  tab = open_game("/?plant=fern")
  tab.set_storage_full(true)
  take_steps(tab, 2)
  expect tab.is_visible(not_saved) and undo_all(tab) == 2
}

test "a win that couldn't be saved outlasts other puzzles' saves, and is warned of until it's saved" {
  set_time_limit(120s)
  tab = open_game()
  tab.set_storage_full(true)
  solve_cauliflower(tab)
  tab.set_storage_full(false)
  open_game("/?plant=kelp").press("a")
  choose(tab, "Fern")
  tab.press("a")
  choose(tab, "Cauliflower")
  expect percent(tab) == "100%" and tab.is_visible(not_saved)
  tab.press("delete")
  expect not tab.is_visible(not_saved)
  tab.reload()
  expect copy_count(tab) == 4 and stars_of(tab, "cauliflower") == "3 stars"
}

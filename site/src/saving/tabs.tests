// Tabs that are open together take turns here. In races.tests they save at the same moment.
import json
import random
import test_tabs
import ../helpers {
  button, choose, copy_count, open_game, point_at, pull, readings, recorded_copies,
}
import ../rules/arrangement { seedling }
import ../rules/puzzle { greenhouse }
import ../rules/trail { Trail }

with test_tabs

test "tabs that are open together keep each other's work" {
  (first, second, idle) = (open_game(), open_game("/?plant=fern"), open_game())
  first.click(button("Remove"))
  second.click("Add a copy")
  idle.click("Copy 1")
  idle.reload()
  expect copy_count(idle) == 4
  choose(idle, "Fern")
  expect copy_count(idle) == 3
}

test "a nudge in a tab that was left open doesn't erase the plant that was grown in another" {
  set_time_limit(120s)
  (forgotten, busy) = (open_game("/?plant=greenhouse"), open_game("/?plant=greenhouse"))
  for _ in 0..4 { busy.click("Add a copy") }
  busy.close()
  forgotten.press("left")
  forgotten.reload()
  expect copy_count(forgotten) == 7
}

test "another tab's change can be undone and redone, and its other plants don't end a drag" {
  set_time_limit(120s)
  (first, second) = (open_game(), open_game())
  second.click(button("Remove"))
  first.click(button("Undo"))
  expect [first, second].map(copy_count) == [5, 5]
  first.click(button("Redo"))
  expect [first, second].map(copy_count) == [4, 4]

  choose(second, "Fern")
  first.click("Copy 3")
  pull(first, (0, 828), (255, 420))
  second.press("a")
  point_at(first, -255, 420)
  first.pointer_up()
  expect readings(first) == ["30%", "-90°"]
}

// A tab that wakes up hears of many changes as one.
test "a tab takes up another's steps even if they led back to the same copies" {
  tab = open_game("/?plant=greenhouse")
  tab.click("Mirror")
  (start, mirrored) = (greenhouse.opening, recorded_copies(tab, "greenhouse") else [])
  theirs = Trail { steps: [start, mirrored, seedling], copies: mirrored }
  tab.store(:local, "trail/greenhouse", json.encode(theirs))
  tab.click("Add a copy")
  tab.reload()
  for _ in 0..2 { tab.click(button("Undo")) }
  expect recorded_copies(tab, "greenhouse") == seedling
}

type Turn = add | remove | mirror | reload | switch_plant

test "however tabs take turns, each plant has one arrangement that they all show and change" {
  set_time_limit(120s)
  var rng = random.new(each(1, 2))
  titles = ["Fern", "Greenhouse"]
  tabs = List.filled_by(3, _ => open_game("/?plant=fern"))

  // Which plant each tab is on, and how many copies each plant should have.
  var plants = [0, 0, 0], counts = [2, 3]
  for _ in 0..25 {
    actor = rng.below(tabs.size)
    (tab, plant) = (tabs[actor], plants[actor])
    match Turn.all[rng.below(Turn.all.size)] {
      :add => {
        tab.press("a")
        counts[plant] = min(counts[plant] + 1, 8)
      }
      :remove => {
        tab.press("delete")
        counts[plant] = max(counts[plant] - 1, 0)
      }
      :mirror => tab.press("m")
      :reload => tab.reload()
      :switch_plant => {
        plants[actor] = 1 - plant
        choose(tab, titles[1 - plant])
      }
    }

    expect tabs.map(copy_count) == plants.map(shown => counts[shown])
  }
}

import random
import test_tabs { css }
import ./helpers {
  button, choose, copy_count, journal_of, open_game, percent, point_at, pull, readings,
  recorded_copies, solve_cauliflower, stars_of,
}
import ./rules/placement { Placement }
import ./rules/puzzle { greenhouse }

with test_tabs

test "a win earns stars that outlast starting over, and leads to the next plant" {
  tab = open_game()
  expect not tab.is_visible("Next plant") and stars_of(tab, "cauliflower") == "0 stars"
  solve_cauliflower(tab)
  tab.click("Next plant")
  expect tab.texts(css("h2")) == ["Broccoli"]
  choose(tab, "Cauliflower")
  expect percent(tab) == "100%"
  tab.click(button("Start over"))
  tab.reload()
  expect not tab.is_visible("Next plant")
  expect stars_of(tab, "cauliflower") == "3 stars" and stars_of(tab, "broccoli") == "0 stars"
}

test "a reload keeps finished changes, but not a drag that's under way" {
  tab = open_game()
  tab.type("Turn", "0")
  pull(tab, (170, 630), (425, 230))
  expect readings(tab) == ["30%", "90°"]
  tab.reload()
  expect readings(tab) == ["47%", "0°"]
}

test "tabs that are open together keep each other's work" {
  (first, second, idle) = (open_game(), open_game("/?plant=fern"), open_game())
  first.click(button("Remove"))
  second.click("Add a copy")
  idle.click("Copy 1")
  idle.reload()
  expect copy_count(idle) == 4
  choose(idle, "Fern")
  expect copy_count(idle) == 3
}

test "a nudge in a tab that was left open doesn't erase the plant that was grown in another" {
  set_time_limit(120s)
  (forgotten, busy) = (open_game("/?plant=greenhouse"), open_game("/?plant=greenhouse"))
  for _ in 0..4 { busy.click("Add a copy") }
  busy.close()
  forgotten.press("left")
  forgotten.reload()
  expect copy_count(forgotten) == 7
}

test "another tab's change can be undone and redone, and its other plants don't end a drag" {
  set_time_limit(120s)
  (first, second) = (open_game(), open_game())
  second.click(button("Remove"))
  first.click(button("Undo"))
  expect [first, second].map(copy_count) == [5, 5]
  first.click(button("Redo"))
  expect [first, second].map(copy_count) == [4, 4]

  choose(second, "Fern")
  first.click("Copy 3")
  pull(first, (0, 828), (255, 420))
  second.press("a")
  point_at(first, -255, 420)
  first.pointer_up()
  expect readings(first) == ["30%", "-90°"]
}

type Turn = add | remove | mirror | reload | switch_plant

test "however tabs take turns, each plant has one arrangement that they all show and change" {
  set_time_limit(120s)
  var rng = random.new(each(1, 2))
  titles = ["Fern", "Greenhouse"]
  tabs = List.filled_by(3, _ => open_game("/?plant=fern"))

  // Which plant each tab is on, and how many copies each plant should have.
  var plants = [0, 0, 0], counts = [2, 3]
  for _ in 0..25 {
    actor = rng.below(tabs.size)
    (tab, plant) = (tabs[actor], plants[actor])
    match Turn.all[rng.below(Turn.all.size)] {
      :add => {
        tab.press("a")
        counts[plant] = min(counts[plant] + 1, 8)
      }
      :remove => {
        tab.press("delete")
        counts[plant] = max(counts[plant] - 1, 0)
      }
      :mirror => tab.press("m")
      :reload => tab.reload()
      :switch_plant => {
        plants[actor] = 1 - plant
        choose(tab, titles[1 - plant])
      }
    }

    expect tabs.map(copy_count) == plants.map(shown => counts[shown])
  }
}

test "a saved copy that's as large as the whole is refused" {
  tab = open_game("/?plant=fern")
  journal = journal_of([("fern", [Placement { x: 0, y: 100, size: 90 }], 0)])
  tab.store(:local, "journal", journal)
  tab.reload()
  expect readings(tab) == ["90%", "0°"]
  tab.store(:local, "journal", journal.replace(`"size":90`, `"size":100`))
  tab.reload()
  expect readings(tab) == ["55%", "20°"]
}

test "Undo brings back a plant that was replaced before a visit and a reload" {
  set_time_limit(120s)
  tab = open_game("/?plant=greenhouse")
  tab.click("Add a copy")
  grown = recorded_copies(tab, "greenhouse")
  for _ in 0..3 { tab.click("Surprise me") }
  choose(tab, "Fern")
  choose(tab, "Greenhouse")
  tab.reload()
  expect tab.is_enabled(button("Undo"))
  for _ in 0..3 { tab.click(button("Undo")) }
  expect copy_count(tab) == 4 and recorded_copies(tab, "greenhouse") == grown
  tab.click(button("Undo"))
  expect recorded_copies(tab, "greenhouse") == greenhouse.opening
    and tab.is_disabled(button("Undo"))
  choose(tab, "Fern")
  expect tab.is_disabled(button("Undo"))
}

// Settle, from its button to the board. In these tests its search takes 10 ms of the page's time.
import json
import test_tabs { css, role, wait }
import ./helpers {
  button, choose, drag, open_game, open_with, percent, place, pull, recorded_copies, selected,
  settle_and_wait, settle_text, stars_of,
}
import ./rules/arrangement { Arrangement }
import ./rules/grid { cells_of }
import ./rules/placement { Placement, fresh_copy }
import ./rules/progress { Record }
import ./rules/samples { fern_copies, reversed_fern_code, slipped_fern }
import ./rules/score { judge, stars_for }
import ./rules/settle { settle }

with test_tabs

const speck = Placement { x: 0, y: 0, size: 10 }

test "Settle wins the slipped fern, as one step that outlasts a reload, and its stars stay" {
  set_time_limit(120s)
  tab = open_with("fern", slipped_fern)
  tab.click("Copy 2")
  tab.click("Settle")
  expect tab.is_visible("Stop") and percent(tab) == "55%" and settle_text(tab) == ""
  wait(50ms)
  ends = recorded_copies(tab, "fern") else panic("the fern has saved copies")
  now = judge(cells_of(fern_copies), ends).percent()
  stars = stars_for(now).with_noun("star", "stars")
  expect now >= 80
    and percent(tab) == "{now}%"
    and settle_text(tab) == "Settled from 55% to {now}%."
  expect stars_of(tab, "fern") == stars and selected(tab) == "2" and tab.is_enabled("Settle")

  tab.reload()
  tab.click(button("Undo"))
  expect recorded_copies(tab, "fern") == slipped_fern and tab.is_disabled(button("Undo"))
  expect stars_of(tab, "fern") == stars
}

test "the slipped fern settles alike in reverse, and on a challenge with the fern's silhouette" {
  set_time_limit(120s)
  ends = settle(cells_of(fern_copies), slipped_fern)
  reversed = open_with("fern", slipped_fern.reversed())
  reversed.press("f")
  wait(50ms)
  expect recorded_copies(reversed, "fern") == ends.reversed()

  tab = open_game("/?challenge={reversed_fern_code}")
  place(tab, reversed_fern_code, slipped_fern)
  settle_and_wait(tab)
  expect recorded_copies(tab, reversed_fern_code) == ends
}

test "if nothing fits better, Settle says so, and the copies, Undo and Redo stay" {
  set_time_limit(120s)
  tab = open_with("cauliflower", [speck])
  tab.click("Add a copy")
  tab.click(button("Undo"))
  settle_and_wait(tab)
  expect percent(tab) == "0%" and settle_text(tab) == "Nothing nearby fits better."
  expect recorded_copies(tab, "cauliflower") == [speck] and tab.is_disabled(button("Undo"))
  tab.click(button("Redo"))
  expect recorded_copies(tab, "cauliflower") == [speck, fresh_copy] and settle_text(tab) == ""
}

test "Settle's message outlasts a choice of copy, goes at the next change, and doesn't come back" {
  set_time_limit(120s)
  tab = open_with("fern", slipped_fern)
  settle_and_wait(tab)
  tab.click("Copy 1")
  drag(tab, (15, 90), (15, 90))
  expect settle_text(tab).starts_with("Settled from 55%")
  pull(tab, (15, 90), (200, 400))
  expect settle_text(tab) == ""
  tab.press("escape")
  expect settle_text(tab) == ""
}

type Occasion = perfect | bare | dragging | greenhouse

test "there's no settling at 100%, with no copies, during a drag or in the greenhouse" {
  set_time_limit(120s)
  occasion = each(Occasion.all)
  (plant, copies): (Str, Arrangement) = match occasion {
    :perfect => ("fern", fern_copies)
    :bare => ("fern", [])
    :dragging => ("fern", slipped_fern)
    :greenhouse => ("greenhouse", slipped_fern)
  }

  tab = open_with(plant, copies)
  if occasion == :dragging { pull(tab, (23, 84), (23, 84)) }
  expect if occasion == :greenhouse {
    not tab.is_visible("Settle")
  } else {
    tab.is_disabled("Settle")
  }

  tab.press("f")
  expect not tab.is_visible("Stop")
  wait(1s)
  expect recorded_copies(tab, plant) == copies and settle_text(tab) == ""
}

test "a hint goes when Settle moves the copies, and stays when it moves none" {
  set_time_limit(120s)
  (plant, copies, hints_left) =
    each<(Str, Arrangement, Int)>(("fern", slipped_fern, 0), ("cauliflower", [speck], 1))
  tab = open_with(plant, copies)
  tab.click("Hint")
  settle_and_wait(tab)
  expect tab.count(css(".hint")) == hints_left
}

const nudged_fern: Arrangement = slipped_fern[..2] + [slipped_fern[2].moved(-1, 0)]

type Interruption = stop | key | escape | drag | nudge | nudge_and_undo | other_tab | visit | leave

test "whatever ends Settle, it never lands later, and the player's own change is kept" {
  set_time_limit(120s)
  interruption = each(Interruption.all)
  tab = open_with("fern", slipped_fern)
  other = if interruption == :other_tab { open_game("/?plant=fern") } else { tab }
  tab.click("Settle")
  expect tab.is_visible("Stop")
  match interruption {
    :stop => tab.click("Stop")
    :key => tab.press("f")
    :escape => tab.press("escape")
    :drag => drag(tab, (23, 84), (23, 84))
    :nudge | :other_tab => other.click(button("Move left"))
    :nudge_and_undo => {
      tab.press("shift+left")
      tab.click(button("Undo"))
    }
    :visit => choose(tab, "Zigzag kelp")
    :leave => tab.fire_event(css("body"), "pagehide")
  }

  expect not tab.is_visible("Stop")
  wait(10s)
  is_changed = interruption is :nudge | :other_tab
  expect recorded_copies(tab, "fern") == if is_changed { nudged_fern } else { slipped_fern }
  expect settle_text(tab) == "" and tab.is_enabled(button("Undo")) == is_changed
  expect recorded_copies(tab, "kelp") is none
  expect stars_of(tab, "fern") == "0 stars" and stars_of(tab, "kelp") == "0 stars"
}

test "Settle doesn't follow the player to a plant that has the very same copies, or back again" {
  set_time_limit(120s)
  tab = open_game("/?plant=fern")
  tab.click("Settle")
  choose(tab, "Zigzag kelp")
  if each(false, true) { tab.back() }
  wait(10s)
  expect tab.stored_keys(:local) == [] and settle_text(tab) == ""
}

test "a press of Settle after a change settles the changed copies" {
  set_time_limit(120s)
  tab = open_with("fern", slipped_fern)
  for key in ["f", "shift+left", "f"] { tab.press(key) }
  wait(10s)
  expect recorded_copies(tab, "fern") == settle(cells_of(fern_copies), nudged_fern)
  tab.click(button("Undo"))
  expect recorded_copies(tab, "fern") == nudged_fern
}

test "Settle goes on through a held F, a hint, a choice of copy and another tab's other plant" {
  set_time_limit(120s)
  (tab, other) = (open_with("fern", slipped_fern), open_game("/?plant=kelp"))
  tab.key_down("f")
  tab.key_repeat("f")
  tab.key_up("f")
  tab.click("Hint")
  tab.click("Copy 2")
  other.press("a")
  expect tab.is_visible("Stop")
  wait(50ms)
  expect settle_text(tab).starts_with("Settled from 55%") and selected(tab) == "2"
}

test "if two tabs settle one plant at once, it's shifted once" {
  set_time_limit(120s)
  tabs = [open_with("fern", slipped_fern), open_game("/?plant=fern")]
  for tab in tabs { tab.click("Settle") }
  wait(10s)
  expect recorded_copies(tabs[0], "fern") == settle(cells_of(fern_copies), slipped_fern)
  expect percent(tabs[0]) == percent(tabs[1])
  tabs[1].click(button("Undo"))
  expect tabs.map(percent) == ["55%", "55%"] and tabs[0].is_disabled(button("Undo"))
}

test "Settle doesn't overwrite another tab's change that this one hasn't heard of" {
  set_time_limit(120s)
  tab = open_with("fern", slipped_fern)
  tab.click("Settle")
  theirs = Record { copies: nudged_fern, best: 0 }
  tab.store(:local, "progress/fern", json.encode(theirs), is_heard: false)
  wait(10s)
  expect recorded_copies(tab, "fern") == nudged_fern and settle_text(tab) == ""
}

test "Settle still lands when nothing can be saved" {
  set_time_limit(120s)
  tab = open_with("fern", slipped_fern)
  tab.set_storage_full(true)
  tab.press("shift+left")
  settle_and_wait(tab)
  ends = settle(cells_of(fern_copies), nudged_fern)
  expect percent(tab) == "{judge(cells_of(fern_copies), ends).percent()}%"
  expect settle_text(tab).starts_with("Settled")
}

test "Start over ends Settle, even on a board that hasn't been touched" {
  set_time_limit(120s)
  tab = open_game()
  tab.click("Settle")
  tab.click(button("Start over"))
  wait(10s)
  expect percent(tab) == "69%" and settle_text(tab) == ""
}

test "Escape ends Settle while a tooltip is showing" {
  set_time_limit(120s)
  tab = open_with("fern", slipped_fern)
  tab.hover(button("Move left"))
  wait(1s)
  expect tab.is_visible(role(:tooltip))
  for key in ["f", "escape"] { tab.press(key) }
  wait(10s)
  expect percent(tab) == "55%" and settle_text(tab) == ""
}

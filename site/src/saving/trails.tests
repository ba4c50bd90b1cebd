// The steps to undo outlast a reload or a visit, unless storage runs short.
import random
import test_tabs { BrowserTab }
import ../helpers {
  button, choose, copy_count, journal_of, not_saved, open_game, pull, readings, recorded_copies,
  solve_cauliflower, stars_of, stored_texts,
}
import ../rules/arrangement { Arrangement, seedling }
import ../rules/placement { Placement }
import ../rules/puzzle { greenhouse }
import ../rules/samples { twins_code }

with test_tabs

type Deed = add | remove | nudge | replace | undo | reload | visit

// `past` has what Undo should bring back, with the latest last.
type Plot { key: Text, address: Text, copies: Arrangement, past: List<Arrangement> = [] }

fn Plot.undo_in(edit self, tab: BrowserTab) {
  @copies = @past.pop() else return
  tab.click(button("Undo"))
  expect recorded_copies(tab, @key) == @copies and copy_count(tab) == @copies.size
}

test "whatever two tabs do, each puzzle's Undo retraces its own steps, one at a time" {
  set_time_limit(120s)
  var rng = random.new(each(1, 2, 3))
  var plots = [
    Plot { key: "greenhouse", address: "/?plant=greenhouse", copies: greenhouse.opening },
    Plot { key: "fern", address: "/?plant=fern", copies: seedling },
    Plot { key: twins_code, address: "/?challenge={twins_code}", copies: seedling },
  ]

  tabs = List.filled_by(2, _ => open_game("/?plant=greenhouse"))
  var shown = [0, 0]
  for _ in 0..45 {
    actor = rng.below(tabs.size)
    (tab, at) = (tabs[actor], shown[actor])
    match Deed.all[rng.below(Deed.all.size)] {
      :add => tab.press("a")
      :remove => tab.press("delete")

      // This is one step, though the other tab hears of three changes.
      :nudge => for key in ["left", "left", "up", "n"] { tab.press(key) }
      :replace => tab.click(button(if at == 0 { "Surprise me" } else { "Start over" }))
      :undo => plots[at].undo_in(tab)
      :reload => tab.reload()
      :visit => {
        shown[actor] = rng.below(plots.size)
        tab.visit(plots[shown[actor]].address)
      }
    }

    edit plot = plots[at]
    if recorded_copies(tab, plot.key) is some(copies) and copies != plot.copies {
      plot.past.push(replace(edit plot.copies, copies))
    }

    expect tabs.map(it => it.is_enabled(button("Undo")))
      == shown.map(i => not plots[i].past.is_empty())
  }

  for edit plot in plots {
    tabs[0].visit(plot.address)
    while not plot.past.is_empty() { plot.undo_in(tabs[0]) }
    expect tabs[0].is_disabled(button("Undo"))
  }
}

// Each step makes the selected copy 1% larger.
fn take_steps(tab: BrowserTab, count: Int) {
  for _ in 0..count {
    tab.press("w")
    tab.click("Copy 2")
  }
}

fn undo_all(tab: BrowserTab) -> Int {
  var count = 0
  while tab.is_enabled(button("Undo")) {
    tab.click(button("Undo"))
    count += 1
  }

  count
}

test "a reload keeps the last 30 steps, and until then Undo goes further back" {
  set_time_limit(120s)
  tab = open_game("/?plant=fern")
  take_steps(tab, 32)
  reloads = each(true, false)
  if reloads { tab.reload() }
  expect (undo_all(tab), readings(tab)[0]) == if reloads { (30, "57%") } else { (32, "55%") }
}

// Fills Chromium's 5 MB, but for about this many bytes.
fn leave_room(tab: BrowserTab, room: Int) {
  // The tests' own browser takes a little over 100 bytes.
  used = 150 + stored_texts(tab).map((name, text) => name.size + text.size).sum()
  tab.store(:local, "filler", "x".repeat(5 * 1024 * 1024 - used - room))
}

test "when storage runs short, other plants' steps give way to copies, stars and new steps" {
  set_time_limit(120s)
  tab = open_game("/?plant=fern")
  take_steps(tab, 20)
  leave_room(tab, 100)
  choose(tab, "Cauliflower")
  solve_cauliflower(tab)
  expect not tab.is_visible(not_saved)
  tab.reload()
  expect stars_of(tab, "cauliflower") == "3 stars" and undo_all(tab) == 2
  choose(tab, "Fern")
  expect readings(tab) == ["75%", "20°"] and tab.is_disabled(button("Undo"))
}

test "when storage runs short, a plant's own steps give way to its copies, the oldest first" {
  set_time_limit(120s)
  tab = open_game("/?plant=fern")
  take_steps(tab, 20)
  leave_room(tab, 100)
  for _ in 0..5 { tab.click("Add a copy") }
  expect not tab.is_visible(not_saved)
  tab.reload()
  expect copy_count(tab) == 7
  tab.click(button("Undo"))
  expect copy_count(tab) == 6 and undo_all(tab) < 24
}

test "steps that gave way don't let a save of another puzzle end a drag" {
  set_time_limit(120s)
  tab = open_game("/?plant=fern")
  take_steps(tab, 20)
  leave_room(tab, 100)
  for _ in 0..5 { tab.click("Add a copy") }
  pull(tab, (0, 400), (0, 500))
  tab.store(:local, "filler", none)
  open_game("/?plant=kelp").press("a")
  tab.pointer_up()
  expect recorded_copies(tab, "fern")?.get(2)?.y == 500
}

test "with no storage at all, the page says so, and Undo still works" {
  tab = open_game("/?plant=fern")
  tab.set_storage_full(true)
  take_steps(tab, 2)
  expect tab.is_visible(not_saved) and undo_all(tab) == 2
}

test "progress that was saved without any steps still opens" {
  tab = open_game("/?plant=fern")
  placed = Placement { x: 0, y: 100, size: 70, turn: 5 }
  tab.store(:local, "journal", journal_of([("fern", [placed], 91)]))
  tab.reload()
  expect readings(tab) == ["70%", "5°"] and tab.is_disabled(button("Undo"))
  tab.click(button("Start over"))
  tab.reload()
  tab.click(button("Undo"))
  expect readings(tab) == ["70%", "5°"] and stars_of(tab, "fern") == "2 stars"
}

// A tab that wakes up hears of many changes as one.
test "a tab takes up another's steps even if they led back to the same copies" {
  tab = open_game("/?plant=greenhouse")
  tab.click("Mirror")
  (start, mirrored) = (greenhouse.opening, recorded_copies(tab, "greenhouse") else [])
  theirs = Trail { steps: [start, mirrored, seedling], copies: mirrored }
  tab.store(:local, "trail/greenhouse", json.encode(theirs))
  tab.click("Add a copy")
  tab.reload()
  for _ in 0..2 { tab.click(button("Undo")) }
  expect recorded_copies(tab, "greenhouse") == seedling
}

test "a damaged trail costs only its steps" {
  tab = open_game()
  solve_cauliflower(tab)
  tab.store(:local, "trail/cauliflower", `{"steps":[[{"x":0,"y":0,"size":100}]],"copies":[]}`)
  tab.reload()
  expect tab.is_visible("Best in show!") and tab.is_disabled(button("Undo"))
}

test "copies that an older page saved since come after the steps that were kept" {
  tab = open_game("/?plant=fern")
  tab.click("Add a copy")
  tab.store(:local, "journal", journal_of([("fern", [], 0)]))
  tab.reload()
  tab.click(button("Undo"))
  expect copy_count(tab) == 3 and undo_all(tab) == 1
}

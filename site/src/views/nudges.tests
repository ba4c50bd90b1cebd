import random
import test_tabs { BrowserTab, css, wait }
import ../helpers { button, drag, open_game, percent, pixels, place, recorded_copies }
import ../rules/arrangement { seedling }
import ../rules/placement { Placement }
import ../rules/samples { fern_copies }

with test_tabs

test "taps alone finish a fern whose large copy is a little off" {
  tab = open_game("/?plant=fern", on_phone: true)
  place(tab, "fern", [Placement { x: 2, y: 149, size: 83, turn: 4 }] + fern_copies[1..])
  tab.tap("Hint")
  expect percent(tab) == "76%" and tab.has_text(css(".hint"), "Move copy 1: size 84%, turn 3°.")

  (left, top) = pixels(tab, "#board", 2, 160)
  tab.finger_down(css("#board"), left, top)
  tab.finger_up()
  for label in ["Move left", "Move left", "Move up", "Enlarge", "Turn left"] {
    tab.tap(button(label))
  }

  expect percent(tab) == "100%"
}

fn tap_toward(tab: BrowserTab, gap: Int, less: Str, more: Str) {
  for _ in 0..gap.abs() {
    tab.tap(button(if gap < 0 { less } else { more }))
  }
}

test "taps take a copy exactly to a placement nearby, up to every limit and round the dial" {
  set_time_limit(120s)
  (start, wanted) = each(
    (
      Placement { x: 1, y: 300, size: 50, turn: 1 },
      Placement { x: -2, y: 301, size: 48, turn: -1 },
    ),
    (
      Placement { x: 498, y: 937, size: 88, turn: 178 },
      Placement { x: 500, y: 940, size: 90, turn: -179, is_mirrored: true },
    ),
    (
      Placement { x: -499, y: -58, size: 11, turn: -179, is_mirrored: true },
      Placement { x: -500, y: -60, size: 10, turn: 179 },
    ),
  )

  tab = open_game("/?plant=fern", on_phone: true)
  place(tab, "fern", [start, seedling[0]])
  tab.tap("Copy 1")
  tap_toward(tab, wanted.x - start.x, "Move left", "Move right")
  tap_toward(tab, wanted.y - start.y, "Move down", "Move up")
  tap_toward(tab, wanted.size - start.size, "Shrink", "Enlarge")
  tap_toward(tab, (wanted.turn - start.turn + 180).floor_mod(360) - 180, "Turn left", "Turn right")
  if wanted.is_mirrored != start.is_mirrored { tab.tap(button("Mirror")) }
  expect recorded_copies(tab, "fern") == [wanted, seedling[0]]
}

const keys_by_label: List<(Text, Text)> = [
  ("Move left", "shift+left"), ("Move right", "shift+right"), ("Move up", "shift+up"),
  ("Move down", "shift+down"), ("Turn left", "q"), ("Turn right", "e"), ("Shrink", "s"),
  ("Enlarge", "w"), ("Mirror", "m"), ("Undo", "ctrl+z"),
]

// The fern and the kelp open with the same two copies.
test "any run of taps, clicks or presses of Enter acts and undoes just as the keys do" {
  set_time_limit(120s)
  var rng = random.new(1)
  (tapped, typed) = (open_game("/?plant=fern", on_phone: true), open_game("/?plant=kelp"))
  for turn in 0..50 {
    (label, key) = keys_by_label[if turn < 10 { turn } else { rng.below(keys_by_label.size) }]
    if tapped.is_disabled(button(label)) { continue }
    match rng.below(3) {
      0 => tapped.tap(button(label))
      1 => tapped.click(button(label))
      else => tapped.press_in(button(label), "enter")
    }

    typed.press(key)
    expect recorded_copies(tapped, "fern") == recorded_copies(typed, "kelp")
    expect tapped.stored(:local, "trail/fern") == typed.stored(:local, "trail/kelp")
  }
}

fn turn_of(tab: BrowserTab) -> Int { recorded_copies(tab, "fern")?.last()?.turn else 20 }

type Release = lift | cancel | slide_off | deselect

test "a held nudge button repeats after a pause, until it's let go, and is one step to undo" {
  set_time_limit(120s)
  tab = open_game("/?plant=fern", on_phone: true)
  release = each(Release.all)
  if release == :slide_off {
    tab.hover(button("Turn right"))
    tab.pointer_down()
  } else {
    tab.finger_down(button("Turn right"), 10.0, 10.0)
  }

  // A finger may yet be scrolling.
  wait(300ms)
  expect turn_of(tab) == if release == :slide_off { 21 } else { 20 }
  wait(700ms)
  expect 27 <= turn_of(tab) <= 32
  match release {
    :lift => tab.finger_up()
    :cancel => tab.cancel_touch()
    :slide_off => tab.hover(css("h2"))
    :deselect => tab.press("n")
  }

  held = recorded_copies(tab, "fern")
  wait(1s)
  expect recorded_copies(tab, "fern") == held
  tab.press("ctrl+z")
  expect recorded_copies(tab, "fern") == seedling
}

test "Enter repeats a nudge button while it's held" {
  tab = open_game("/?plant=fern")
  tab.focus(button("Turn right"))
  tab.key_down("enter")
  for _ in 0..2 { tab.key_repeat("enter") }
  tab.key_up("enter")
  expect turn_of(tab) == 23
}

test "the nudge buttons are disabled with no copy selected" {
  tab = open_game("/?plant=fern")
  drag(tab, (-450, 880), (-450, 880))
  expect keys_by_label[..9].all(pair => tab.is_disabled(button(pair.0)))
  tab.click("Copy 1")
  expect keys_by_label[..9].all(pair => tab.is_enabled(button(pair.0)))
}

// A page test can't press the middle button, so test/beyond_page_tests.py does.
test "only a mouse's left button nudges, as it goes down, and a short press is one step" {
  tab = open_game("/?plant=fern")
  tab.right_click(button("Enlarge"))
  expect tab.value("Size") == "55"
  tab.pointer_down()
  expect tab.value("Size") == "56"
  wait(200ms)
  tab.pointer_up()
  wait(1s)
  expect tab.value("Size") == "56"
}

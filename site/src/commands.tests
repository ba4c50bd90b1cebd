import test_tabs { BrowserTab }
import ./helpers { copy_count, drag, open_challenge, open_game, percent, readings, recorded_copies }
import ./rules/placement { Placement }

with test_tabs

test "the keys alone win a challenge whose thin plant needs an exact foot" {
  set_time_limit(120s)
  secret = Placement { x: 91, y: 86, size: 89, turn: -12 }
  tab = open_challenge([secret])

  // The second copy starts at (130, 240), with a size of 55 and a turn of 20.
  presses = [
    ("n", 1), ("delete", 1), ("left", 10), ("shift+right", 1), ("down", 39), ("shift+up", 2),
    ("w", 34), ("q", 32),
  ]

  for (key, times) in presses {
    for _ in 0..times { tab.press(key) }
  }

  expect percent(tab) == "100%"
}

fn last_copy(tab: BrowserTab) -> Placement {
  recorded_copies(tab, "fern")?.last() else panic("the fern has a saved copy")
}

fn leads_toward(choice: Action, now: Placement, wanted: Placement) -> Bool {
  match choice {
    :nudge(right, up) => narrows(right, wanted.x - now.x) or narrows(up, wanted.y - now.y)
    :resize_by(step) => narrows(step, wanted.size - now.size)
    :turn_by(step) => narrows(step, wanted.turn - now.turn)
    :mirror => now.is_mirrored != wanted.is_mirrored
    else => false
  }
}

fn narrows(step: Int, gap: Int) -> Bool { (gap - step).abs() < gap.abs() }

test "the keys that the help lists take a copy exactly to any placement nearby" {
  set_time_limit(120s)
  tab = open_game("/?plant=fern")
  tab.press("a")
  for gap in -5..=5 {
    start = last_copy(tab)
    wanted =
      start.moved(gap, -gap).with_size(start.size + gap).with_turn(start.turn - gap).mirrored()
    for _ in 0..30 {
      now = last_copy(tab)
      helpful = commands.first_where(command => leads_toward(command.id, now, wanted)) else break
      tab.press(helpful.keys)
    }

    expect last_copy(tab) == wanted
  }
}

test "the keys select, turn, resize and remove" {
  tab = open_game()
  for key in ["n", "e", "e", "e", "q", "s", "s", "w"] { tab.press(key) }
  expect readings(tab) == ["36%", "-73°"]
  tab.press("delete")
  expect copy_count(tab) == 4
}

test "each arrow key nudges a copy four units its own way" {
  tab = open_game()
  drag(tab, (170, 230), (138, 362))
  for key in ["left", "left", "up", "up"] { tab.press(key) }
  drag(tab, (120, 90), (142, 268))
  expect percent(tab) != "100%"
  for key in ["right", "right", "down", "down"] { tab.press(key) }
  expect percent(tab) == "100%"
}

test "a slider with the focus keeps its arrow keys" {
  tab = open_game()
  tab.press_in("Size", "right")
  expect readings(tab) == ["48%", "35°"]
}

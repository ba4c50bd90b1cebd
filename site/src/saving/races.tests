// Tabs that save at the same moment. A real tab hears of another's writes a little late, so each of
// these has a browser of its own, and the test carries the writes across.
import random
import test_tabs { BrowserTab, css, wait }
import ../helpers {
  button, copy_count, fern_with_two_given, open_game, percent, place, readings, selected,
  settle_and_wait, stars_of, stored_texts,
}
import ../rules/arrangement { Arrangement }
import ../rules/placement { Placement }
import ../rules/samples { fern_code }

with test_tabs

fn fill(tab: BrowserTab, wanted: Map<Text, Text>) {
  for name, text in wanted {
    if tab.stored(:local, name) != text { tab.store(:local, name, text) }
  }
}

// Neither tab hears of the other until both have played. Then the `later` one's writes land last.
fn at_once(earlier: BrowserTab, later: BrowserTab, play: fn()) {
  before = stored_texts(earlier)
  fill(later, before)
  play()
  var merged = stored_texts(earlier)
  for name, text in stored_texts(later) {
    if before.get(name) != text { merged[name] = text }
  }

  for tab in [earlier, later] { fill(tab, merged) }
}

const near_miss: Arrangement = [
  Placement { x: 0, y: 420, size: 48 },
  Placement { x: -130, y: 370, size: 47, turn: -35 },
  Placement { x: 130, y: 370, size: 47, turn: 35 },
  Placement { x: -140, y: 250, size: 37, turn: -75 },
  Placement { x: 140, y: 250, size: 37, turn: 75 },
]

test "Settle's win stays while a slider is moved in another tab's greenhouse" {
  set_time_limit(120s)
  (tab, other) = (open_game(), open_game("/?plant=greenhouse", browser: "other"))
  place(tab, "cauliflower", near_miss)
  at_once(tab, other, () => {
    settle_and_wait(tab)
    other.type("Turn", "12")
  })

  expect tab.texts(css("#settled")) == ["Settled from 94% to 100%."]
  for it in [tab, other] { it.reload() }
  expect percent(tab) == "100%" and stars_of(tab, "cauliflower") == "3 stars"
  tab.click(button("Undo"))
  expect percent(tab) == "94%" and readings(other) == ["34%", "12°"]
}

const addresses: List<Text> = [
  "/",
  "/?plant=fern",
  "/?plant=greenhouse",
  "/?challenge={fern_code}",
  fern_with_two_given,
]

// Between them, these make every kind of change.
const keys: List<Text> = ["a", "delete", "left", "w", "e", "m", "f", "ctrl+z", "ctrl+shift+z"]

fn board_of(tab: BrowserTab) -> Text {
  steps = ["Undo", "Redo"].map(label => tab.is_enabled(button(label)))
  stars = tab.count(css("[aria-current] .lit"))
  "{copy_count(tab)} {selected(tab)} {readings(tab)} {percent(tab)} {stars} {steps}"
}

test "two puzzles that are played at once each go just as they would alone" {
  set_time_limit(120s)
  first = each(0..addresses.size)
  var rng = random.new(first)
  pair = [addresses[first], addresses[(first + 1) % addresses.size]]
  tabs = [0, 1].map(i => open_game(pair[i], browser: "racing {i}"))
  alone = [0, 1].map(i => open_game(pair[i], browser: "alone {i}"))
  for _ in 0..8 {
    earlier = rng.below(2)
    pressed = [0, 1].map(_ => keys[rng.below(keys.size)])
    at_once(tabs[earlier], tabs[1 - earlier], () => {
      for i, key in pressed {
        tabs[i].press(key)
        alone[i].press(key)
      }

      if pressed.has("f") { wait(50ms) }
    })

    expect tabs.map(board_of) == alone.map(board_of)
  }

  for tab in tabs + alone { tab.reload() }
  expect tabs.map(board_of) == alone.map(board_of)
}

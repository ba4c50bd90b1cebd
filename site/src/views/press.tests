// On a phone, a swipe that starts on a control scrolls the page, and any other touch works it.
import random
import test_tabs { BrowserTab, css, wait }
import ../helpers {
  button, fern_with_two_given, open_game, percent, readings, scroll_to_bottom, stored_texts,
  undo_all,
}

with test_tabs

fn page_top(tab: BrowserTab) -> F64 { tab.bounding_box(css(".page")).y }

// Puts a finger near the control's right end, and slides it down by 70 pixels.
fn swipe_down(tab: BrowserTab, control: Str) {
  box = tab.bounding_box(control)
  (x, y) = (0.85 * box.width, box.height / 2.0)
  tab.finger_down(control, x, y)
  tab.finger_move(control, x, y + 70.0)
  tab.finger_up()
  wait(1s)
}

test "a swipe from a slider or a nudge button scrolls, and leaves a given copy as it was" {
  set_time_limit(120s)
  tab = open_game(fern_with_two_given, on_phone: true)
  scroll_to_bottom(tab)
  before = page_top(tab)
  swipe_down(tab, each("Size", "Turn", button("Enlarge")))
  expect page_top(tab) > before + 30.0
  for _ in 0..2 {
    expect readings(tab) == ["38%", "-58°"]
      and [tab.value("Size"), tab.value("Turn")] == ["38", "-58"]
    expect percent(tab) == "46%" and tab.is_disabled(button("Undo"))
    tab.reload()
  }
}

test "a tap, a hold and a sideways pull still act, and a swipe leaves Redo" {
  set_time_limit(120s)
  tab = open_game(fern_with_two_given, on_phone: true)
  scroll_to_bottom(tab)
  tab.tap(button("Enlarge"))
  expect tab.value("Size") == "39"
  tab.finger_down(button("Enlarge"), 10.0, 10.0)
  wait(1s)
  expect (tab.value("Size").to_int() else 0) >= 46
  tab.finger_up()

  tab.finger_down("Size", 60.0, 8.0)
  tab.finger_move("Size", tab.bounding_box("Size").width, 8.0)
  expect readings(tab) == ["90%", "-58°"]
  tab.finger_up()
  tab.tap(button("Undo"))
  swipe_down(tab, "Turn")
  tab.tap(button("Redo"))
  expect readings(tab) == ["90%", "-58°"]
}

// All that the page shows or has saved.
fn everything(tab: BrowserTab) -> List<Text> { [tab.screen()] + stored_texts(tab).values() }

const controls = css("main button, main input")

test "a swipe up or down from any control, however slow or slanted, only scrolls" {
  set_time_limit(120s)
  first = each(0..4)
  var rng = random.new(first)
  tab = open_game(fern_with_two_given, on_phone: true)
  tab.set_frame_rate(10)
  for key in ["w", "e", "ctrl+z"] { tab.press(key) }
  before = everything(tab)
  for index in first..tab.count(controls) by 4 {
    scroll_to_bottom(tab)
    for direction in [1.0, -1.0] {
      (box, top) = (tab.bounding_boxes(controls)[index], page_top(tab))
      if box.y < 0.0 { break }
      (x, y) = (box.x + box.width * (0.1 + 0.8 * rng.float()), box.y + box.height / 2.0 - top)
      (slant, pause) = (rng.float() - 0.5, Duration.from_ms(rng.below(4) * 100))
      tab.finger_down(css(".page"), x, y)
      for far in [5.0, 10.0, 35.0] {
        wait(pause)
        tab.finger_move(css(".page"), x + slant * far, y + direction * far)
      }

      tab.finger_up()
      wait(500ms)
      expect (page_top(tab) - top) * direction > 10.0
      expect everything(tab) == before
    }
  }
}

test "a tap on a slider moves it there, and so does a hold once the finger lifts" {
  set_time_limit(120s)
  tab = open_game(fern_with_two_given, on_phone: true)
  scroll_to_bottom(tab)
  tab.finger_down("Size", tab.bounding_box("Size").width / 2.0, 8.0)
  wait(each(0ms, 1s))
  tab.finger_up()
  expect readings(tab) == ["50%", "-58°"]

  // Each touch is a step of its own.
  tab.tap(button("Enlarge"))
  tab.tap(button("Undo"))
  expect readings(tab) == ["50%", "-58°"]
  tab.tap(button("Undo"))
  expect readings(tab) == ["38%", "-58°"] and tab.is_disabled(button("Undo"))
}

test "a finger that rests on a slider can still scroll, and the keys work afterward" {
  set_time_limit(120s)
  tab = open_game(fern_with_two_given, on_phone: true)
  scroll_to_bottom(tab)
  before = page_top(tab)
  tab.finger_down("Size", 120.0, 8.0)
  wait(1s)
  tab.finger_move("Size", 120.0, 78.0)
  tab.finger_up()
  expect page_top(tab) > before + 30.0
  tab.press_in("Size", "right")
  expect readings(tab) == ["39%", "-58°"]
}

test "a finger that's holding a button, or has pulled it sideways, repeats and doesn't scroll" {
  set_time_limit(120s)
  tab = open_game(fern_with_two_given, on_phone: true)
  scroll_to_bottom(tab)
  before = page_top(tab)
  (rest, x, y) = each((500ms, 10.0, 60.0), (0ms, -40.0, 10.0))
  tab.finger_down(button("Enlarge"), 10.0, 10.0)
  wait(rest)
  tab.finger_move(button("Enlarge"), x, y)
  wait(1s)
  expect (tab.value("Size").to_int() else 0) >= 46 and page_top(tab) == before
}

test "a pointer that has slipped off a button isn't holding it" {
  set_time_limit(120s)
  tab = open_game(fern_with_two_given, on_phone: true)
  tab.finger_down(button("Enlarge"), 10.0, 10.0)
  tab.fire_event(button("Enlarge"), "pointerleave")
  wait(1s)
  expect readings(tab) == ["38%", "-58°"]
}

test "where a swipe left a slider's thumb isn't taken up by the next tap or click" {
  set_time_limit(120s)
  tab = open_game(fern_with_two_given, on_phone: true)
  scroll_to_bottom(tab)
  swipe_down(tab, "Size")
  scroll_to_bottom(tab)

  // The thumb is 16 pixels wide, and 35% of the way along. A press on its middle moves nothing.
  x = 8.0 + 0.35 * (tab.bounding_box("Size").width - 16.0)
  if each(true, false) {
    tab.finger_down("Size", x, 8.0)
    tab.finger_up()
  } else {
    tab.point_at("Size", x, 8.0)
    tab.pointer_down()
    tab.pointer_up()
  }

  expect readings(tab) == ["38%", "-58°"] and tab.is_disabled(button("Undo"))
}

test "each press of a mouse on a slider is a step of its own to undo" {
  tab = open_game("/?plant=fern")
  for x in [1.0, tab.bounding_box("Size").width - 1.0] {
    tab.point_at("Size", x, 8.0)
    tab.pointer_down()
    tab.pointer_up()
  }

  expect readings(tab) == ["90%", "20°"] and undo_all(tab) == 2
}

// Settle, from its button to the board. In these tests its search takes 10 ms of the page's time.
import test_tabs { BrowserTab, css, role, wait }
import ./helpers {
  choose, drag, open_game, open_with, percent, place, pull, saved_copies, selected, stars_of,
}
import ./rules/arrangement { Arrangement }
import ./rules/grid { cells_of }
import ./rules/placement { Placement, fresh_copy }
import ./rules/samples { slipped_fern }
import ./rules/score { judge, stars_for }
import ./rules/settle { settle }
import ./rules/species { Species }

with test_tabs

const fern = Species.fern.secret()
const speck = Placement { x: 0, y: 0, size: 10 }

fn message(tab: BrowserTab) -> Text { tab.texts(css("#settled")).join("") }

fn press_and_wait(tab: BrowserTab) {
  tab.click("Settle")
  wait(50ms)
}

test "Settle wins the slipped fern, as one step that outlasts a reload, and its stars stay" {
  set_time_limit(120s)
  tab = open_with("fern", slipped_fern)
  tab.click("Copy 2")
  tab.click("Settle")
  expect tab.is_visible("Stop") and percent(tab) == "55%" and message(tab) == ""
  wait(50ms)
  ends = saved_copies(tab, "fern") else panic("the fern has saved copies")
  now = judge(cells_of(fern), ends).percent()
  stars = stars_for(now).with_noun("star", "stars")
  expect now >= 80 and percent(tab) == "{now}%" and message(tab) == "Settled from 55% to {now}%."
  expect stars_of(tab, "fern") == stars and selected(tab) == "2" and tab.is_enabled("Settle")

  tab.reload()
  tab.click("Undo")
  expect saved_copies(tab, "fern") == slipped_fern and tab.is_disabled("Undo")
  expect stars_of(tab, "fern") == stars
}

test "the slipped fern ends alike in reverse, and on a challenge that has the fern's silhouette" {
  set_time_limit(120s)
  ends = settle(cells_of(fern), slipped_fern)
  reversed = open_with("fern", slipped_fern.reversed())
  reversed.press("f")
  wait(50ms)
  expect saved_copies(reversed, "fern") == ends.reversed()

  code = "8a4fee9f6-8244ae994-864d15d2e-green"
  tab = open_game("/?challenge={code}")
  place(tab, code, slipped_fern)
  press_and_wait(tab)
  expect saved_copies(tab, code) == ends
}

test "if nothing fits better, Settle says so, and the copies, Undo and Redo stay" {
  set_time_limit(120s)
  tab = open_with("cauliflower", [speck])
  tab.click("Add a copy")
  tab.click("Undo")
  press_and_wait(tab)
  expect percent(tab) == "0%" and message(tab) == "Nothing nearby fits better."
  expect saved_copies(tab, "cauliflower") == [speck] and tab.is_disabled("Undo")
  tab.click("Redo")
  expect saved_copies(tab, "cauliflower") == [speck, fresh_copy] and message(tab) == ""
}

test "the message outlasts a choice of copy, goes at the next change, and doesn't come back" {
  set_time_limit(120s)
  tab = open_with("fern", slipped_fern)
  press_and_wait(tab)
  tab.click("Copy 1")
  drag(tab, (15, 90), (15, 90))
  expect message(tab).starts_with("Settled from 55%")
  pull(tab, (15, 90), (200, 400))
  expect message(tab) == ""
  tab.press("escape")
  expect message(tab) == ""
}

type Occasion = perfect | bare | dragging | greenhouse

test "there's no settling at 100%, with no copies, during a drag or in the greenhouse" {
  set_time_limit(120s)
  occasion = each(Occasion.all)
  (plant, copies): (Str, Arrangement) = match occasion {
    :perfect => ("fern", fern)
    :bare => ("fern", [])
    :dragging => ("fern", slipped_fern)
    :greenhouse => ("greenhouse", slipped_fern)
  }

  tab = open_with(plant, copies)
  if occasion == :dragging { pull(tab, (23, 84), (23, 84)) }
  expect if occasion == :greenhouse {
    not tab.is_visible("Settle")
  } else {
    tab.is_disabled("Settle")
  }

  tab.press("f")
  expect not tab.is_visible("Stop")
  wait(1s)
  expect saved_copies(tab, plant) == copies and message(tab) == ""
}

test "a hint goes when Settle moves the copies, and stays when it moves none" {
  set_time_limit(120s)
  (plant, copies, hints_left) =
    each<(Str, Arrangement, Int)>(("fern", slipped_fern, 0), ("cauliflower", [speck], 1))
  tab = open_with(plant, copies)
  tab.click("Hint")
  press_and_wait(tab)
  expect tab.count(css(".hint")) == hints_left
}

// This settles to two stars, whose verdict is the longest.
const slipped_romanesco: Arrangement = Species.romanesco.secret()
  .map(it => it.moved(8, -6).with_size(it.size - 2).with_turn(it.turn + 3))

test "a message and a win don't move or cover the board, or make a laptop's window scroll" {
  set_time_limit(120s)
  tab = open_with("romanesco", slipped_romanesco)
  width = each(340, 390, 700, 1280)
  tab.resize(width, 800)
  board = tab.bounding_box(css("#board"))
  press_and_wait(tab)
  expect message(tab).starts_with("Settled") and tab.has_text(css("#verdict"), "A fine specimen!")
  expect tab.bounding_box(css("#board")) == board
  expect not tab.bounding_box("Next plant").overlaps(board)
  expect not tab.bounding_box("Settle").overlaps(tab.bounding_box(css("#percent")))
  expect not tab.overflows_horizontally(css("html"))
  if width == 1280 { expect tab.bounding_box(css(".page")).height <= 800.0 }
}

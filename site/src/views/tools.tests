import test_tabs { BoundingBox, BrowserTab, css, wait }
import ../helpers {
  button, copy_count, drag, is_painted, open_game, open_sized, place, readings, recorded_copies,
  scroll_to_bottom,
}
import ../rules/arrangement { seedling }
import ../rules/placement { fresh_copy }
import ../rules/samples { fern_copies }

with test_tabs

test "the sliders show and change the selected copy, and no other" {
  tab = open_game()
  expect readings(tab) == ["47%", "35°"]
  tab.type("Size", "60")
  tab.type("Turn", "-20")
  tab.click("Mirror")
  expect readings(tab) == ["60%", "-20°"] and tab.attribute("Mirror", "aria-pressed") == "true"
  tab.click("Copy 1")
  expect readings(tab) == ["37%", "-75°"] and tab.attribute("Mirror", "aria-pressed") == "false"
}

test "neither the handle nor the keys can make a copy as large as the whole" {
  tab = open_game()
  tab.click("Copy 3")
  drag(tab, (0, 828), (1100, 420))
  expect readings(tab) == ["90%", "90°"]
  tab.press("w")
  expect readings(tab) == ["90%", "90°"]
}

test "copies can be added up to eight, removed down to none, and brought back" {
  tab = open_game()
  for _ in 0..3 { tab.click("Add a copy") }
  tab.press("a")
  expect copy_count(tab) == 8 and tab.is_disabled("Add a copy")
  for _ in 0..8 { tab.click(button("Remove")) }
  expect tab.is_disabled(button("Remove")) and tab.is_disabled("Size")
  expect not is_painted(tab, "#plant", 0, 20)
  tab.click(button("Start over"))
  expect copy_count(tab) == 5
  tab.click(button("Undo"))
  expect copy_count(tab) == 0
  tab.click(button("Redo"))
  expect copy_count(tab) == 5 and is_painted(tab, "#plant", 0, 20)
}

// Taps wherever the button was at first, as a finger that stays in one place would.
fn tap_at(tab: BrowserTab, spot: BoundingBox, times: Int) {
  for _ in 0..times {
    page = tab.bounding_box(css(".page"))
    tab.finger_down(css(".page"), spot.x + spot.width / 2.0, spot.y + spot.height / 2.0 - page.y)
    tab.finger_up()
    wait(500ms)
  }
}

const history = css(".history button")

test "on a phone, taps that stay in one spot go on undoing, redoing or starting over" {
  set_time_limit(120s)
  (width, added) = each((390, 2), (360, 2), (412, 6))
  tab = open_sized("/?plant=fern", width, 800, true)
  tab.set_frame_rate(10)
  scroll_to_bottom(tab)
  for _ in 0..added { tab.tap("Add a copy") }
  grown = recorded_copies(tab, "fern")
  spots = tab.bounding_boxes(history)
  tap_at(tab, spots[0], added)
  expect recorded_copies(tab, "fern") == seedling
  tap_at(tab, spots[1], added)
  expect recorded_copies(tab, "fern") == grown and copy_count(tab) == 2 + added
  tap_at(tab, spots[2], 2)
  expect recorded_copies(tab, "fern") == seedling
}

// From eight copies to none, the fern is lost, won and lost again, so its score's words change too.
test "on any screen, Undo, Redo and Start over keep their places from eight copies to none" {
  set_time_limit(120s)
  (width, height, is_touched) = each(
    (340, 700, true),
    (390, 800, true),
    (412, 800, true),
    (667, 375, true),
    (844, 390, true),
    (1024, 600, true),
    (700, 600, false),
    (1280, 800, false),
  )

  plant = each("fern", "greenhouse")
  tab = open_sized("/?plant={plant}", width, height, is_touched)
  tab.set_frame_rate(4)
  place(tab, plant, fern_copies + List.filled_by(5, i => fresh_copy.moved(100 * i - 200, 0)))
  scroll_to_bottom(tab)
  spots = tab.bounding_boxes(history)
  for _ in 0..8 {
    tab.press("delete")
    expect tab.bounding_boxes(history) == spots
    scroll_to_bottom(tab)
    expect tab.bounding_boxes(history) == spots
  }

  expect copy_count(tab) == 0
}

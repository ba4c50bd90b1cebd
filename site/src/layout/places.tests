// On any screen, the board and Undo keep their places, and nothing covers the two pictures.
import test_tabs { BoundingBox, BrowserTab, css, wait }
import ../helpers {
  copy_count, hint_text, open_game, open_sized, open_with, percent, place, recorded_copies,
  scroll_to_bottom, settle_and_wait, settle_text, solve_cauliflower, text_of,
}
import ../rules/arrangement { seedling }
import ../rules/challenge { Challenge }
import ../rules/placement { fresh_copy }
import ../rules/samples { fern_copies, slipped }
import ../rules/species { Species }

with test_tabs

test "the page fits a phone, a tablet and a laptop, and a win doesn't move the board" {
  set_time_limit(120s)
  tab = open_game()
  tab.resize(each(340, 390, 820, 1280), 900)
  board = tab.bounding_box(css("#board"))
  tab.click("Hint")
  solve_cauliflower(tab)
  expect percent(tab) == "100%"
  expect tab.bounding_box(css("#board")) == board
  expect not tab.bounding_box("Next plant").overlaps(board)
  expect not tab.overflows_horizontally(css("html"))
}

test "Settle's message and a win don't move or cover the board" {
  set_time_limit(120s)

  // This settles to two stars, whose verdict is the longest.
  tab = open_with("romanesco", slipped(Species.romanesco.secret()))
  tab.resize(each(340, 390, 700, 1280), 800)
  board = tab.bounding_box(css("#board"))
  settle_and_wait(tab)
  expect settle_text(tab).starts_with("Settled")
    and tab.has_text(css("#verdict"), "A fine specimen!")
  expect tab.bounding_box(css("#board")) == board
  expect not tab.bounding_box("Next plant").overlaps(board)
  expect not tab.bounding_box("Settle").overlaps(tab.bounding_box(css("#percent")))
  expect not tab.overflows_horizontally(css("html"))
}

// These are the narrowest screens of the rows in views/scoreboard.css.
test "on any screen, the score has room for Settle's message, the longest verdict and its link" {
  set_time_limit(120s)
  (width, height, is_touched) = each(
    (1100, 800, false),
    (992, 600, false),
    (1196, 800, true),
    (992, 600, true),
    (640, 600, false),
    (640, 600, true),
    (368, 800, true),
    (320, 800, true),
  )

  // A challenge's link onward is the wider one.
  sent = Challenge { secret: Species.romanesco.secret(), coloring: :teal }
  tab = open_sized("/?challenge={sent.code()}", width, height, is_touched)
  place(tab, sent.code(), slipped(sent.secret))
  room = tab.bounding_box(css(".scoreboard")).height
  tab.press("f")
  wait(50ms)
  expect settle_text(tab).starts_with("Settled") and text_of(tab, ".verdict a") == "Grow your own"
  expect tab.has_text(css("#verdict"), "A fine specimen!")
  (score, messages) = (tab.bounding_box(css(".scoreboard")), tab.bounding_box(css(".verdict")))
  expect score.height == room and messages.y + messages.height <= score.y + room
}

test "the longest hint doesn't move the board" {
  set_time_limit(120s)
  anise = Species.anise.secret()
  tab = open_with("anise", [
    anise[0],
    anise[1],
    anise[2],
    anise[4],
    anise[3].mirrored().moved(50, 0),
  ])
  tab.resize(each(340, 390, 1000), 800)
  board = tab.bounding_box(css("#board"))
  tab.click("Hint")
  expect hint_text(tab).starts_with("Move copy 5: size 32%, turn -135°, Mirror off.")
  expect tab.bounding_box(css("#board")) == board
}

test "Regrow and the growth slider are clear of the garden's picture" {
  tab = open_game()
  for width in [390, 700, 1280] {
    tab.resize(width, 800)
    picture = tab.bounding_box(css("#plant"))
    for control in ["Regrow", "Repeats", css("#repeats")] {
      expect not tab.bounding_box(control).overlaps(picture)
    }
  }
}

// Taps wherever the button was at first, as a finger that stays in one place would.
fn tap_at(tab: BrowserTab, spot: BoundingBox, times: Int) {
  for _ in 0..times {
    page = tab.bounding_box(css(".page"))
    tab.finger_down(css(".page"), spot.x + spot.width / 2.0, spot.y + spot.height / 2.0 - page.y)
    tab.finger_up()
    wait(500ms)
  }
}

const history = css(".history button")

test "on a phone, taps that stay in one spot go on undoing, redoing or starting over" {
  set_time_limit(120s)
  (width, added) = each((390, 2), (360, 2), (412, 6))
  tab = open_sized("/?plant=fern", width, 800, is_touched: true)
  tab.set_frame_rate(10)
  scroll_to_bottom(tab)
  for _ in 0..added { tab.tap("Add a copy") }
  grown = recorded_copies(tab, "fern")
  spots = tab.bounding_boxes(history)
  tap_at(tab, spots[0], added)
  expect recorded_copies(tab, "fern") == seedling
  tap_at(tab, spots[1], added)
  expect recorded_copies(tab, "fern") == grown and copy_count(tab) == 2 + added
  tap_at(tab, spots[2], 2)
  expect recorded_copies(tab, "fern") == seedling
}

// From eight copies to none, the fern is lost, won and lost again, so its score's words change too.
test "on any screen, Undo, Redo and Start over keep their places from eight copies to none" {
  set_time_limit(120s)
  (width, height, is_touched) = each(
    (340, 700, true),
    (390, 800, true),
    (412, 800, true),
    (667, 375, true),
    (844, 390, true),
    (1024, 600, true),
    (700, 600, false),
    (1280, 800, false),
  )

  plant = each("fern", "greenhouse")
  tab = open_sized("/?plant={plant}", width, height, is_touched)
  tab.set_frame_rate(4)
  place(tab, plant, fern_copies + List.filled_by(5, i => fresh_copy.moved(100 * i - 200, 0)))
  scroll_to_bottom(tab)
  spots = tab.bounding_boxes(history)
  for _ in 0..8 {
    tab.press("delete")
    expect tab.bounding_boxes(history) == spots
    scroll_to_bottom(tab)
    expect tab.bounding_boxes(history) == spots
  }

  expect copy_count(tab) == 0
}

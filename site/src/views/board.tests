import test_tabs { BrowserTab, TestColor, css, wait }
import ../helpers {
  button, color_at, drag, is_painted, open_challenge, open_game, open_with, pixels, point_at, pull,
  readings, recorded_copies, white,
}
import ../rules/placement { Placement }

with test_tabs

test "the silhouette is dark where no copy covers it, and a copy has its own color" {
  tab = open_game()
  expect color_at(tab, "#board", 290, 660) == TestColor { r: 0x1e, g: 0x2b, b: 0x24, a: 255 }
  drag(tab, (170, 230), (130, 370))
  covered = color_at(tab, "#board", 290, 660)
  expect covered.r > 180 and covered.g < 120
}

test "dragging a copy moves it on the board, and its branch in the garden" {
  tab = open_game()
  expect not is_painted(tab, "#board", -390, 70) and not is_painted(tab, "#plant", -390, 70)
  drag(tab, (170, 230), (-400, 0))
  expect is_painted(tab, "#board", -390, 70) and is_painted(tab, "#plant", -390, 70)
}

fn slide(tab: BrowserTab, finger: Int, from: (Int, Int), to: (Int, Int)) {
  (start, end) = (pixels(tab, "#board", from.0, from.1), pixels(tab, "#board", to.0, to.1))
  tab.finger_down(css("#board"), start.0, start.1, finger)
  tab.finger_move(css("#board"), end.0, end.1, finger)
}

test "a second finger is ignored, and an interrupted touch puts the copy back" {
  tab = open_game()
  slide(tab, 1, (170, 230), (-400, 0))
  slide(tab, 2, (0, 420), (400, 800))
  tab.finger_up(2)
  expect is_painted(tab, "#board", -390, 70)
  tab.cancel_touch()
  expect not is_painted(tab, "#board", -390, 70)
}

test "a mirrored copy is drawn mirrored" {
  tab = open_game("/?plant=fiddlehead")
  tab.type("Turn", "0")
  drag(tab, (130, 240), (400, 0))

  // The whole plant's stem passes through (-130, 270), and this copy is 55% of it.
  expect is_painted(tab, "#board", 329, 148)
  tab.click("Mirror")
  expect is_painted(tab, "#board", 471, 148) and not is_painted(tab, "#board", 190, 130)
  tab.click("Mirror")
  expect is_painted(tab, "#board", 190, 130)
}

test "a copy of a plant with large copies can be picked up wherever it's drawn" {
  // Twin copies grow a pole of 13 repeats, 1,492 high, though 8 repeats reach only 1,139.
  twin = Placement { x: 0, y: 200, size: 90 }
  tab = open_challenge([twin, twin])
  drag(tab, (130, 240), (-450, 800))
  tab.type("Turn", "90")
  tab.click("Copy 1")
  wait(1s)
  expect is_painted(tab, "#board", 370, 800) and not is_painted(tab, "#board", 490, 800)
  drag(tab, (490, 800), (490, 800))
  expect readings(tab) == ["–", "–"]
  drag(tab, (370, 800), (370, 800))
  expect readings(tab) == ["55%", "90°"]
}

test "a copy that points off the board's edge has its handle toward the middle" {
  start = Placement { x: 480, y: 400, size: 40, turn: 90 }
  tab = open_with("fern", [start])
  expect color_at(tab, "#board", 320, 400) == white
  drag(tab, (320, 400), (400, 400))
  expect recorded_copies(tab, "fern") == [Placement { x: 480, y: 400, size: 20, turn: 90 }]
}

test "Escape or Undo in the middle of a drag puts the copy back, and lets go of it" {
  tab = open_game()
  tab.click("Copy 3")
  pull(tab, (0, 828), (255, 420))
  expect readings(tab) == ["30%", "90°"]
  tab.press(each("escape", "ctrl+z"))
  point_at(tab, -255, 420)
  tab.pointer_up()
  expect readings(tab) == ["48%", "0°"] and tab.is_disabled(button("Undo"))
}

test "a press on bare paper selects nothing" {
  tab = open_game()
  drag(tab, (-450, 880), (-400, 800))
  expect tab.count(css(".copy[aria-pressed=true]")) == 0 and readings(tab) == ["–", "–"]
}

// Following a hint by its rings alone.
import test_tabs { BrowserTab, TestColor, css, wait }
import ../helpers { drag, open_game, open_with, percent, pixels, place, readings }
import ../rules/placement { Placement }
import ../rules/species { Species }

with test_tabs

const pink = TestColor { r: 0xff, g: 0x2d, b: 0x95, a: 255 }
const radish = Species.radish.secret()

// Whether each of a ring's eight dashes is there, unless it would be off the board.
fn has_dashed_ring(tab: BrowserTab, x: Int, y: Int) -> Bool {
  wait(300ms)
  (left, top) = pixels(tab, "#board", x, y)
  side = tab.bounding_box(css("#board")).width
  List.filled_by(8, dash => (45.0 * F64(dash) + 13.5).to_radians()).all(angle => {
    (across, down) = (left + 18.0 * angle.cos(), top + 18.0 * angle.sin())
    not (0.0 < across < side and 0.0 < down < side)
      or tab.color_at(css("#board"), across, down) == pink
  })
}

test "the radish's dashed ring leads to its arm's size and turn" {
  set_time_limit(120s)
  tab = open_with("radish", [Placement { x: -35, y: 255, size: 40 }] + radish[1..])
  tab.click("Hint")

  // The handle is 58% of 850 from the foot, at 68° left of upright.
  expect has_dashed_ring(tab, -492, 440)
  drag(tab, (-35, 595), (-492, 440))
  expect readings(tab) == ["58%", "-68°"] and percent(tab) == "100%"
}

test "so it does from a handle that's held back at the board's edge" {
  set_time_limit(120s)
  tab = open_with("radish", [radish[0].with_size(90).with_turn(-76)] + radish[1..])
  tab.click("Hint")
  expect percent(tab) == "46%"
  drag(tab, (-470, 440), (-492, 440))
  expect readings(tab) == ["58%", "-68°"] and percent(tab) == "100%"
}

test "a copy that reaches past the edge has no dashed ring, and its hint mentions none" {
  set_time_limit(120s)
  code = "865080828-bc0a04be8-teal"
  tab = open_game("/?challenge={code}")
  place(tab, code, [Placement { x: 0, y: 200, size: 60 }, Placement { x: 200, y: 300, size: 30 }])
  tab.click("Hint")
  expect tab.texts(css(".hint")) == ["Move copy 2: size 70%, turn 80°. Foot in the solid ring."]
  expect not has_dashed_ring(tab, 470, 403)
}

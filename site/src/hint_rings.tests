// Following a hint by its rings alone.
import test_tabs { BrowserTab, css }
import ./helpers {
  button, color_at, drag, hint_text, open_game, open_with, percent, place, pull, readings,
  recorded_copies, ring_at, selected, white,
}
import ./rules/frame { Point }
import ./rules/handle { dashed_ring, handle_of }
import ./rules/placement { Placement }
import ./rules/species { Species }

with test_tabs

const radish = Species.radish.secret()

test "the radish's dashed ring leads to its arm's size and turn" {
  set_time_limit(120s)
  tab = open_with("radish", [Placement { x: -35, y: 255, size: 40 }] + radish[1..])
  tab.click("Hint")

  // The handle is 58% of 850 from the foot, at 68° left of upright.
  expect ring_at(tab, -492, 440) == :dashed
  drag(tab, (-35, 595), (-492, 440))
  expect readings(tab) == ["58%", "-68°"] and percent(tab) == "100%"
}

test "a handle that's held back at the board's edge can be pulled to the radish's dashed ring" {
  set_time_limit(120s)
  tab = open_with("radish", [radish[0].with_size(90).with_turn(-76)] + radish[1..])
  tab.click("Hint")
  expect percent(tab) == "46%" and ring_at(tab, -492, 440) == :dashed
  pull(tab, (-470, 440), (-492, 440))

  // The white handle goes all the way to the ring.
  expect color_at(tab, "#board", -498, 458) == white
  tab.pointer_up()
  expect readings(tab) == ["58%", "-68°"] and percent(tab) == "100%"
}

test "a copy that reaches past the edge has no dashed ring, and its hint mentions none" {
  set_time_limit(120s)
  code = "865080828-bc0a04be8-teal"
  tab = open_game("/?challenge={code}")
  place(tab, code, [Placement { x: 0, y: 200, size: 60 }, Placement { x: 200, y: 300, size: 30 }])
  tab.click("Hint")
  expect tab.texts(css(".hint")) == ["Move copy 2: size 70%, turn 80°. Foot in the solid ring."]
  expect ring_at(tab, 470, 403) == :absent
}

fn drag_between(tab: BrowserTab, from: Point, to: Point) {
  [start, end] = [from, to].map(
    it => (it.x.round().to_int_clamped(), it.y.round().to_int_clamped())
  ) else panic("there are two")
  drag(tab, start, end)
}

test "on each of the twelve plants, rings and Mirror alone end at 100%" {
  set_time_limit(120s)
  kind = each(Species.all)
  tab = open_with(kind.name, kind.opening())
  tab.set_frame_rate(10)
  for _ in kind.secret() {
    if percent(tab) == "100%" { break }
    expect tab.count(css(".hint")) == 0
    tab.click("Hint")

    // The size and the turn only tell the test which rings are showing.
    words = hint_text(tab)
    wanted = kind.secret().first_where(it => words.contains("size {it.size}%, turn {it.turn}°"))
      else panic("a hint marks one of the answer's copies")
    expect words.ends_with("Foot in the solid ring, handle in the dashed ring.")
    if words.starts_with("Add") { tab.click("Add a copy") }
    if words.contains("mirrored") { tab.click("Mirror") }
    held = recorded_copies(tab, kind.name)?.get((selected(tab).to_int() else 0) - 1)
      else panic("a copy is selected")
    drag_between(tab, held.foot(), wanted.foot())
    handle = handle_of(Placement { ..held, x: wanted.x, y: wanted.y })
    drag_between(tab, handle, dashed_ring(wanted) else panic("there's no dashed ring"))
  }

  expect percent(tab) == "100%"
  expect recorded_copies(tab, kind.name)?.all(it => kind.secret().has(it)) == true
}

test "Escape takes back a pull to the dashed ring, and the same hint is showing again" {
  set_time_limit(120s)
  tab = open_with("radish", [Placement { x: -35, y: 255, size: 90, turn: -76 }] + radish[1..])
  tab.click("Hint")
  hint = tab.texts(css(".hint"))
  expect hint.size == 1
  pull(tab, (-470, 440), (-492, 440))
  expect percent(tab) == "100%"
  tab.press("escape")
  tab.pointer_up()
  expect readings(tab) == ["90%", "-76°"] and percent(tab) == "46%"
  expect tab.texts(css(".hint")) == hint and tab.is_disabled(button("Undo"))
}

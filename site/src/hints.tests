// What a hint says and marks, and when it goes. hint_rings.tests follows its rings.
import test_tabs { BrowserTab, TestColor, css }
import ./helpers {
  button, choose, color_at, drag, hint_text, open_game, open_with, percent, pink, place, point_at,
  pull, recorded_copies, ring_at, selected,
}
import ./rules/placement { Placement, fresh_copy }
import ./rules/samples { fern_copies, scattered, twins_code }
import ./rules/species { Species }

with test_tabs

const stray = Placement { x: 200, y: 400, size: 45 }

// These span one of a hint's stripes and the gap beside it.
fn colors_across(tab: BrowserTab, x: Int, y: Int) -> List<TestColor> {
  List.filled_by(10, i => color_at(tab, "#board", x - 9 + 2 * i, y))
}

test "a hint marks a missing copy without changing the score, and goes once that's in place" {
  tab = open_game()
  before = percent(tab)
  tab.click("Hint")

  // Copy 5 is the nearest to both gaps. It's 291 from the upper one, and 259 from the lower.
  expect hint_text(tab)
    == "Move copy 5: size 47%, turn 35°. Foot in the solid ring, handle in the dashed ring."
  expect percent(tab) == before
  drag(tab, (170, 230), (-400, 0))
  expect colors_across(tab, 170, 427).has(pink)
  drag(tab, (-400, 0), (130, 370))
  expect tab.count(css(".hint")) == 0
}

test "a hint can be put away, and doesn't follow the player to another plant" {
  tab = open_game()
  tab.click("Hint")
  tab.click("Hint")
  expect tab.count(css(".hint")) == 0
  tab.click("Hint")
  choose(tab, "Fern")
  expect tab.count(css(".hint")) == 0
}

fn has_no_rings(tab: BrowserTab) -> Bool {
  (fern_copies + [stray]).all(placed => ring_at(tab, placed.x, placed.y) == :absent)
}

test "a hint says to remove a spare copy, and then that the match is perfect" {
  set_time_limit(120s)
  (spare, match_with_it) = each((stray, "74%"), (fern_copies[1], "88%"))
  tab = open_with("fern", fern_copies + [spare])
  tab.click("Hint")
  expect percent(tab) == match_with_it and hint_text(tab) == "Remove copy 4."
  expect has_no_rings(tab)
  tab.click(button("Remove"))
  tab.click("Hint")
  expect percent(tab) == "100%"
    and hint_text(tab) == "This is a perfect match."
    and has_no_rings(tab)
}

test "a hint asks for the second of two identical copies" {
  tab = open_game("/?challenge={twins_code}")
  twin = Placement { x: -100, y: 150, size: 45, turn: -62 }
  place(tab, twins_code, [Placement { x: 0, y: 240, size: 72 }, twin])
  tab.click("Hint")
  expect percent(tab) == "97%" and hint_text(tab).starts_with("Add a copy: size 45%, turn -62°.")

  // Otherwise the twin's lever crosses the ring.
  tab.click("Copy 1")

  // The handle is 45% of 850 from the foot, at 62° left of upright.
  expect ring_at(tab, -100, 150) == :solid
  expect ring_at(tab, -438, 330) == :dashed
}

test "a hint's stripes keep their own color over a copy, which shows between them" {
  tab = open_game()
  drag(tab, (170, 230), (136, 370))
  drag(tab, (120, 90), (150, 260))
  covered = color_at(tab, "#board", 170, 427)
  tab.click("Hint")
  expect hint_text(tab).starts_with("Move copy 5")

  // The hint selects copy 5, whose lever crosses this spot.
  tab.click("Copy 4")
  expect colors_across(tab, 170, 427).has(pink) and colors_across(tab, 170, 427).has(covered)
}

// Goes by the hint's words alone, but for the foot, which the size and the turn identify.
fn obey(text: Str, secret: [Placement], edit copies: List<Placement>) {
  if text.starts_with("Remove") {
    _ = copies.remove(number_in(text) - 1)
    return
  }

  if not text.starts_with("Move") { copies.push(fresh_copy) }
  at = if text.starts_with("Move") { number_in(text) - 1 } else { copies.size - 1 }
  expect copies.count(it => it == copies[at]) > secret.count(it => it == copies[at])
  marked = secret.first_where(it => text.contains("size {it.size}%, turn {it.turn}°"))
    else panic("a hint marks one of the answer's copies")
  is_mirrored =
    text.contains("mirrored") or (copies[at].is_mirrored and not text.contains("Mirror off"))
  copies[at] = Placement { ..marked, is_mirrored }
}

fn number_in(text: Str) -> Int {
  text.words().list()[2].first_bytes(1).to_int() else panic("the hint names a copy")
}

test "doing what each hint says ends at 100%, and never moves a copy that's in its place" {
  set_time_limit(120s)
  seed = each(0..8)
  secret = Species.staghorn.secret()
  var copies: List<Placement> = scattered(seed)
  for i in 0..copies.size by 2 { copies[i] = secret[(seed + i / 4) % 3] }
  tab = open_with("staghorn", copies)
  for _ in 0..max(copies.size, secret.size) {
    if percent(tab) == "100%" { break }
    tab.click("Hint")
    obey(hint_text(tab), secret, edit copies)
    place(tab, "staghorn", copies)
  }

  expect percent(tab) == "100%"
}

test "a hint that's showing goes when the copies are renumbered, and Undo doesn't bring it back" {
  tab = open_with("fern", [fern_copies[0], stray, stray.mirrored(), fern_copies[1], fern_copies[2]])
  tab.click("Hint")
  expect hint_text(tab).starts_with("Remove copy")
  tab.click("Copy 1")
  tab.click(button("Remove"))
  expect hint_text(tab) == ""
  tab.press("ctrl+z")
  expect hint_text(tab) == ""
}

test "a hint to add a copy names it once it's there, and stays until it's exactly in place" {
  tab = open_with("fern", [fern_copies[0], fern_copies[1].moved(40, 0)])
  tab.click("Hint")
  expect hint_text(tab).starts_with("Add a copy: size 38%, turn 55°.")
  tab.click("Add a copy")
  drag(tab, (0, 400), (14, 90))
  tab.type("Size", "38")
  tab.type("Turn", "55")
  expect hint_text(tab).starts_with("Move copy 3: size 38%, turn 55°.")
  tab.press_in(css("#board"), "shift+right")
  expect hint_text(tab) == ""
}

test "a perfect match stops being called one as soon as a drag spoils it" {
  tab = open_with("fern", fern_copies)
  tab.click("Hint")
  expect hint_text(tab) == "This is a perfect match."
  pull(tab, (15, 90), (200, 400))
  expect hint_text(tab) == ""
}

const nearly_right = Placement { x: 2, y: 149, size: 83, turn: 4 }

test "asking for a hint selects the copy that it names, with no step to undo" {
  (copies, words, number) = each(
    ([nearly_right] + fern_copies[1..], "Move copy 1", "1"),
    ([fern_copies[0], stray] + fern_copies[1..], "Remove copy 2", "2"),
  )

  tab = open_with("fern", copies)
  tab.click("Copy 3")
  tab.click("Hint")
  expect hint_text(tab).starts_with(words) and selected(tab) == number
  expect tab.is_disabled(button("Undo"))
}

test "a hint that names no copy leaves the selection, and so does putting a hint away" {
  tab = open_with("fern", each(fern_copies, fern_copies[..2], [nearly_right] + fern_copies[1..]))
  if percent(tab) == "76%" { tab.click("Hint") }
  tab.click("Copy 2")
  tab.click("Hint")
  expect not hint_text(tab).starts_with("Move") and selected(tab) == "2"
}

test "a hint that selects another copy ends a drag, so the pointer doesn't take that one" {
  tab = open_with("fern", [stray] + fern_copies[1..])
  pull(tab, (15, 90), (17, 90))
  tab.press_in("Hint", "enter")
  held = recorded_copies(tab, "fern")
  point_at(tab, 300, 300)
  tab.pointer_up()
  expect hint_text(tab).starts_with("Move copy 1") and selected(tab) == "1"
  expect recorded_copies(tab, "fern") == held and held?.first() == stray
}

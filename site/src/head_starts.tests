// What a friend finds when a challenge's link has a head start.
import test_tabs { BrowserTab, css, role }
import ./helpers {
  button, copy_count, drag, fern_with_two_given, given_text, open_game, percent, recorded_copies,
}
import ./rules/arrangement { Arrangement, seedling }
import ./rules/placement { Placement }
import ./rules/samples { fern_code, reversed_fern_code, twins_code }

with test_tabs

const stem = Placement { x: 0, y: 150, size: 84, turn: 3 }
const left_frond = Placement { x: -15, y: 130, size: 38, turn: -58 }
const right_frond = Placement { x: 15, y: 90, size: 38, turn: 55 }

// The page doesn't show where a foot is, and saves nothing until a change. So this makes one, and
// undoes it.
fn copies_on(tab: BrowserTab, key: Str) -> Arrangement? {
  tab.click("Add a copy")
  tab.click(button("Undo"))
  recorded_copies(tab, key)
}

test "a head start opens with the largest copies in place, and of equal ones the sender's first" {
  set_time_limit(120s)
  cases: List<(Text, Arrangement, Text)> = [
    (fern_code, [stem, left_frond], "46%"),
    (fern_code, [stem], "9%"),
    (reversed_fern_code, [stem, right_frond], "44%"),
  ]

  (code, copies, shown) = cases[each(0..3)]
  tab = open_game("/?given={copies.size}&challenge={code}")
  expect percent(tab) == shown and given_text(tab) == "{copies.size} given"
  expect tab.texts(css("#par")) == ["made of 3 copies of itself"]
  expect tab.is_disabled(button("Undo")) and tab.count(role(:alert)) == 0
  expect copies_on(tab, "{code}/{copies.size}") == copies
}

test "a hint asks for the copy that wasn't given, and doing as it says reaches 100%" {
  tab = open_game(fern_with_two_given)
  tab.click("Hint")
  expect tab.has_text(css(".hint"), "Add a copy: size 38%, turn 55°.")
  tab.click("Add a copy")
  drag(tab, (0, 400), (15, 90))
  tab.type("Size", "38")
  tab.type("Turn", "55")
  expect percent(tab) == "100%" and tab.is_visible("Best in show!")
}

test "a given copy can be removed, and Start over brings it back" {
  code = "865f99968-6374d9152-a9437bede-5e0e9fa62-ae9a96a8e-cream"
  given: Arrangement = [
    Placement { x: 0, y: 420, size: 48 },
    Placement { x: -130, y: 370, size: 47, turn: -35 },
    Placement { x: 130, y: 370, size: 47, turn: 35 },
  ]

  tab = open_game("/?given=3&challenge={code}")
  expect percent(tab) == "51%"
  tab.click("Copy 1")
  tab.click(button("Remove"))
  tab.reload()
  expect copy_count(tab) == 2 and given_text(tab) == "3 given"
  tab.click(button("Start over"))
  expect percent(tab) == "51%" and recorded_copies(tab, "{code}/3") == given
  tab.click(button("Undo"))
  expect copy_count(tab) == 2 and recorded_copies(tab, "{code}/3") == given[1..]
}

test "each head start keeps its own copies and steps, apart from the plain link's" {
  set_time_limit(120s)
  tab = open_game("/?challenge={fern_code}")
  tab.click("Add a copy")
  tab.visit(fern_with_two_given)
  expect copy_count(tab) == 2 and percent(tab) == "46%" and tab.is_disabled(button("Undo"))
  tab.press("left")
  tab.visit("/?given=1&challenge={fern_code}")
  expect copy_count(tab) == 1 and percent(tab) == "9%" and tab.is_disabled(button("Undo"))

  tab.visit("/?challenge={fern_code}")
  expect copy_count(tab) == 3 and given_text(tab) == ""
  tab.click(button("Undo"))
  expect recorded_copies(tab, fern_code) == seedling
    and percent(tab) == "19%"
    and tab.is_disabled(button("Undo"))

  tab.visit(fern_with_two_given)
  expect recorded_copies(tab, "{fern_code}/2") == [stem, left_frond.moved(-4, 0)]
  tab.click(button("Undo"))
  expect percent(tab) == "46%" and tab.is_disabled(button("Undo"))
}

test "tabs that are open together share a board only if they have the same head start" {
  set_time_limit(120s)
  tabs = ["", "given=1&", "given=2&", "given=2&name=Fred&"].map(start => {
    open_game("/?{start}challenge={fern_code}")
  })

  for at, tab in tabs {
    for _ in 0..=at { tab.press("a") }
    tab.press("delete")
  }

  expect tabs.map(copy_count) == [2, 2, 7, 7]
}

// A screen's first line is its address.
fn page_text(tab: BrowserTab) -> Text { tab.screen().lines()[1..].join("\n") }

test "a link whose head start is out of range, or isn't a number, is the plain link" {
  set_time_limit(120s)
  tab = open_game("/?challenge={fern_code}")
  tab.click("Add a copy")
  tab.reload()
  plain = page_text(tab)
  for given in ["=0", "=3", "=99", "=-1", "=two", "=", "", "=1.5", "=" + "9".repeat(30)] {
    tab.visit("/?given{given}&challenge={fern_code}")
    expect page_text(tab) == plain and copy_count(tab) == 3 and tab.is_enabled(button("Undo"))
    expect given_text(tab) == "" and tab.count(role(:alert)) == 0
  }
}

test "a link whose head start would win is the plain link" {
  tab = open_game("/?given=2&challenge={twins_code}")
  expect given_text(tab) == "" and tab.count(role(:alert)) == 0
  expect tab.is_visible("Reach 80% to win.") and copies_on(tab, twins_code) == seedling
  tab.visit("/?given=1&challenge={twins_code}")
  expect given_text(tab) == "1 given"
}

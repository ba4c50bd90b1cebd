// A 1280 by 800 window shows the whole page.
import test_tabs { BrowserTab, css, role, wait }
import ./helpers { open_game, place }
import ./rules/species { Species }

with test_tabs

const fern = "864d15d2e-8244ae994-8a4fee9f6-green"
const damaged = "/?given=2&challenge=864d15d2e-82"

fn open_window(address: Str, is_touched: Bool) -> BrowserTab {
  tab = open_game(address, on_phone: is_touched)
  tab.set_frame_rate(4)
  tab.resize(1280, 800)
  tab
}

fn expect_no_scrolling(tab: BrowserTab) {
  tab.scroll_by(css("#board"), 0.0, 500.0)
  wait(500ms)
  page = tab.bounding_box(css(".page"))
  expect page.y == 0.0 and page.height <= 800.0
  expect not tab.overflows_horizontally(css("html"))
}

test "the first plant, a won fern, eight copies, a head start, a warning and a wide name all fit" {
  set_time_limit(120s)
  tab = open_window("/", is_touched: each(false, true))
  for address in [
    "/",
    "/?given=2&challenge={fern}",
    "/?name={"W".repeat(40)}&challenge={fern}",
    damaged,
  ] {
    tab.visit(address)
    expect_no_scrolling(tab)
  }

  expect tab.has_text(role(:alert), "damaged")
  tab.visit("/?plant=fern")
  place(tab, "fern", Species.fern.secret())
  expect tab.is_visible("Next plant")
  expect_no_scrolling(tab)
  for plant in ["fern", "greenhouse"] {
    tab.visit("/?plant={plant}")
    for _ in 0..5 { tab.press("a") }
    expect tab.is_disabled("Add a copy")
    expect_no_scrolling(tab)
  }
}

// The longest that a link can carry, in wide, tall and unbroken letters.
const names: List<Text> = [
  "W".repeat(120),
  "Grandma's purple sprouting broccoli ".repeat(4),
  "花🥦".repeat(20),
]

test "it fits with every message at once, under any name, with from no copies to eight" {
  set_time_limit(120s)
  (address, key, secret) = each(
    (damaged, "cauliflower", Species.cauliflower.secret()),
    ("/?name={names[0]}&challenge={fern}", fern, Species.fern.secret()),
    ("/?name={names[1]}&challenge={fern}", fern, Species.fern.secret()),
    ("/?given=2&name={names[2]}&challenge={fern}", "{fern}/2", Species.fern.secret()),
  )

  tab = open_window(address, is_touched: each(false, true))
  place(tab, key, secret.map(it => it.moved(8, -6).with_size(it.size - 2).with_turn(it.turn + 3)))
  tab.set_storage_full(true)
  tab.press("f")
  wait(50ms)
  expect tab.has_text(css("#settled"), "Settled") and tab.has_text(css("body"), "couldn't be saved")
  tab.click("Hint")
  expect_no_scrolling(tab)
  for pressed in ["a", "delete"] {
    for _ in 0..8 { tab.press(pressed) }
    expect_no_scrolling(tab)
  }
}

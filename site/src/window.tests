// A 1280 by 800 window shows the whole page.
import test_tabs { BrowserTab, css, role, wait }
import ./helpers { cut_link, fern_with_two_given, not_saved, open_sized, place }
import ./rules/samples { fern_code, fern_copies, slipped }
import ./rules/species { Species }

with test_tabs

fn open_window(address: Str, is_touched: Bool) -> BrowserTab {
  tab = open_sized(address, 1280, 800, is_touched)
  tab.set_frame_rate(4)
  tab
}

fn expect_no_scrolling(tab: BrowserTab) {
  tab.scroll_by(css("#board"), 0.0, 500.0)
  wait(500ms)
  page = tab.bounding_box(css(".page"))
  expect page.y == 0.0 and page.height <= 800.0
  expect not tab.overflows_horizontally(css("html"))
}

test "the first plant, a won fern, eight copies, a head start, a warning and a wide name all fit" {
  set_time_limit(120s)
  tab = open_window("/", is_touched: each(false, true))
  for address in [
    "/",
    fern_with_two_given,
    "/?name={"W".repeat(40)}&challenge={fern_code}",
    cut_link,
  ] {
    tab.visit(address)
    expect_no_scrolling(tab)
  }

  expect tab.has_text(role(:alert), "damaged")
  tab.visit("/?plant=fern")
  place(tab, "fern", fern_copies)
  expect tab.is_visible("Next plant")
  expect_no_scrolling(tab)
  for plant in ["fern", "greenhouse"] {
    tab.visit("/?plant={plant}")
    for _ in 0..5 { tab.press("a") }
    expect tab.is_disabled("Add a copy")
    expect_no_scrolling(tab)
  }
}

// The longest that a link can carry, in wide, tall and unbroken letters.
const names: List<Text> = [
  "W".repeat(120),
  "Grandma's purple sprouting broccoli ".repeat(4),
  "花🥦".repeat(20),
]

test "it fits with every message at once, under any name, with from no copies to eight" {
  set_time_limit(120s)
  (address, key, secret) = each(
    (cut_link, "cauliflower", Species.cauliflower.secret()),
    ("/?name={names[0]}&challenge={fern_code}", fern_code, fern_copies),
    ("/?name={names[1]}&challenge={fern_code}", fern_code, fern_copies),
    ("/?given=2&name={names[2]}&challenge={fern_code}", "{fern_code}/2", fern_copies),
  )

  tab = open_window(address, is_touched: each(false, true))
  place(tab, key, slipped(secret))
  tab.set_storage_full(true)
  tab.press("f")
  wait(50ms)
  expect tab.has_text(css("#settled"), "Settled") and tab.is_visible(not_saved)
  tab.click("Hint")
  expect_no_scrolling(tab)
  for pressed in ["a", "delete"] {
    for _ in 0..8 { tab.press(pressed) }
    expect_no_scrolling(tab)
  }
}

// A 1280 by 800 window shows the whole page.
import test_tabs { BrowserTab, css, role, wait }
import ../helpers {
  cut_link, fern_with_two_given, is_in_view, not_saved, open_sized, place, settle_and_wait,
  settle_text,
}
import ../rules/samples { fern_code, fern_copies, slipped }
import ../rules/species { Species }

with test_tabs

fn open_window(address: Str, is_touched: Bool = false) -> BrowserTab {
  tab = open_sized(address, 1280, 800, is_touched)
  tab.set_frame_rate(4)
  tab
}

fn expect_no_scrolling(tab: BrowserTab) {
  tab.scroll_by(css("#board"), 0.0, 500.0)
  wait(500ms)
  expect tab.bounding_box(css(".page")).y == 0.0 and is_in_view(tab, css(".page"), 1280.0)
  expect not tab.overflows_horizontally(css("html"))
}

test "the window doesn't scroll with a win, eight copies, a head start, a warning or a wide name" {
  set_time_limit(120s)
  tab = open_window("/", is_touched: each(false, true))
  for address in [
    "/",
    fern_with_two_given,
    "/?name={"W".repeat(40)}&challenge={fern_code}",
    cut_link,
  ] {
    tab.visit(address)
    expect_no_scrolling(tab)
  }

  expect tab.has_text(role(:alert), "damaged")
  tab.visit("/?plant=fern")
  place(tab, "fern", fern_copies)
  expect tab.is_visible("Next plant")
  expect_no_scrolling(tab)
  for plant in ["fern", "greenhouse"] {
    tab.visit("/?plant={plant}")
    for _ in 0..5 { tab.press("a") }
    expect tab.is_disabled("Add a copy")
    expect_no_scrolling(tab)
  }
}

test "the window doesn't scroll with eight copies and a hint" {
  set_time_limit(120s)
  tab = open_window(each("/", "/?plant=greenhouse", fern_with_two_given))
  for _ in 0..6 { tab.press("a") }
  if tab.is_visible("Hint") { tab.click("Hint") }
  expect_no_scrolling(tab)
}

test "the window doesn't scroll with Settle's message and the longest verdict" {
  set_time_limit(120s)
  tab = open_window("/?plant=romanesco")
  place(tab, "romanesco", slipped(Species.romanesco.secret()))
  settle_and_wait(tab)
  expect settle_text(tab).starts_with("Settled")
    and tab.has_text(css("#verdict"), "A fine specimen!")
  expect_no_scrolling(tab)
}

test "a window that's widened from a phone's size shows a head start beside the widest name" {
  set_time_limit(120s)
  tab = open_sized("{fern_with_two_given}&name={"W".repeat(40)}", 390, 800)
  tab.resize(1280, 800)
  expect is_in_view(tab, css("#given"), 1280.0)
  expect_no_scrolling(tab)
}

// The longest that a link can carry, in wide, tall and unbroken letters.
const names: List<Text> = [
  "W".repeat(120),
  "Grandma's purple sprouting broccoli ".repeat(4),
  "花🥦".repeat(20),
]

test "the window doesn't scroll with every message at once, any name, and no copies to eight" {
  set_time_limit(120s)
  (address, key, secret) = each(
    (cut_link, "cauliflower", Species.cauliflower.secret()),
    ("/?name={names[0]}&challenge={fern_code}", fern_code, fern_copies),
    ("/?name={names[1]}&challenge={fern_code}", fern_code, fern_copies),
    ("/?given=2&name={names[2]}&challenge={fern_code}", "{fern_code}/2", fern_copies),
  )

  tab = open_window(address, is_touched: each(false, true))
  place(tab, key, slipped(secret))
  tab.set_storage_full(true)
  tab.press("f")
  wait(50ms)
  expect settle_text(tab).starts_with("Settled") and tab.is_visible(not_saved)
  tab.click("Hint")
  expect_no_scrolling(tab)
  for pressed in ["a", "delete"] {
    for _ in 0..8 { tab.press(pressed) }
    expect_no_scrolling(tab)
  }
}

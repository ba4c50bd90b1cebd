// A 1280 by 800 window shows the whole page.
import test_tabs { BrowserTab, css, role, wait }
import ./helpers { open_game, place }
import ./rules/species { Species }

with test_tabs

const fern = "864d15d2e-8244ae994-8a4fee9f6-green"
const damaged = "/?given=2&challenge=864d15d2e-82"

fn open_window(address: Str, is_touched: Bool) -> BrowserTab {
  tab = open_game(address, on_phone: is_touched)
  tab.set_frame_rate(4)
  tab.resize(1280, 800)
  tab
}

fn expect_no_scrolling(tab: BrowserTab) {
  tab.scroll_by(css("#board"), 0.0, 500.0)
  wait(500ms)
  page = tab.bounding_box(css(".page"))
  expect page.y == 0.0 and page.height <= 800.0
  expect not tab.overflows_horizontally(css("html"))
}

test "the first plant, a won fern, eight copies, a head start, a warning and a wide name all fit" {
  set_time_limit(120s)
  tab = open_window("/", is_touched: each(false, true))
  for address in [
    "/",
    "/?given=2&challenge={fern}",
    "/?name={"W".repeat(40)}&challenge={fern}",
    damaged,
  ] {
    tab.visit(address)
    expect_no_scrolling(tab)
  }

  expect tab.has_text(role(:alert), "damaged")
  tab.visit("/?plant=fern")
  place(tab, "fern", Species.fern.secret())
  expect tab.is_visible("Next plant")
  expect_no_scrolling(tab)
  for plant in ["fern", "greenhouse"] {
    tab.visit("/?plant={plant}")
    for _ in 0..5 { tab.press("a") }
    expect tab.is_disabled("Add a copy")
    expect_no_scrolling(tab)
  }
}

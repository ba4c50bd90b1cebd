// Steps that page tests share. Positions are in the board's units, with y pointing up.
import json
import test_tabs { BrowserTab, TestColor, css, open_blank_tab, role, wait }
import ./rules/arrangement { Arrangement }
import ./rules/progress { Record }
import ./rules/samples { fern_code }

pub const fern_with_two_given = "/?given=2&challenge={fern_code}"

// That link, cut short in its second copy.
pub const cut_link = "/?given=2&challenge=864d15d2e-82"

pub const not_saved = "Your changes couldn't be saved on this device."

// A button that has a tooltip is found this way, since its label alone would match them both.
pub fn button(label: Str) -> Text { role(:button, label) }

// Opens the page with its plant fully grown, and waits until it has been painted.
pub fn open_game(address: Str = "/", on_phone: Bool = false, browser: Str = "tab") -> BrowserTab {
  tab = open_blank_tab(browser)
  tab.set_reduced_motion(true)
  if on_phone {
    tab.add_touch_screen()
    tab.resize(390, 800, 3.0)
  }

  tab.visit(address)
  wait(50ms)
  tab
}

// Reloads the puzzle that has this key, with these copies left on its board.
pub fn place(tab: BrowserTab, key: Str, copies: Arrangement) {
  tab.store(:local, "progress/{key}", json.encode(Record { copies, best: 0 }))
  tab.reload()
}

// Opens one of the twelve plants or the greenhouse, with these copies on its board.
pub fn open_with(plant: Str, copies: Arrangement) -> BrowserTab {
  tab = open_game("/?plant={plant}")
  place(tab, plant, copies)
  tab
}

// The copies that a reload would bring, for the puzzle that has this key.
pub fn saved_copies(tab: BrowserTab, key: Str) -> Arrangement? {
  json.try_decode<Record>(try tab.stored(:local, "progress/{key}"))?.copies
}

pub fn pixels(tab: BrowserTab, canvas: Str, x: Int, y: Int) -> (F64, F64) {
  zoom = tab.bounding_box(css(canvas)).width / 1000.0
  (F64(x + 500) * zoom, F64(940 - y) * zoom)
}

pub fn point_at(tab: BrowserTab, x: Int, y: Int) {
  (left, top) = pixels(tab, "#board", x, y)
  tab.point_at(css("#board"), left, top)
}

// Presses at one point, and moves to another without letting go.
pub fn pull(tab: BrowserTab, from: (Int, Int), to: (Int, Int)) {
  point_at(tab, from.0, from.1)
  tab.pointer_down()
  point_at(tab, to.0, to.1)
}

pub fn drag(tab: BrowserTab, from: (Int, Int), to: (Int, Int)) {
  pull(tab, from, to)
  tab.pointer_up()
}

pub fn color_at(tab: BrowserTab, canvas: Str, x: Int, y: Int) -> TestColor {
  wait(50ms)
  (left, top) = pixels(tab, canvas, x, y)
  tab.color_at(css(canvas), left, top)
}

pub fn is_painted(tab: BrowserTab, canvas: Str, x: Int, y: Int) -> Bool {
  color_at(tab, canvas, x, y).a > 0
}

// The selected copy's size and turn, as the sliders show them.
pub fn readings(tab: BrowserTab) -> List<Text> { tab.texts(css(".amount")) }

pub fn copy_count(tab: BrowserTab) -> Int { tab.count(css("button.copy")) }

// The selected copy's number, which is empty if there's none.
pub fn selected(tab: BrowserTab) -> Text {
  tab.texts(css("button.copy[aria-pressed=true]")).join("")
}

pub fn percent(tab: BrowserTab) -> Text { tab.texts(css("#percent")).join("") }

pub fn stars_of(tab: BrowserTab, name: Str) -> Text { tab.name_of(css("a[href$={name}] .stars")) }

// Drags the first plant's two stray copies home.
pub fn solve_cauliflower(tab: BrowserTab) {
  drag(tab, (170, 230), (130, 370))
  drag(tab, (120, 90), (150, 260))
}

pub fn scroll_to_bottom(tab: BrowserTab) {
  tab.scroll_by(css("#board"), 0.0, 2000.0)
  wait(500ms)
}

pub fn choose(tab: BrowserTab, title: Str) { tab.click(css("nav .name", text: title)) }

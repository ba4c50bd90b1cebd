// Steps that page tests share. Positions are in the board's units, with y pointing up.
import json
import test_tabs { BrowserTab, TestColor, css, open_blank_tab, role, wait }
import ./rules/arrangement { Arrangement }
import ./rules/challenge { Challenge }
import ./rules/progress { Record }
import ./rules/samples { fern_code }

pub const fern_with_two_given = "/?given=2&challenge={fern_code}"

// That link, cut short in its second copy.
pub const cut_link = "/?given=2&challenge=864d15d2e-82"

pub const not_saved = "Your changes couldn't be saved on this device."

// The colors of a hint, of a handle, and of the grid's missed and spilled cells.
pub const pink = TestColor { r: 0xff, g: 0x2d, b: 0x95, a: 255 }
pub const white = TestColor { r: 0xff, g: 0xff, b: 0xff, a: 255 }
pub const blue = TestColor { r: 0x5a, g: 0xb8, b: 0xff, a: 255 }
pub const orange = TestColor { r: 0xff, g: 0x8a, b: 0x4c, a: 255 }

// A button that has a tooltip is found this way, since its label alone would match them both.
pub fn button(label: Str) -> Text { role(:button, label) }

// Opens the page with its plant fully grown, and waits until it has been painted.
pub fn open_game(address: Str = "/", on_phone: Bool = false, browser: Str = "tab") -> BrowserTab {
  tab = open_blank_tab(browser)
  tab.set_reduced_motion(true)
  if on_phone {
    tab.add_touch_screen()
    tab.resize(390, 800, 3.0)
  }

  tab.visit(address)
  wait(50ms)
  tab
}

// The same, in a window of this size.
pub fn open_sized(address: Str, width: Int, height: Int, is_touched: Bool = false) -> BrowserTab {
  tab = open_game(address, on_phone: is_touched)
  tab.resize(width, height)
  tab
}

// Opens one of the twelve plants or the greenhouse, with these copies on its board.
pub fn open_with(plant: Str, copies: Arrangement) -> BrowserTab {
  tab = open_game("/?plant={plant}")
  place(tab, plant, copies)
  tab
}

// Opens a plain challenge whose target is grown from these copies.
pub fn open_challenge(secret: Arrangement) -> BrowserTab {
  open_game("/?challenge={Challenge { secret, coloring: :teal }.code()}")
}

// Gives the puzzle that has this key a record of these copies, with no stars, and reloads.
pub fn place(tab: BrowserTab, key: Str, copies: Arrangement) {
  tab.store(:local, "progress/{key}", json.encode(Record { copies, best: 0 }))
  tab.reload()
}

// The copies in this puzzle's own record, which is none until it has been changed or placed. An
// earlier version's journal isn't read, so a reload may bring others.
pub fn recorded_copies(tab: BrowserTab, key: Str) -> Arrangement? {
  json.try_decode<Record>(try tab.stored(:local, "progress/{key}"))?.copies
}

// All that the page has stored, by name.
pub fn stored_texts(tab: BrowserTab) -> Map<Text, Text> {
  Map.of(tab.stored_keys(:local), name => (name, tab.stored(:local, name) else ""))
}

// Where a point of the board is, in pixels from a canvas's top left corner.
pub fn pixels(tab: BrowserTab, canvas: Str, x: Int, y: Int) -> (F64, F64) {
  zoom = tab.bounding_box(css(canvas)).width / 1000.0
  (F64(x + 500) * zoom, F64(940 - y) * zoom)
}

pub fn point_at(tab: BrowserTab, x: Int, y: Int) {
  (left, top) = pixels(tab, "#board", x, y)
  tab.point_at(css("#board"), left, top)
}

// Presses at one point, and moves to another without letting go.
pub fn pull(tab: BrowserTab, from: (Int, Int), to: (Int, Int)) {
  point_at(tab, from.0, from.1)
  tab.pointer_down()
  point_at(tab, to.0, to.1)
}

pub fn drag(tab: BrowserTab, from: (Int, Int), to: (Int, Int)) {
  pull(tab, from, to)
  tab.pointer_up()
}

pub fn color_at(tab: BrowserTab, canvas: Str, x: Int, y: Int) -> TestColor {
  wait(50ms)
  (left, top) = pixels(tab, canvas, x, y)
  tab.color_at(css(canvas), left, top)
}

pub fn is_painted(tab: BrowserTab, canvas: Str, x: Int, y: Int) -> Bool {
  color_at(tab, canvas, x, y).a > 0
}

pub type Ring = solid | dashed | absent | unclear

// Which of a hint's rings is drawn round this point. Of a dashed one, only the part that's on the
// board has to show.
pub fn ring_at(tab: BrowserTab, x: Int, y: Int) -> Ring {
  wait(50ms)
  all_round = pink_at(tab, x, y, List.filled_by(40, i => 9.0 * F64(i)))
  dashes = pink_at(tab, x, y, List.filled_by(8, i => 45.0 * F64(i) + 13.5))
  pinks = all_round.count(is_pink => is_pink)
  if pinks == 0 and not dashes.has(true) { return :absent }
  if pinks == 40 { return :solid }
  is_gapped = 15 * all_round.size <= 40 * pinks <= 30 * all_round.size
  if is_gapped and not dashes.has(false) { :dashed } else { :unclear }
}

// Whether a ring round this point is pink at each of these angles that's on the board.
fn pink_at(tab: BrowserTab, x: Int, y: Int, degrees: [F64]) -> List<Bool> {
  (left, top) = pixels(tab, "#board", x, y)
  side = tab.bounding_box(css("#board")).width
  degrees
    .map(it => (left + 18.0 * it.to_radians().cos(), top + 18.0 * it.to_radians().sin()))
    .filter(((across, down)) => 0.0 < across < side and 0.0 < down < side)
    .map(((across, down)) => tab.color_at(css("#board"), across, down) == pink)
}

// It's empty if nothing that matches is showing.
pub fn text_of(tab: BrowserTab, selector: Str) -> Text { tab.texts(css(selector)).join("") }

// The selected copy's size and turn, as the sliders show them.
pub fn readings(tab: BrowserTab) -> List<Text> { tab.texts(css(".amount")) }

pub fn copy_count(tab: BrowserTab) -> Int { tab.count(css("button.copy")) }

// The selected copy's number, which is empty if there's none.
pub fn selected(tab: BrowserTab) -> Text { text_of(tab, "button.copy[aria-pressed=true]") }

pub fn percent(tab: BrowserTab) -> Text { text_of(tab, "#percent") }
pub fn hint_text(tab: BrowserTab) -> Text { text_of(tab, ".hint") }
pub fn settle_text(tab: BrowserTab) -> Text { text_of(tab, "#settled") }
pub fn given_text(tab: BrowserTab) -> Text { text_of(tab, "#given") }

// What the shelf shows for one of the twelve plants.
pub fn stars_of(tab: BrowserTab, name: Str) -> Text { tab.name_of(css("a[href$={name}] .stars")) }

// Drags the first plant's two stray copies home.
pub fn solve_cauliflower(tab: BrowserTab) {
  drag(tab, (170, 230), (130, 370))
  drag(tab, (120, 90), (150, 260))
}

pub fn settle_and_wait(tab: BrowserTab) {
  tab.click("Settle")
  wait(50ms)
}

pub fn scroll_to_bottom(tab: BrowserTab) {
  tab.scroll_by(css("#board"), 0.0, 2000.0)
  wait(500ms)
}

// Goes to a plant by its title on the shelf.
pub fn choose(tab: BrowserTab, title: Str) { tab.click(css("nav .name", text: title)) }

// Each is a step to undo, which makes copy 2 of the usual opening 1% larger.
pub fn take_steps(tab: BrowserTab, count: Int) {
  for _ in 0..count {
    tab.press("w")
    tab.click("Copy 2")
  }
}

// Returns how many steps there were.
pub fn undo_all(tab: BrowserTab) -> Int {
  var count = 0
  while tab.is_enabled(button("Undo")) {
    tab.click(button("Undo"))
    count += 1
  }

  count
}

// The part of a challenge's link that a tab can visit.
pub fn address_in(link: Str) -> Text { "/?{link.cut('?').1 else ""}" }

// Whether all of the target is in a window of this width that's 800 pixels high.
pub fn is_in_view(tab: BrowserTab, target: Str, width: F64) -> Bool {
  box = tab.bounding_box(target)
  box.x >= 0.0 and box.y >= 0.0 and box.x + box.width <= width and box.y + box.height <= 800.0
}

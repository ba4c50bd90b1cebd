// What a player sees has to be what's scored. These read the canvases back, cell by cell.
import test_tabs { BrowserTab, TestColor, becomes_true, css, wait }
import ../helpers {
  blue, button, color_at, copy_count, drag, is_painted, open_challenge, open_game, open_with,
  orange,
}
import ../rules/arrangement { Arrangement }
import ../rules/grid { Cells, cells_of }
import ../rules/placement { Placement }
import ../rules/samples { Oddity, fern_copies, scattered }
import ../rules/species { Species }
import ./png { Picture }

with test_tabs

type Flaw = unscored(column: Int, row: Int) | unpainted(column: Int, row: Int)

// `cell_width` is in pixels.
type Canvas { tab: BrowserTab, target: Text, cell_width: F64 }

fn Canvas.new(tab: BrowserTab, selector: Str) -> Canvas {
  // A plant is only sketched until the player pauses.
  wait(1s)
  Canvas { tab, target: css(selector), cell_width: tab.bounding_box(css(selector)).width / 50.0 }
}

// `across` and `down` are in cells, from the top left corner.
fn Canvas.color(self, across: F64, down: F64) -> TestColor {
  @tab.color_at(@target, across * @cell_width, down * @cell_width)
}

// Tries every pixel from edge to edge, in an order that leaps about so as to meet a twig early.
fn Canvas.has_paint_in(self, column: Int, row: Int) -> Bool {
  for step in 0..144 {
    spot = (78 + 55 * step) % 144
    (right, down) = (F64(spot % 12) / 11.0, F64(spot / 12) / 11.0)
    if @color(F64(column) + right, F64(row) + down).a > 0 { return true }
  }

  false
}

// One pixel can't tell if an edge just misses a cell's center, so this reads four around it.
fn Canvas.has_solid_middle(self, column: Int, row: Int) -> Bool {
  for (right, down) in [(0.35, 0.35), (0.65, 0.65), (0.35, 0.65), (0.65, 0.35)] {
    if @color(F64(column) + right, F64(row) + down).a < 255 { return false }
  }

  true
}

// A scored cell has to have some paint in it, and a cell whose middle is solid has to be scored.
// A cell at the board's edge may have no paint, since it also stands for the growth beyond it.
fn Canvas.flaws(self, scored: Cells) -> List<Flaw> {
  var flaws = List<Flaw>()
  for cell, is_scored in scored {
    (column, row) = (cell % 50, cell / 50)

    // Reading is slow, so away from the plant's outline this reads one cell in seven.
    if cell % 7 != 0 and around(column, row).all(other => scored[other] == is_scored) { continue }
    if is_scored {
      is_inside = 0 < column < 49 and 0 < row < 49
      if is_inside and not @has_paint_in(column, row) { flaws.push(:unpainted(column, row)) }
    } else if @has_solid_middle(column, row) {
      flaws.push(:unscored(column, row))
    }
  }

  flaws
}

// A portrait's finer tips may be a cell away from the ones that are scored.
fn Canvas.flaws_past_a_cell(self, scored: Cells) -> List<Flaw> {
  @flaws(scored).filter(flaw => match flaw {
    :unscored(column, row) => not around(column, row).any(cell => scored[cell])
    :unpainted(column, row) =>
      not around(column, row).any(cell => @has_paint_in(cell % 50, cell / 50))
  })
}

fn around(column: Int, row: Int) -> List<Int> {
  List.filled_by(9, i => (row + i / 3 - 1).clamp(0, 49) * 50 + (column + i % 3 - 1).clamp(0, 49))
}

// Opens a challenge, and takes away the copies that hide its silhouette.
fn open_bare(secret: Arrangement) -> BrowserTab {
  tab = open_challenge(secret)
  for _ in 0..copy_count(tab) { tab.click(button("Remove")) }
  tab
}

test "the silhouette of an odd challenge is the one that's scored" {
  set_time_limit(120s)
  secret = each(Oddity.all).copies()
  expect Canvas(open_bare(secret), "#board").flaws(cells_of(secret)) == []
}

test "the silhouette of one to eight scattered copies is the one that's scored" {
  set_time_limit(120s)
  secret = scattered(each(24..32))
  expect Canvas(open_bare(secret), "#board").flaws(cells_of(secret)) == []
}

test "the silhouette of any challenge is the one that's scored" (secret: Arrangement) {
  set_time_limit(120s)

  // No link brings an empty arrangement.
  if secret.is_empty() { return }
  expect Canvas(open_bare(secret), "#board").flaws(cells_of(secret)) == []
}

test "the silhouette of each species is the one that's scored" {
  set_time_limit(120s)
  kind = each(Species.all)
  tab = open_game("/?plant={kind.name}")
  for _ in kind.opening() { tab.click(button("Remove")) }
  expect Canvas(tab, "#board").flaws(cells_of(kind.secret())) == []
}

test "a silhouette that's nine boards high still has a sharp edge" {
  tab = open_bare([Placement { x: 0, y: 900, size: 90 }])
  wait(1s)

  // The trunk's radius is 55 at the root, and 54.4 here.
  for side in [-1, 1] {
    expect color_at(tab, "#board", side * 51, 100).a == 255
    expect not is_painted(tab, "#board", side * 58, 100)
  }
}

test "a copy shows the whole target, even the part that's far off the board" {
  tab = open_bare([Placement { x: 0, y: 900, size: 90 }])
  tab.click("Add a copy")
  drag(tab, (0, 400), (-450, 500))
  tab.type("Size", "10")
  tab.type("Turn", "90")
  wait(1s)

  // The target is a pole of 38 repeats, 8,836 high. A tenth of that lies from -450 to 434.
  expect is_painted(tab, "#board", -200, 500) and is_painted(tab, "#board", 400, 500)
  expect not is_painted(tab, "#board", 450, 500) and not is_painted(tab, "#board", 400, 520)
}

test "the garden and a challenge's preview show the plant that the player's copies score as" {
  set_time_limit(120s)
  copies = each(
    Oddity.eight_giants.copies(),
    Oddity.five_giants.copies(),
    Oddity.slow_spiral.copies(),
    scattered(3),
  )
  tab = open_with("fern", copies)
  expect Canvas(tab, "#plant").flaws_past_a_cell(cells_of(copies)) == []
  tab.click("Challenge a friend")
  expect Canvas(tab, "#preview").flaws(cells_of(copies)) == []
}

test "the grid marks just the missed and spilled cells that are counted, on any screen" {
  set_time_limit(120s)
  (wanted, grown) = (cells_of(fern_copies), cells_of(scattered(3)))
  tab = open_with("fern", scattered(3))
  (width, pixel_ratio) = each((1280, 1.0), (390, 3.0))
  tab.resize(width, 800, pixel_ratio)
  tab.click("Show cells")
  garden = Canvas(tab, "#plant")
  var missed = 0, spilled = 0
  for cell in 0..2500 {
    color = garden.color(F64(cell % 50) + 0.5, F64(cell / 50) + 0.5)
    is_blue = color == blue
    is_orange = color == orange
    expect is_blue == (wanted[cell] and not grown[cell])
    expect is_orange == (grown[cell] and not wanted[cell])
    if is_blue { missed += 1 }
    if is_orange { spilled += 1 }
  }

  expect missed > 0 and spilled > 0
  expect tab.texts(css(".count")) == ["{missed} missed", "{spilled} spilled"]
}

// The cells that have anything but the night sky in them.
fn painted_cells(picture: Picture) -> Cells {
  var cells: Cells = List.filled(2500, false)
  for y in 0..picture.width by 2 {
    for x in 0..picture.width by 2 {
      cell = y * 50 / picture.width * 50 + x * 50 / picture.width
      if picture.color(x, y) != 0x111b15 { cells[cell] = true }
    }
  }

  cells
}

test "a saved picture shows the player's plant, and not the one that the greenhouse opens with" {
  set_time_limit(120s)
  tab = open_with("greenhouse", fern_copies)
  tab.click("Save a picture")
  expect becomes_true(5s, () => tab.downloads().size == 1)

  (painted, scored) = (painted_cells(Picture.read(tab.downloads()[0].body)), cells_of(fern_copies))
  for cell in 0..2500 {
    near = around(cell % 50, cell / 50)
    if painted[cell] { expect near.any(other => scored[other]) }
    if scored[cell] { expect near.any(other => painted[other]) }
  }
}

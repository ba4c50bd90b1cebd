// The fixed grid that lies over the board, and the cells of it that a plant covers.
import ./arrangement { Arrangement }
import ./frame { Frame, Point }
import ./growth { Detail, Plant, grow }
import ./placement { board_left, board_size, board_top }
import ./stalks { Disc, Stalk, stalk_steps }

pub const grid_side = 50
pub const cell_count = grid_side * grid_side
pub const cell_size = F64(board_size) / F64(grid_side)

// Scoring has a detail of its own, so a score doesn't depend on the screen or on an animation.
const scoring_detail = Detail { finest: 0.02, most_buds: 12_000 }

// Whether each cell is covered, row by row from the top left.
pub type Cells = List<Bool> where it.size == cell_count

// Large copies grow further the more buds they're allowed. So whatever stands for a target or a
// finished plant on the screen has to start from this one.
pub fn scored_plant(placements: Arrangement) -> Plant { grow(placements, scoring_detail) }

pub fn cells_of(placements: Arrangement) -> Cells {
  claim terminates
  claim never panics except ["deep recursion"]
  claim result.has(true) == not placements.is_empty()

  cells_under(scored_plant(placements))
}

pub fn cells_under(plant: Plant) -> Cells {
  claim if not plant.buds.is_empty() { result.has(true) }
  claim if plant.buds.is_empty() and plant.forks.is_empty() { not result.has(true) }

  var cells: Cells = List.filled(cell_count, false)
  for fork in plant.forks {
    for stalk in plant.stalks { cover_stalk(edit cells, stalk, fork) }
  }

  for bud in plant.buds { cover(edit cells, bud.disc) }
  cells
}

pub fn cell_center(cell: Int) -> Point { center_of(cell % grid_side, cell / grid_side) }

// The discs of a small stalk are closer together, so most of them can be skipped.
fn cover_stalk(edit cells: Cells, stalk: Stalk, frame: Frame) {
  stride = (1.0 / frame.scale()).to_int_clamped(1, stalk_steps)
  for i in 0..stalk.discs.size by stride { cover(edit cells, stalk.discs[i].within(frame)) }
}

// A disc covers the cell that its center is in, and each cell whose center is in the disc. A cell
// that's off the board counts as the nearest one on it, so a spill can't be hidden out there.
fn cover(edit cells: Cells, disc: Disc) {
  claim cells.has(true)

  (center, radius) = (disc.center, disc.radius)
  (own_column, own_row) = (column_at(center.x), row_at(center.y))
  (nearest_column, nearest_row) = (on_grid(own_column), on_grid(own_row))
  cells[nearest_row * grid_side + nearest_column] = true
  if radius < cell_size / 2.0 { return }

  // Of all the rows or columns that one at the edge stands for, the disc is widest in its own.
  for row in on_grid(row_at(center.y + radius))..=on_grid(row_at(center.y - radius)) {
    tried_row = if row == nearest_row { own_row } else { row }
    for column in on_grid(column_at(center.x - radius))..=on_grid(column_at(center.x + radius)) {
      cell = row * grid_side + column
      if cells[cell] { continue }
      tried_column = if column == nearest_column { own_column } else { column }
      if (center_of(tried_column, tried_row) - center).length() <= radius { cells[cell] = true }
    }
  }
}

// Columns and rows go on past the board's edges.
fn column_at(x: F64) -> Int { whole_cells(x - F64(board_left)) }
fn row_at(y: F64) -> Int { whole_cells(F64(board_top) - y) }

// No plant reaches a thousand cells from the board.
fn whole_cells(length: F64) -> Int { (length / cell_size).floor().to_int_clamped(-1000, 1000) }

fn on_grid(line: Int) -> Int { line.clamp(0, grid_side - 1) }

fn center_of(column: Int, row: Int) -> Point {
  Point {
    x: F64(board_left) + (F64(column) + 0.5) * cell_size,
    y: F64(board_top) - (F64(row) + 0.5) * cell_size,
  }
}

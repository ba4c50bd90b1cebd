// The fixed grid that lies over the board, and the cells of it that a plant covers.
import ./arrangement { Arrangement }
import ./frame { Frame, Point }
import ./growth { Detail, grow }
import ./placement { board_left, board_size, board_top }
import ./stalks { Disc, Stalk, stalk_steps }

pub const grid_side = 50
pub const cell_count = grid_side * grid_side
pub const cell_size = F64(board_size) / F64(grid_side)

// Scoring has a detail of its own, so a score doesn't depend on the screen or on an animation.
const scoring_detail = Detail { finest: 0.02, most_buds: 12_000 }

// Whether each cell is covered, row by row from the top left.
pub type Cells = List<Bool> where it.size == cell_count

pub fn cells_of(placements: Arrangement) -> Cells {
  plant = grow(placements, scoring_detail)
  var cells: Cells = List.filled(cell_count, false)
  for fork in plant.forks {
    for stalk in plant.stalks { cover_stalk(edit cells, stalk, fork) }
  }

  for bud in plant.buds { cover(edit cells, bud.disc) }
  cells
}

pub fn cell_center(cell: Int) -> Point {
  Point {
    x: F64(board_left) + (F64(cell % grid_side) + 0.5) * cell_size,
    y: F64(board_top) - (F64(cell / grid_side) + 0.5) * cell_size,
  }
}

// The discs of a small stalk are closer together, so most of them can be skipped.
fn cover_stalk(edit cells: Cells, stalk: Stalk, frame: Frame) {
  stride = (1.0 / frame.scale()).to_int_clamped(1, stalk_steps)
  for i in 0..stalk.discs.size by stride { cover(edit cells, stalk.discs[i].within(frame)) }
}

// A disc covers the cell that its center is in, and each cell whose center is in the disc.
fn cover(edit cells: Cells, disc: Disc) {
  (center, radius) = (disc.center, disc.radius)
  cells[row_at(center.y) * grid_side + column_at(center.x)] = true
  if radius < cell_size / 2.0 { return }

  for row in row_at(center.y + radius)..=row_at(center.y - radius) {
    for column in column_at(center.x - radius)..=column_at(center.x + radius) {
      cell = row * grid_side + column
      if (cell_center(cell) - center).length() <= radius { cells[cell] = true }
    }
  }
}

// Growth that's off the board counts in the nearest cell, so a spill can't be hidden out there.
fn column_at(x: F64) -> Int {
  ((x - F64(board_left)) / cell_size).floor().to_int_clamped(0, grid_side - 1)
}

fn row_at(y: F64) -> Int {
  ((F64(board_top) - y) / cell_size).floor().to_int_clamped(0, grid_side - 1)
}

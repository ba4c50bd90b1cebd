// A finished plant is shown in more detail than it's scored in, if that keeps its shape.
import ./arrangement { Arrangement }
import ./grid { Cells, cells_under, grid_side, scored_plant }
import ./growth { Detail, Plant, grow }

const screen_detail = Detail { finest: 0.01, most_buds: 30_000 }

// More detail usually just refines a plant's tips. But large copies grow into a larger plant, and
// then this returns the one that's scored.
pub fn portrait_of(placements: Arrangement, detail: Detail = screen_detail) -> Plant {
  scored = scored_plant(placements)
  if is_thicket(scored) { return scored }

  finer = grow(placements, detail)
  (shown, counted) = (cells_under(finer), cells_under(scored))
  if hugs(shown, counted) and hugs(counted, shown) { finer } else { scored }
}

// A finer version of so many thick stalks would be slow to check, and would seldom pass.
fn is_thicket(plant: Plant) -> Bool { plant.forks.count(fork => fork.scale() >= 0.1) > 600 }

// Whether each of the `cells` is one of the `others`, or touches one.
fn hugs(cells: Cells, others: Cells) -> Bool {
  for cell, is_covered in cells {
    if is_covered and not touches(others, cell % grid_side, cell / grid_side) { return false }
  }

  true
}

fn touches(cells: Cells, column: Int, row: Int) -> Bool {
  for near_row in max(row - 1, 0)..min(row + 2, grid_side) {
    for near_column in max(column - 1, 0)..min(column + 2, grid_side) {
      if cells[near_row * grid_side + near_column] { return true }
    }
  }

  false
}

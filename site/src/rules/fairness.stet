// Any arrangement can be sent as a challenge, but its sender is told if it's unfair.
import ./arrangement { Arrangement }
import ./grid { cells_of, cells_under, scored_plant }
import ./growth { Plant }
import ./placement { board_bottom, board_left, board_right, board_top }
import ./stalks { Disc }

const fewest_fair_cells = 100

pub table Warning | message: Str {
  off_board       | "Part of this plant is off the board, where your friend can't see it."
  very_small      | "This plant is very small, so it will be hard to match."
}

pub fn warnings_for(copies: Arrangement) -> List<Warning> {
  claim result.has(:very_small) == (cells_of(copies).count(is_covered => is_covered) < 100)

  plant = scored_plant(copies)
  var warnings = List<Warning>()
  if leaves_board(plant) { warnings.push(:off_board) }
  if cells_under(plant).count(is_covered => is_covered) < fewest_fair_cells {
    warnings.push(:very_small)
  }

  warnings
}

// The cells can't tell, since one at the edge is covered from either side of it. Nor can a
// Silhouette, which skips some of each stalk.
fn leaves_board(plant: Plant) -> Bool {
  plant.buds.any(bud => passes_edge(bud.disc)) or plant.forks.any(fork => {
    plant.stalks.any(stalk => stalk.discs.any(disc => passes_edge(disc.within(fork))))
  })
}

fn passes_edge(disc: Disc) -> Bool {
  (x, y, radius) = (disc.center.x, disc.center.y, disc.radius)
  x - radius < F64(board_left)
    or x + radius > F64(board_right)
    or y - radius < F64(board_bottom)
    or y + radius > F64(board_top)
}

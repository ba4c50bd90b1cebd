// An arrangement is all the copies that a player has placed, in the order of their placing.
import ./placement { Placement }

pub const most_copies = 8

pub type Arrangement = List<Placement> where it.size <= most_copies

// Most puzzles open with this, since two copies are the fewest that branch.
pub const seedling: Arrangement = [
  Placement { x: -130, y: 200, size: 55, turn: -25 },
  Placement { x: 130, y: 240, size: 55, turn: 20 },
]

// The same placements, in an order that owes nothing to how they were placed.
pub fn in_standard_order(placements: Arrangement) -> Arrangement {
  claim is_permutation(result, placements)

  placements.sorted_by(placement => placement.code())
}

pub proof fn order_is_forgotten(first: Arrangement, second: Arrangement) {
  require is_permutation(first, second)
  claim identical(in_standard_order(first), in_standard_order(second))
}

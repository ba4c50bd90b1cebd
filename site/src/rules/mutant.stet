// Makes up new plants. Most random arrangements are weeds, so these are mutations of a species.
import random { Rng }
import ./arrangement { Arrangement }
import ./fairness { warnings_for }
import ./placement { Placement }
import ./silhouette { Silhouette }
import ./species { Species }

const most_spread = 450.0
const most_height = 860.0

pub fn mutant(seed: Int) -> Arrangement {
  claim warnings_for(result).is_empty()

  // About one in 65 droops off the board, and is passed over.
  var rng = random.new(seed)
  loop {
    copies = candidate(edit rng)
    if warnings_for(copies).is_empty() { return copies }
  }
}

fn candidate(edit rng: Rng) -> Arrangement {
  var copies = List<Placement>()
  for placed in Species.all[rng.below(Species.all.size)].secret() {
    copies.push(mutated(placed, edit rng))
  }

  // Buds and stalks don't scale quite as the feet do, so one fitting isn't exact.
  fitted(fitted(copies))
}

fn mutated(placed: Placement, edit rng: Rng) -> Placement {
  // A large copy's turn is repeated many times over, so it has less freedom.
  freedom = (100 - placed.size) * 2 / 3
  changed = placed.moved(rng.between(-freedom, freedom), rng.between(0, 2 * freedom))
    .with_size(placed.size + rng.between(-5, 3))
    .with_turn(placed.turn + rng.between(-freedom, freedom))

  if rng.chance(0.3) { changed.mirrored() } else { changed }
}

// Scaling every foot about the root scales the whole plant, so this makes it fill the board.
fn fitted(copies: Arrangement) -> Arrangement {
  (low, high) = Silhouette(copies).bounds()
  factor = min(most_height / high.y, most_spread / max(high.x, -low.x))
  copies.map(placed => {
    step = placed.foot() * (factor - 1.0)
    placed.moved(step.x.to_int_clamped(), step.y.to_int_clamped())
  })
}

expect mutant(1) != mutant(2)

test "a mutant fills the board without crossing its top or sides" (seed: u32) {
  (low, high) = Silhouette(mutant(seed)).bounds()
  spread = max(high.x, -low.x)
  expect spread < 500.0 and high.y < 940.0
  expect spread > 400.0 or high.y > 800.0
}

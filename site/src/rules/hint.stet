// Hints point at the arrangement that a target was grown from. They play no part in the score.
import ./frame { Point }
import ./placement { Placement }

const crown = Point { y: 850.0 }

// Copies whose feet and crowns are this close in total count as being in the same place.
const close_enough = 30.0

// The part of the secret that the player is furthest from having found.
pub fn next_hint(secret: [Placement], copies: [Placement]) -> Placement? {
  // A hint only marks a place that's still waiting for a copy.
  claim if result is some(wanted) { copies.count_of(wanted) < secret.count_of(wanted) }

  secret.max_by(wanted => (gap_to(wanted, copies).to_int_clamped(), wanted.size))
}

pub fn is_found(wanted: Placement, copies: [Placement]) -> Bool {
  gap_to(wanted, copies) < close_enough
}

pub fn describe(wanted: Placement) -> Text {
  mirror = if wanted.is_mirrored { ", mirrored" } else { "" }
  "A copy fits between the pink rings: size {wanted.size}%, turn {wanted.turn}°{mirror}."
}

fn gap_to(wanted: Placement, copies: [Placement]) -> F64 {
  var least = F64.infinity()
  for placed in copies { least = min(least, gap(wanted, placed)) }
  least
}

fn gap(first: Placement, second: Placement) -> F64 {
  feet = (first.foot() - second.foot()).length()
  crowns = (first.frame().place(crown) - second.frame().place(crown)).length()
  feet + crowns + (if first.is_mirrored == second.is_mirrored { 0.0 } else { close_enough })
}

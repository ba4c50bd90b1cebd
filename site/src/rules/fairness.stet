// Any arrangement can be sent as a challenge, but its sender is told if it's unfair.
import ./arrangement { Arrangement }
import ./grid { cells_of }

pub table Warning | message: Str {
  off_board | "Part of this plant is off the board, where your friend can't see it."
  very_small | "This plant is very small, so it will be hard to match."
}

pub fn warnings_for(copies: Arrangement) -> List<Warning> {
  claim result.has(:very_small) == (cells_of(copies).count(is_covered => is_covered) < 100)

  []
}

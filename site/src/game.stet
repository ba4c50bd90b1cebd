// The state of the game that's being played.
import ./addresses { puzzle_at_address }
import ./rules/bench { Bench }
import ./rules/grid { cells_of }
import ./rules/score { judge }

// These two change together, so that one puzzle's copies are never judged against another.
pub var puzzle = puzzle_at_address()
pub var bench = Bench(@puzzle.opening)

pub live copies = @bench.copies
pub live target = cells_of(@puzzle.secret)
pub live score = judge(@target, @copies)

live addressed = puzzle_at_address()

task follow_address {
  restart on @addressed

  @puzzle = @addressed
  @bench = Bench(@puzzle.opening)
}

pub fn change(make_change: fn(edit Bench)) { make_change(edit @bench) }

pub fn start_over() {
  opening = @puzzle.opening
  change(it => it.replace(opening))
}

// The state of the game that's being played.
import ./rules/bench { Bench }
import ./rules/grid { cells_of }
import ./rules/score { judge }
import ./rules/species { Species }

pub var puzzle = Species.cauliflower
pub var bench = Bench(Species.cauliflower.opening())

pub live copies = @bench.copies
pub live target = cells_of(@puzzle.secret())
pub live score = judge(@target, @copies)

pub fn change(make_change: fn(edit Bench)) { make_change(edit @bench) }

pub fn start_over() {
  opening = @puzzle.opening()
  change(it => it.replace(opening))
}

// The state of the game that's being played.
import ./rules/bench { Bench }
import ./rules/species { Species }

pub var puzzle = Species.cauliflower
pub var bench = Bench(Species.cauliflower.opening())

pub live copies = @bench.copies

pub fn change(make_change: fn(edit Bench)) { make_change(edit @bench) }

pub fn start_over() {
  opening = @puzzle.opening()
  change(it => it.replace(opening))
}

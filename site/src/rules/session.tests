import ./arrangement { seedling }
import ./placement { fresh_copy }

const fern_puzzle = Puzzle.of_species(:fern)
const grown: Arrangement = seedling + [fresh_copy]
const grown_trail = Trail { steps: [seedling], copies: grown }

test "a choice of copy or a drag that's under way isn't a change to save, but a finished drag is" {
  var open = Session(fern_puzzle, Saved {})
  open.bench.select(0)
  open.bench.begin_drag()
  open.bench.tweak(:move(5, 0))
  expect open.change_to_save() is none
  open.bench.let_go()
  change = Trail { steps: [seedling], copies: [seedling[0].moved(5, 0), seedling[1]] }
  expect open.change_to_save() == change

  // It isn't tried again, even if storage had no room for it.
  open.mark_saved(change, Saved {}, none)
  expect open.change_to_save() is none
}

test "another tab's save brings its steps, puts the hint away, and isn't saved again" {
  var open = Session(fern_puzzle, Saved {})
  open.hint = :remove(0)
  theirs = Trail { steps: [[], seedling], copies: grown }
  open.follow(Saved { copies: grown, trail: theirs })
  expect open.bench.trail() == theirs and open.hint is none and open.change_to_save() is none
}

test "copies that come without their own trail are one more step" {
  var open = Session(fern_puzzle, Saved { copies: grown, trail: grown_trail })
  open.follow(Saved { copies: some([]), trail: each(none, some(grown_trail)) })
  expect open.bench.trail() == Trail { steps: [seedling, grown], copies: [] }
}

test "a trail or a record that has gone doesn't end a drag, or cost any steps" {
  var open = Session(fern_puzzle, Saved { copies: grown, trail: grown_trail })
  open.bench.begin_drag()
  open.follow(each(Saved { copies: grown }, Saved {}))
  expect open.bench.is_dragging() and open.bench.trail() == grown_trail
}

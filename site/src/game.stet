// The state of the game that's being played.
import storage
import ./addresses { puzzle_at_address }
import ./rules/arrangement { Arrangement }
import ./rules/bench { Bench }
import ./rules/coloring { Coloring }
import ./rules/grid { cells_of }
import ./rules/hint { is_found, next_hint }
import ./rules/journal { Journal }
import ./rules/placement { Placement }
import ./rules/puzzle { Origin, greenhouse }
import ./rules/score { judge, stars_for }

live saved = storage.slot("journal", Journal(), on.outside_change: follow_other_tab())
live chosen_coloring = storage.slot("coloring", greenhouse.coloring)

// These two change together, so that one puzzle's copies are never judged against another.
pub var puzzle = puzzle_at_address()
pub var bench = Bench(resumed_copies())

// A tab saves only what it has changed, so that an idle one doesn't overwrite another's work.
var noted_copies = @bench.copies

pub var hint: Placement? = none

pub live copies = @bench.copies
pub live coloring = if @puzzle.has_target() { @puzzle.coloring } else { @chosen_coloring.value }
pub live target = cells_of(@puzzle.secret)
pub live score = judge(@target, @copies)

live addressed = puzzle_at_address()

task follow_address {
  restart on @addressed

  @puzzle = @addressed
  @bench = Bench(resumed_copies())
  @noted_copies = @bench.copies
  @hint = none
}

fn resumed_copies() -> Arrangement {
  @saved.value.copies(@puzzle.origin.key()) else @puzzle.opening
}

// Otherwise this tab's next change would be saved over the other's work. It's a step to undo, so
// the copies that were here aren't lost either.
fn follow_other_tab() {
  theirs = @saved.value.copies(@puzzle.origin.key()) else return
  if theirs == @noted_copies { return }
  @noted_copies = theirs
  @bench.replace(theirs)
  @hint = none
}

pub fn best_stars(origin: Origin) -> Int { stars_for(@saved.value.best(origin.key())) }

pub fn change(make_change: fn(edit Bench)) {
  make_change(edit @bench)
  if @bench.is_dragging() or @copies == @noted_copies { return }
  save()
  if @hint is some(wanted) and is_found(wanted, @copies) { @hint = none }
}

pub fn choose_coloring(choice: Coloring) { @chosen_coloring.set(choice) }

pub fn toggle_hint() {
  @hint = if @hint is none { next_hint(@puzzle.secret, @copies) } else { none }
}

fn save() {
  (key, latest, percent) = (@puzzle.origin.key(), @copies, @score.percent())
  @saved.change(it => it.note(key, latest, percent))
  @noted_copies = latest
}

pub fn start_over() {
  opening = @puzzle.opening
  change(it => it.replace(opening))
}

// Waits for the player to pause, so that slow painting doesn't get in their way.
pub fn pause() {
  await sleep(200ms)
  await until not @bench.is_dragging()
}

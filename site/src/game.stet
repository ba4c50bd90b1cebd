// The state of the game that's being played.
import storage
import worker
import ./addresses { puzzle_at_address }
import ./rules/arrangement { Arrangement }
import ./rules/bench { Bench }
import ./rules/grid { cells_of }
import ./rules/hint { Hint, next_hint }
import ./rules/puzzle { Origin }
import ./rules/score { judge, stars_for }
import ./rules/settle { settle }
import ./rules/trail { Trail }
import ./saving/saves

live other_tabs = storage.watch("", on.outside_change: follow_other_tab())

// These two change together, so that one puzzle's copies are never judged against another.
pub var puzzle = puzzle_at_address()
pub var bench = resumed_bench()

// A tab saves only what it has changed, so that an idle one doesn't overwrite another's work.
var noted = @bench.trail()

// What storage last held for this puzzle. Another puzzle's save leaves it the same, and is ignored.
var last_seen = saved_here()

// This is for the noted copies, which `hint` carries over to those on the board.
var noted_hint: Hint? = none

pub live copies = @bench.copies
pub live coloring = if @puzzle.has_target() { @puzzle.coloring } else { saves.greenhouse_coloring }
pub live target = cells_of(@puzzle.secret)
pub live score = judge(@target, @copies)
pub live hint = @noted_hint?.carried_over(@puzzle.secret, @noted.copies, @copies, @score.percent())

pub live can_settle = @puzzle.has_target()
  and not (@copies.is_empty() or @score.percent() == 100 or @bench.is_dragging())

live addressed = puzzle_at_address()

task follow_address {
  restart on @addressed

  @puzzle = @addressed
  @bench = resumed_bench()
  @noted = @bench.trail()
  @last_seen = saved_here()
  @noted_hint = none
}

fn saved_here() -> (Arrangement?, Trail?) { saves.load(@puzzle.origin.key()) }

fn resumed_bench() -> Bench {
  (saved, trail) = saved_here()
  resumed = saved else @puzzle.opening
  Bench(resumed, trail?.steps_before(resumed) else [])
}

// Otherwise this tab's next change would be saved over the other's copies and steps. If the other
// couldn't save its steps, this one keeps its own, and the change is one more.
fn follow_other_tab() {
  saves.read_again()
  seen = saved_here()
  if seen == @last_seen { return }
  @last_seen = seen
  (some(theirs), their_trail) = seen else return
  if their_trail is some(trail) and trail.copies == theirs {
    if trail == @noted { return }
    @bench = Bench(theirs, trail.steps)
  } else {
    if theirs == @noted.copies { return }
    @bench.replace(theirs)
  }

  @noted = @bench.trail()
  @noted_hint = none
}

pub fn best_stars(origin: Origin) -> Int { stars_for(saves.best_score(origin)) }

pub fn change(make_change: fn(edit Bench)) {
  make_change(edit @bench)
  if @bench.is_dragging() or @bench.trail() == @noted { return }
  @noted_hint = @hint
  save()
}

pub fn toggle_hint() {
  if @hint is not none {
    @noted_hint = none
    return
  }

  given = next_hint(@puzzle.secret, @copies, @score.percent())
  if given.named() is some(index) and index != @bench.selected { change(it => it.select(index)) }
  @noted_hint = given
}

pub fn toggle_settling() {
  if @bench.is_settling() { @bench.stop_settling() } else if @can_settle { @bench.begin_settling() }
}

// The search has a thread of its own, which ends with this task.
task settle_copies {
  run while @bench.is_settling()
  restart on @puzzle, @copies

  (cells, asked, percent) = (@target, @copies, @score.percent())
  found = await worker.run(() => settle(cells, asked))

  // A tab that was frozen meanwhile may not have heard of another's change.
  follow_other_tab()
  change(it => it.finish_settling(asked, percent, found))
}

// A browser may keep a page that's left, and Back would then let Settle carry on.
task stop_settling_when_left {
  run while @bench.is_settling()

  await Window.wait_for(["pagehide"])
  @bench.stop_settling()
}

fn save() {
  @noted = @bench.trail()
  saves.store(@puzzle.origin.key(), @noted, @score.percent())
  @last_seen = saved_here()
}

pub fn start_over() {
  opening = @puzzle.opening
  change(it => it.replace(opening))
}

// Waits for the player to pause, so that slow painting doesn't get in their way.
pub fn pause() {
  await sleep(200ms)
  await until not @bench.is_dragging()
}

// The state of the game that's being played.
import worker
import ./addresses { puzzle_at_address }
import ./rules/bench { Bench }
import ./rules/grid { cells_of }
import ./rules/hint { next_hint }
import ./rules/puzzle { Origin, Puzzle }
import ./rules/score { judge, stars_for }
import ./rules/session { Session }
import ./rules/settle { settle }
import ./saving/saves

live addressed = puzzle_at_address()

// It's replaced as a whole, so that one puzzle's copies are never judged against another.
var session = resumed(@addressed)

live other_tabs = saves.other_tabs(on.save: catch_up())

pub live puzzle = @session.puzzle
pub live bench = @session.bench
pub live copies = @bench.copies
pub live coloring = if @puzzle.has_target() { @puzzle.coloring } else { saves.greenhouse_coloring }
pub live target = cells_of(@puzzle.secret)
pub live score = judge(@target, @copies)

pub live hint =
  @session.hint?.carried_over(@puzzle.secret, @session.checkpoint.copies, @copies, @score.percent())

pub live can_settle = @puzzle.has_target()
  and not (@copies.is_empty() or @score.percent() == 100 or @bench.is_dragging())

task follow_address {
  restart on @addressed

  @session = resumed(@addressed)
}

fn resumed(opened: Puzzle) -> Session { Session(opened, saves.load(opened.origin)) }

fn catch_up() { @session.follow(saves.load_afresh(@puzzle.origin)) }

pub fn best_stars(origin: Origin) -> Int { stars_for(saves.best_score(origin)) }

// Each of the player's changes comes through here, and is saved as soon as it's finished.
pub fn change(make_change: fn(edit Bench)) {
  make_change(edit @session.bench)
  trail = @session.change_to_save() else return
  saved = saves.save(@puzzle.origin, trail, @score.percent())
  @session.mark_saved(trail, saved, @hint)
}

pub fn toggle_hint() {
  if @hint is not none {
    @session.hint = none
    return
  }

  given = next_hint(@puzzle.secret, @copies, @score.percent())
  if given.named() is some(index) and index != @bench.selected { change(it => it.select(index)) }
  @session.hint = given
}

pub fn toggle_settling() {
  if @bench.is_settling() {
    @session.bench.stop_settling()
  } else if @can_settle {
    @session.bench.begin_settling()
  }
}

// The search has a thread of its own, which ends with this task.
task settle_copies {
  run while @bench.is_settling()
  restart on @puzzle, @copies

  (cells, asked, percent) = (@target, @copies, @score.percent())
  found = await worker.run(() => settle(cells, asked))

  // A tab that was frozen meanwhile may not have heard of another's change.
  catch_up()
  change(it => it.finish_settling(asked, percent, found))
}

// A browser may keep a page that's left, and Back would then let Settle carry on.
task stop_settling_when_left {
  run while @bench.is_settling()

  await Window.wait_for(["pagehide"])
  @session.bench.stop_settling()
}

pub fn start_over() {
  opening = @puzzle.opening
  change(it => it.replace(opening))
}

// Waits for the player to pause, so that slow painting doesn't get in their way.
pub fn pause() {
  await sleep(200ms)
  await until not @bench.is_dragging()
}

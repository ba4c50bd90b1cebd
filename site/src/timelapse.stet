// How far the plant in the garden has grown. This changes what's shown, and never the score.
import ./game
import ./paint/foliage { sketch }
import ./rules/growth { grow }
import ./rules/puzzle { Origin }

const replay_ms = 3200.0

// It's none for a plant that's fully grown.
pub var repeats: F64? = none
pub live full_repeats = grow(game.copies, sketch).repeats

var introduced: Origin? = none
var celebrated_stars = 0

live best_stars = game.best_stars(game.puzzle.origin)

// The plant grows from seed when a puzzle opens, and when the player pauses after a new star. Any
// edit shows it fully grown at once.
task follow_game {
  restart on game.puzzle, game.copies, @best_stars

  show(@full_repeats)
  if @introduced == game.puzzle.origin {
    if @best_stars <= @celebrated_stars { return }
    await sleep(700ms)
  }

  @introduced = game.puzzle.origin
  @celebrated_stars = @best_stars
  if not Window.matches_media("(prefers-reduced-motion: reduce)") { replay() }
}

pub fn show(count: Int) {
  replay.stop()
  @repeats = if count < @full_repeats { F64(count) } else { none }
}

pub action replay() {
  restart if running

  @repeats = 0.0
  start = await Window.next_frame()
  loop {
    progress = (await Window.next_frame() - start) / replay_ms
    if progress >= 1.0 { break }

    // The first few repeats change the most, so they get most of the time.
    @repeats = F64(@full_repeats + 1).pow(progress) - 1.0
  }

  @repeats = none
}

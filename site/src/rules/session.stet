// A session is one puzzle as it's open in one tab. It decides which changes are to be saved, and
// what to make of another tab's.
import ./arrangement { Arrangement }
import ./bench { Bench }
import ./hint { Hint }
import ./puzzle { Puzzle }
import ./trail { Trail }

// What's saved of one puzzle. The two are stored apart, so either may be missing or out of date.
pub data Saved { copies: Arrangement? = none, trail: Trail? = none }

pub type Session {
  pub readonly puzzle: Puzzle,
  pub bench: Bench,
  // The bench as its last finished change left it, whichever tab made that.
  pub readonly checkpoint: Trail,
  // The hint as it was for the checkpoint's copies.
  pub hint: Hint? = none,
  // What was saved of this puzzle when the tab last looked. If storage is short, that's less than
  // the checkpoint has.
  last_seen: Saved,
}

pub fn Session.new(puzzle: Puzzle, saved: Saved) -> Session {
  copies = saved.copies else puzzle.opening
  bench = Bench(copies, saved.trail?.steps_before(copies) else [])
  Session { puzzle, checkpoint: bench.trail(), bench, last_seen: saved }
}

// The bench's trail, if a change has been finished since the checkpoint. A tab saves only then, so
// that an idle one doesn't overwrite another's work.
pub fn Session.change_to_save(self) -> Trail? {
  if @bench.is_dragging() { return none }
  trail = @bench.trail()
  if trail == @checkpoint { none } else { trail }
}

// Moves the checkpoint on to that `change`, of which storage now has what's `saved`.
pub fn Session.mark_saved(edit self, take change: Trail, take saved: Saved, hint: Hint?) {
  @checkpoint = change
  @last_seen = saved
  @hint = hint
}

// Takes up what another tab has saved, or this one's next change would be saved over it.
pub fn Session.follow(edit self, saved: Saved) {
  // A save of another puzzle disturbs nothing here.
  claim if identical(saved, old @last_seen) { identical(self, old self) }

  if saved == @last_seen { return }
  @last_seen = saved
  theirs = saved.copies else return
  if saved.trail is some(trail) and trail.copies == theirs {
    if trail == @checkpoint { return }
    @bench = Bench(theirs, trail.steps)
  } else {
    // The other tab couldn't save its steps, so this one keeps its own, and the change is one more.
    if theirs == @checkpoint.copies { return }
    @bench.replace(theirs)
  }

  @checkpoint = @bench.trail()
  @hint = none
}

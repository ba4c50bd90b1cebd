// The bench holds an arrangement while it's being edited, with its selection and its history.
import extra/undo { History }
import ./arrangement { Arrangement, most_copies }
import ./placement { Placement }
import ./trail { Trail, kept_steps }

// A change to one copy.
pub type Tweak = move(right: Int, up: Int) | resize(size: Int) | turn(degrees: Int) | mirror

// How far a press of Settle has got. If it has raised the match, `from` is the percentage before.
pub type Settling = working | raised(from: Int) | no_better | unavailable

type Press { copies: Arrangement, stage: Settling }

// While a drag lasts, `before_drag` has the copies as they were when it began.
pub type Bench {
  pub readonly copies: Arrangement,
  pub readonly selected: Size?,
  before_drag: Arrangement? = none,
  last_tweak: Tweak? = none,
  press: Press? = none,
  history: History<Arrangement>,
}
  claim if @selected is some(index) { index < @copies.size }
  claim if @before_drag is some(before) { before.size == @copies.size }
  // Settle's work and its message are about these very copies, so any change has to end them.
  claim if @press is some(press) { press.copies == @copies }
  claim if @press is some(press) and press.stage == :working { @before_drag is none }

// Undo brings back the `steps`, from the last to the first.
pub fn Bench.new(copies: Arrangement, steps: [Arrangement] = []) -> Bench {
  var history = History<Arrangement>.new()
  for step in steps { history.record(step) }
  Bench { copies, selected: last_index(copies), history }
}

// A History only shows its steps by undoing them, so this undoes a copy of it.
pub fn Bench.trail(self) -> Trail {
  var history = copy @history, earlier: Arrangement = copy @copies
  var steps = List<Arrangement>()
  while steps.size < kept_steps and history.undo(edit earlier) { steps.push(earlier) }
  Trail { steps: steps.reversed(), copies: @copies }
}

pub fn Bench.selection(self) -> Placement? { @copies[try @selected] }
pub fn Bench.has_room(self) -> Bool { @copies.size < most_copies }
pub fn Bench.is_dragging(self) -> Bool { @before_drag is not none }
pub fn Bench.settling(self) -> Settling? { @press?.stage }
pub fn Bench.is_settling(self) -> Bool { @settling() == :working }
pub fn Bench.can_undo(self) -> Bool { @history.can_undo() }
pub fn Bench.can_redo(self) -> Bool { @history.can_redo() }

pub fn Bench.select(edit self, index: Int) {
  if index < 0 or index >= @copies.size { return }
  @let_go()
  @selected = index
}

pub fn Bench.select_next(edit self) {
  @select(if @selected is some(index) { (index + 1) % @copies.size } else { 0 })
}

pub fn Bench.deselect(edit self) {
  @let_go()
  @selected = none
}

// The new copy is moved along if it would hide another's foot.
pub fn Bench.add(edit self, placement: Placement) {
  if not @has_room() { return }
  var added = placement
  step = if placement.x > 0 { -60 } else { 60 }
  for _ in @copies {
    if @copies.any(other => other.foot() == added.foot()) { added = added.moved(step, 0) }
  }

  @replace(@copies + [added])
}

pub fn Bench.remove(edit self) {
  index = @selected else return
  var rest: List<Placement> = @copies
  _ = rest.remove(index)
  @replace(rest)
}

pub fn Bench.replace(edit self, take copies: Arrangement) {
  @let_go()
  @stop_settling()
  if copies == @copies { return }
  @history.record(@copies)
  @selected = last_index(copies)
  @copies = copies
  @press = none
}

// A run of like tweaks, as from a slider or a held key, is one step to undo.
pub fn Bench.tweak(edit self, tweak: Tweak) {
  index = @selected else return
  changed = tweaked(@copies[index], tweak)
  if changed == @copies[index] { return }
  if not @is_dragging() and not continues(@last_tweak, tweak) { @history.record(@copies) }
  @copies[index] = changed
  @last_tweak = tweak
  @press = none
}

// All the tweaks from now until the copy is let go are one step to undo.
pub fn Bench.begin_drag(edit self) {
  @let_go()
  @stop_settling()
  @before_drag = @copies
}

pub fn Bench.cancel_drag(edit self) {
  if @before_drag.take() is some(before) and before != @copies {
    @copies = before
    @press = none
  }

  @last_tweak = none
}

// Ends any drag or run of tweaks, and keeps what it did.
pub fn Bench.let_go(edit self) {
  if @before_drag.take() is some(before) and before != @copies { @history.record(before) }
  @last_tweak = none
}

pub fn Bench.undo(edit self) {
  @let_go()
  if @history.undo(edit @copies) { @press = none }
  @selected = kept_selection(@selected, @copies)
}

pub fn Bench.redo(edit self) {
  @let_go()
  if @history.redo(edit @copies) { @press = none }
  @selected = kept_selection(@selected, @copies)
}

pub fn Bench.begin_settling(edit self) {
  if not @is_dragging() { @press = Press { copies: @copies, stage: :working } }
}

pub fn Bench.stop_settling(edit self) {
  claim not @is_settling() and @copies == old @copies

  if @is_settling() { @press = none }
}

// Takes what the search `found` for the `asked` copies, which matched by `percent`. That's none if
// the search couldn't be run.
pub fn Bench.finish_settling(edit self, asked: Arrangement, percent: Int, found: Arrangement?) {
  spec is_awaited = old @is_settling() and asked == old @copies
  claim if not is_awaited { identical(self, old self) }
  claim if is_awaited { @copies == (found else asked) and not @is_settling() }
  claim if @copies == old @copies { identical(@history, old @history) }
  claim if @copies.size == old @copies.size { @selected == old @selected }

  if not @is_settling() or asked != @copies { return }
  stage: Settling = match found {
    none => :unavailable
    some(ends) if ends == asked => :no_better
    some(ends) => {
      selected = @selected
      @replace(ends)
      @selected = if selected is none { none } else { kept_selection(selected, ends) }
      :raised(percent)
    }
  }

  @press = Press { copies: @copies, stage }
}

fn tweaked(placement: Placement, tweak: Tweak) -> Placement {
  match tweak {
    :move(right, up) => placement.moved(right, up)
    :resize(size) => placement.with_size(size)
    :turn(degrees) => placement.with_turn(degrees)
    :mirror => placement.mirrored()
  }
}

// So a link can't ask for a placement that the bench can't make.
pub proof fn tweaks_reach_any_placement(start: Placement, wanted: Placement) {
  claim steered(start, wanted) == wanted
}

// Only that proof uses this.
fn steered(start: Placement, wanted: Placement) -> Placement {
  claim never panics

  moved = tweaked(start, :move(wanted.x - start.x, wanted.y - start.y))
  aimed = tweaked(tweaked(moved, :resize(wanted.size)), :turn(wanted.turn))
  if aimed.is_mirrored == wanted.is_mirrored { aimed } else { tweaked(aimed, :mirror) }
}

fn continues(last: Tweak?, next: Tweak) -> Bool {
  earlier = last else return false
  (earlier, next) is (:move(_, _), :move(_, _)) | (:resize(_), :resize(_)) | (:turn(_), :turn(_))
}

fn kept_selection(selected: Size?, copies: [Placement]) -> Size? {
  if selected is some(index) and index < copies.size { index } else { last_index(copies) }
}

fn last_index(copies: [Placement]) -> Size? { Size.of(copies.size - 1) }

// A hint is one step toward the arrangement that a target was grown from. It plays no part in the
// score.
import ./arrangement { Arrangement }
import ./grid { cells_of }
import ./handle { dashed_ring, tip_of }
import ./placement { Placement }
import ./score { judge }

// Mirroring a copy counts as moving it this far.
const mirror_gap = 30

// An `index` counts from 0, and the number on a copy from 1.
pub type Hint =
  | add(wanted: Placement)
  | move(index: Int, wanted: Placement)
  | remove(index: Int)
  | perfect

// First the number of copies is put right, and then the place that's furthest from being found. The
// choices leave the other copies the least way to go, so one that's nearly right keeps its place.
pub fn next_hint(secret: Arrangement, copies: Arrangement, percent: Int) -> Hint {
  claim result == :perfect or result.is_sound(secret, copies)
  claim (result == :perfect) == (percent == 100 or is_permutation(copies, secret))

  if percent == 100 { return :perfect }
  (spares, vacancies) = unpaired(secret, copies)
  if spares.size > vacancies.size {
    extra = spares.min_by(spare => least_travel(vacancies, without(spares, spare)))
    return :remove(last_index_of(extra, copies))
  }

  if spares.size < vacancies.size {
    missing =
      vacancies.min_by(place => (least_travel(spares, without(vacancies, place)), -place.size))
    return :add(missing else panic("there's a vacancy"))
  }

  wanted =
    vacancies.max_by(place => (least_travel([place], spares), place.size)) else return :perfect
  others = without(vacancies, wanted)
  mover = spares.min_by(spare => gap(spare, wanted) + least_travel(others, without(spares, spare)))
  :move(last_index_of(mover, copies), wanted)
}

// What a hint for the copies `before` becomes, now that they've changed and match by `percent`. It
// stays while the player is carrying it out, or while it's still the hint that would be given.
pub fn Hint.carried_over(
  self,
  secret: Arrangement,
  before: Arrangement,
  after: Arrangement,
  percent: Int,
) -> Hint? {
  claim if result is some(kept) and kept != next_hint(secret, after, percent) {
    kept.is_sound(secret, after)
      and percent != 100
      and kept.wanted() == @wanted()
      and kept is :move(index, _)
      and every other in 0..before.size {
        other == index or after.get(other) == some(before[other])
      }
  }

  // Removing a copy renumbers the ones after it.
  if after.size < before.size { return none }
  if percent != 100 and @wanted() is some(wanted) {
    index = if self is :move(named, _) { named } else { before.size }
    kept = Hint.move(index, wanted)
    if kept.is_sound(secret, after) and differ_only_at(index, before, after) { return kept }
  }

  if next_hint(secret, after, percent) == self { self } else { none }
}

// The place that the board marks.
pub fn Hint.wanted(self) -> Placement? {
  if self is :add(wanted) | :move(_, wanted) { wanted } else { none }
}

// The index of the copy that its words name.
pub fn Hint.named(self) -> Int? {
  if self is :move(index, _) | :remove(index) { index } else { none }
}

pub fn Hint.describe(self, copies: [Placement]) -> Text {
  match self {
    :add(wanted) => "Add a copy: {directions(wanted, false)}"
    :move(index, wanted) => "Move copy {index + 1}: {directions(wanted, copies[index].is_mirrored)}"
    :remove(index) => "Remove copy {index + 1}."
    :perfect => "This is a perfect match."
  }
}

fn directions(wanted: Placement, is_mirrored_now: Bool) -> Text {
  mirror = if wanted.is_mirrored {
    ", mirrored"
  } else if is_mirrored_now {
    ", Mirror off"
  } else {
    ""
  }

  handle = if dashed_ring(wanted) is none { "" } else { ", handle in the dashed ring" }
  "size {wanted.size}%, turn {wanted.turn}°{mirror}. Foot in the solid ring{handle}."
}

// A step may only disturb a spare copy, and only fill a vacant place.
fn Hint.is_sound(self, secret: [Placement], copies: [Placement]) -> Bool {
  match self {
    :add(wanted) => is_vacant(wanted, secret, copies) and copies.size < secret.size
    :move(index, wanted) => is_spare(index, secret, copies) and is_vacant(wanted, secret, copies)
    :remove(index) => is_spare(index, secret, copies) and copies.size > secret.size
    :perfect => false
  }
}

fn is_vacant(place: Placement, secret: [Placement], copies: [Placement]) -> Bool {
  count_in(copies, place) < count_in(secret, place)
}

// Of identical copies, the last is the one to go.
fn is_spare(index: Int, secret: [Placement], copies: [Placement]) -> Bool {
  placed = copies.get(index) else return false
  count_in(copies, placed) > count_in(secret, placed) and not copies[index + 1..].has(placed)
}

fn count_in(placements: [Placement], one: Placement) -> Int {
  claim result == placements.count_of(one)

  placements.count(placed => placed == one)
}

// Pairs each copy that's exactly right with a place of its own, and returns the copies and the
// places that are left.
fn unpaired(secret: [Placement], copies: [Placement]) -> (List<Placement>, List<Placement>) {
  claim result.1.size <= secret.size
  claim result.0.size - result.1.size == copies.size - secret.size
  claim every one: Placement {
    result.0.count_of(one) == max(copies.count_of(one) - secret.count_of(one), 0)
      and result.1.count_of(one) == max(secret.count_of(one) - copies.count_of(one), 0)
  }

  var spares = List<Placement>(), vacancies: List<Placement> = secret
  for done, placed in copies {
    invariant spares.size - vacancies.size == done - secret.size and spares.size <= done
    invariant every one: Placement {
      spares.count_of(one) == max(copies[..done].count_of(one) - secret.count_of(one), 0)
        and vacancies.count_of(one) == max(secret.count_of(one) - copies[..done].count_of(one), 0)
    }

    if vacancies.find(placed) is some(at) { _ = vacancies.remove(at) } else { spares.push(placed) }
  }

  (spares, vacancies)
}

fn last_index_of(spare: Placement?, copies: [Placement]) -> Int {
  claim copies.get(result) == spare
    and spare is not none
    and not copies[result + 1..].has(copies[result])

  copies.find_last_where(placed => placed == spare) else panic("a spare is one of the copies")
}

fn without(placements: [Placement], one: Placement) -> List<Placement> {
  unpaired(placements, [one]).1
}

fn differ_only_at(index: Int, before: [Placement], after: [Placement]) -> Bool {
  for other in 0..max(before.size, after.size) {
    if other != index and before.get(other) != after.get(other) { return false }
  }

  true
}

// The least total gap at which each of `fewer` has one of `more` to itself.
fn least_travel(fewer: [Placement], more: [Placement]) -> Int {
  // This has the best total so far for each set of `more` that's taken, with a bit for each.
  var totals = Map.of([0], taken => (taken, 0))
  for placed in fewer {
    var next = Map<Int, Int>()
    for taken, total in totals {
      for at, other in more {
        if (taken >> at) & 1 == 1 { continue }
        longer = total + gap(placed, other)
        edit best = next.get_or_insert(taken | (1 << at), longer)
        best = min(best, longer)
      }
    }

    totals = next
  }

  totals.values().min() else panic("there are enough to go round")
}

// How far apart the feet and the tips are, in total.
fn gap(first: Placement, second: Placement) -> Int {
  feet = (first.foot() - second.foot()).length()
  tips = (tip_of(first) - tip_of(second)).length()
  (feet + tips).to_int_clamped()
    + (if first.is_mirrored == second.is_mirrored { 0 } else { mirror_gap })
}

// Doing exactly as each hint says, from any board, ends at 100%. There are at most eight steps to
// go, each hint takes one off, and the hints only stop at 100%.
pub proof fn hints_end_at_a_perfect_match(
  secret: Arrangement,
  copies: Arrangement,
  percent: Int,
  hint: Hint,
) {
  require not secret.is_empty() and percent == judge(cells_of(secret), copies).percent()
  require hint == next_hint(secret, copies, percent)
  claim 0 <= steps_left(secret, copies) <= 8
  claim (hint == :perfect) == (percent == 100)
  claim if hint != :perfect {
    steps_left(secret, obeyed(hint, copies)) == steps_left(secret, copies) - 1
  }

  if is_permutation(copies, secret) {
    // With no step left, the board is the answer in some order, and that scores 100%.
    score.every_target_can_be_matched(secret)
    score.scores_alike_in_any_order(cells_of(secret), copies, secret)
  } else if hint != :perfect {
    sound_steps_help(hint, secret, copies)
  }
}

// Only the proofs use this.
fn obeyed(hint: Hint, copies: Arrangement) -> Arrangement {
  var board: List<Placement> = copies
  match hint {
    :add(wanted) => board.push(wanted)
    :move(index, wanted) => board[index] = wanted
    :remove(index) => _ = board.remove(index)
    :perfect => {}
  }

  board
}

spec fn steps_left(secret: Arrangement, copies: Arrangement) -> Int {
  unpaired(secret, copies).1.size + max(copies.size - secret.size, 0)
}

proof fn sound_steps_help(hint: Hint, secret: Arrangement, copies: Arrangement) {
  require hint.is_sound(secret, copies)
  claim obeyed(hint, copies) returns _
  claim steps_left(secret, obeyed(hint, copies)) == steps_left(secret, copies) - 1

  spec before = unpaired(secret, copies).1
  spec after = unpaired(secret, obeyed(hint, copies)).1
  match hint {
    :add(wanted) => prove is_permutation(after + [wanted], before)
    :move(_, wanted) => prove is_permutation(after + [wanted], before)
    else => prove is_permutation(after, before)
  }
}

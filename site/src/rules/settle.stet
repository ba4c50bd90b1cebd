// Settle shifts the copies a little, so that their plant matches better. It's given the target's
// cells, and nothing here knows of the answer that they were grown from.
import ./arrangement { Arrangement, in_standard_order, most_copies }
import ./frame { Point }
import ./grid { Cells }
import ./placement { Placement }
import ./score { Score, judge }

// How far one press may take a copy.
const foot_reach = 20
const size_reach = 4
const turn_reach = 6

// How far the search moves a copy at each try, from coarse to fine.
data Stride { units: Int, size: Int, degrees: Int }

const strides = [
  Stride { units: 6, size: 1, degrees: 3 },
  Stride { units: 3, size: 1, degrees: 1 },
  Stride { units: 1, size: 1, degrees: 1 },
]

// The work is counted and never timed, so a slow device gets the same placements.
const rounds_per_stride = 3

// This is about the middle of a whole plant's foliage.
const middle = Point { y: 400.0 }

// Where one copy stood, and where it's to go.
type Shift { from: Placement, to: Placement }
  claim is_allowed(@from, @to)

type Shifts = List<Shift> where it.size <= most_copies

spec fn is_allowed(from: Placement, to: Placement) -> Bool {
  turned = (to.turn - from.turn).abs()
  -20 <= to.x - from.x <= 20
    and -20 <= to.y - from.y <= 20
    and -4 <= to.size - from.size <= 4
    and min(turned, 360 - turned) <= 6
    and to.is_mirrored == from.is_mirrored
}

// Returns the copies as they are, unless it finds a way to raise the match that's shown.
export fn settle(target: Cells, copies: Arrangement) -> Arrangement {
  claim terminates
  claim result.size == copies.size
  claim every i in 0..copies.size { is_allowed(copies[i], result[i]) }
  claim if judge(target, copies) returns before and judge(target, result) returns after {
    result == copies or after.percent() > before.percent()
  }

  // The search is never told the player's order.
  claim is_permutation(
    journeys(copies, result),
    pairs_of(search(target, in_standard_order(copies))),
  )

  starts = in_standard_order(copies)
  shifts = search(target, starts)
  ordered = in_order_of(copies, shifts)
  ends = ends_of(ordered)

  // If the search moved nothing, each copy gets its own place back.
  prove if ends_of(shifts) == starts {
    every shift in shifts { shift.to == shift.from }
  }

  prove if ends_of(shifts) == starts {
    every shift in ordered { shift.to == shift.from }
  }

  prove if ends_of(shifts) == starts { ends == copies }

  // Putting the shifts in the player's order changes neither the journeys nor the score.
  prove journeys(copies, ends) == pairs_of(ordered)
  prove is_permutation(pairs_of(ordered), pairs_of(shifts)) by {
    permutation_map(ordered, shifts, shift => (shift.from, shift.to))
  }

  prove is_permutation(journeys(copies, ends), pairs_of(shifts))
  proof score.scores_alike_in_any_order(target, starts, copies)
  proof score.scores_alike_in_any_order(target, ends, ends_of(shifts))
  ends
}

// In any order, the same copies go from the same places to the same places.
pub proof fn settles_alike_in_any_order(target: Cells, first: Arrangement, second: Arrangement) {
  require is_permutation(first, second)
  claim if settle(target, first) returns ends and settle(target, second) returns others {
    is_permutation(journeys(first, ends), journeys(second, others))
  }

  arrangement.order_is_forgotten(first, second)
}

spec fn journeys(starts: [Placement], ends: [Placement]) -> [(Placement, Placement)] {
  range_list(0, min(starts.size, ends.size)).map(i => (starts[i], ends[i]))
}

spec fn pairs_of(shifts: [Shift]) -> [(Placement, Placement)] {
  shifts.map(shift => (shift.from, shift.to))
}

// Tries small steps of one copy at a time, and keeps each that helps.
fn search(target: Cells, starts: Arrangement) -> Shifts {
  claim starts_of(result) == starts
  claim ends_of(result) == starts
    or judge(target, ends_of(result)).percent() > judge(target, starts).percent()

  unmoved: Shifts = starts.map(start => Shift { from: start, to: start })
  first = judge(target, starts)
  var fit = Fit { shifts: unmoved, score: first }
  for stride in strides {
    for _ in 0..rounds_per_stride {
      before = fit.score
      for index in 0..starts.size { fit.improve(target, index, stride) }
      if fit.score == before { break }
    }
  }

  if fit.score.percent() > first.percent() { fit.shifts } else { unmoved }
}

// The best that the search has found so far.
type Fit { shifts: Shifts, score: Score }

fn Fit.improve(edit self, target: Cells, index: Int, stride: Stride) {
  proved require @score == judge(target, ends_of(@shifts))
  claim @score == judge(target, ends_of(@shifts))
  claim starts_of(@shifts) == starts_of(old @shifts)

  for step in Step.all {
    for sign in [1, -1] {
      shift = @shifts[index]
      to = step.taken(shift.to, stride, sign)
      if to == shift.to or not is_within_reach(shift.from, to) { continue }

      var shifts: Shifts = copy @shifts
      shifts[index].to = to
      score = judge(target, ends_of(shifts))
      if score.beats(@score) { self = Fit { shifts, score } }
    }
  }
}

// A copy whose foot is off can still cover its branch, by leaning or stretching toward it. Then no
// move or turn helps by itself, so there are steps that hold its middle still and shift its foot.
type Step = across | up | resize | resize_about_middle | turn | turn_about_middle

fn Step.taken(self, placed: Placement, stride: Stride, sign: Int) -> Placement {
  resized = placed.with_size(placed.size + sign * stride.size)
  turned = placed.with_turn(placed.turn + sign * stride.degrees)
  match self {
    :across => placed.moved(sign * stride.units, 0)
    :up => placed.moved(0, sign * stride.units)
    :resize => resized
    :resize_about_middle => centered_on(placed, resized)
    :turn => turned
    :turn_about_middle => centered_on(placed, turned)
  }
}

fn centered_on(before: Placement, changed: Placement) -> Placement {
  drift = before.frame().place(middle) - changed.frame().place(middle)
  changed.moved(drift.x.round().to_int_clamped(), drift.y.round().to_int_clamped())
}

fn is_within_reach(from: Placement, to: Placement) -> Bool {
  (to.x - from.x).abs() <= foot_reach
    and (to.y - from.y).abs() <= foot_reach
    and (to.size - from.size).abs() <= size_reach
    and (to.turn - from.turn + turn_reach).floor_mod(360) <= 2 * turn_reach
    and to.is_mirrored == from.is_mirrored
}

// Gives each copy its own shift. Of identical copies, the first gets the first.
fn in_order_of(copies: Arrangement, shifts: Shifts) -> Shifts {
  claim starts_of(result) == copies
  claim if shifts.size == copies.size { is_permutation(result, shifts) }

  var ordered = List<Shift>(), rest: List<Shift> = shifts
  for placed in copies {
    invariant is_permutation(ordered + rest, shifts)

    at = rest.find_where(shift => shift.from == placed) else panic("each copy has a shift")
    ordered.push(rest.remove(at))
  }

  ordered
}

spec fn starts_of(shifts: [Shift]) -> [Placement] { shifts.map(shift => shift.from) }
fn ends_of(shifts: Shifts) -> Arrangement { shifts.map(shift => shift.to) }

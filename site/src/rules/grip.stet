// What a pointer takes hold of on the board, and what dragging that does to a copy.
import ./bench { Bench, Tweak }
import ./frame { Point }
import ./handle { Rings, aim_of, handle_of, tip_height, tip_of }
import ./placement { Placement }
import ./silhouette { Silhouette }

// Within this distance, a press that could mean either of two copies means the selected one.
const loyalty = 8.0

// A handle has an `aim` if it may be pulled to a hint's dashed ring.
pub type Part = body | handle(aim: Rings?)

// The copy at `index` was placed as `start` when the pointer took hold of it at `from`.
pub data Grip { index: Int, part: Part, start: Placement, from: Point }

// `reach` is how far the pointer may be from a handle or a foot. Those come before any copy's body,
// so that a copy that's buried can still be picked up. `hint` is the place that a hint marks.
pub fn grip_at(
  bench: Bench,
  shape: Silhouette,
  point: Point,
  reach: F64,
  hint: Placement? = none,
  ring_radius: F64 = 0.0,
) -> Grip? {
  if bench.selected is some(index) and (handle_of(bench.copies[index]) - point).length() <= reach {
    start = bench.copies[index]
    aim = if hint is some(wanted) { aim_of(start, wanted, ring_radius) } else { none }
    return Grip { index, part: :handle(aim), start, from: point }
  }

  by_foot = nearest(bench, reach, placed => (placed.foot() - point).length())
  index =
    by_foot else try nearest(bench, 1.5 * reach, placed => shape.distance(placed.frame(), point))
  Grip { index, part: :body, start: bench.copies[index], from: point }
}

pub fn Grip.aim(self) -> Rings? {
  if @part is :handle(aim) { aim } else { none }
}

// The tweaks that take the held copy from where it is `now` to where the pointer has pulled it.
pub fn Grip.pull(self, now: Placement, to: Point) -> List<Tweak> {
  match @part {
    :body => {
      step = @start.foot() + (to - @from) - now.foot()
      [:move(rounded(step.x), rounded(step.y))]
    }
    :handle(aim) => {
      (size, turn) = if aim is some(rings) { @by_rings(rings, to) } else { @in_proportion(to) }
      [:resize(size), :turn(turn)]
    }
  }
}

// The copy's size and turn, if it grows and swings about its foot just as the pointer has. That
// works wherever the handle was drawn.
fn Grip.in_proportion(self, to: Point) -> (Int, Int) {
  (before, after) = (@from - @start.foot(), to - @start.foot())
  size = F64(@start.size) * after.length() / max(before.length(), 1.0)
  (rounded(size), @start.turn + rounded(after.bearing() - before.bearing()))
}

// The copy's size and turn, if its lever, from foot to tip, matches the step from the solid ring to
// the pointer. So with the pointer in the middle of the dashed ring, they're exactly the hint's.
fn Grip.by_rings(self, rings: Rings, to: Point) -> (Int, Int) {
  // The two don't match at the press if the handle was held back, or the foot or the pointer was a
  // little off. Matching them at once would make the copy jump, so the mismatch fades out instead,
  // and is gone once the pointer has traveled half as far as the dashed ring was.
  mismatch = (tip_of(@start) - @start.foot()) - (@from - rings.solid)
  (travel, halfway) = ((to - @from).length(), (rings.dashed - @from).length() / 2.0)
  var lever = to - rings.solid
  if travel < halfway { lever += mismatch * (1.0 - travel / halfway) }
  (rounded(100.0 * lever.length() / tip_height), rounded(lever.bearing()))
}

// Of copies that are equally near, the last wins, since it's drawn on top.
fn nearest(bench: Bench, reach: F64, distance_to: fn(Placement) -> F64) -> Int? {
  var found: Int? = none, least = reach
  for index, placed in bench.copies {
    distance = distance_to(placed) - (if bench.selected == index { loyalty } else { 0.0 })
    if distance <= least { (found, least) = (some(index), distance) }
  }

  found
}

fn rounded(number: F64) -> Int { number.round().to_int_clamped(-1_000_000, 1_000_000) }

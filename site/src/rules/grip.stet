// What a pointer takes hold of on the board, and what dragging that does to a copy.
import ./bench { Bench, Tweak }
import ./frame { Point }
import ./placement { Placement, board_bottom, board_left, board_right, board_top }
import ./silhouette { Silhouette }

// The handle is about as far up a copy as the top of a plant is up the board.
const handle_height = 850.0
const handle_margin = 30.0
const shortest_lever = 80.0

// Within this distance, a press that could mean either of two copies means the selected one.
const loyalty = 8.0

pub type Part = body | handle

// The copy at `index` was placed as `start` when the pointer took hold of it at `from`.
// `aim` is the place that a hint marks, if this is a handle that may be pulled to its dashed ring.
pub data Grip { index: Int, part: Part, start: Placement, from: Point, aim: Placement? = none }

// The handle that turns and resizes a copy. It stays on the board even if the copy hangs off it.
pub fn handle_of(placement: Placement) -> Point {
  foot = placement.foot()
  tip = on_board(tip_of(placement))
  if (tip - foot).length() >= shortest_lever { return tip }
  on_board(foot - Point { x: (2.0 * shortest_lever).copysign(foot.x) })
}

// A handle that's on its way to a dashed ring goes right to the edge, since the ring may be there.
pub fn aimed_handle_of(placement: Placement) -> Point { on_board(tip_of(placement), margin: 0.0) }

// Where a hint's dashed ring goes. One that was held back on the board would stand for many sizes
// and turns, so there's none.
pub fn dashed_ring(wanted: Placement) -> Point? {
  tip = tip_of(wanted)
  if on_board(tip, margin: 0.0) == tip { tip } else { none }
}

// `reach` is how far the pointer may be from a handle or a foot. Those come before any copy's body,
// so that a copy that's buried can still be picked up.
pub fn grip_at(bench: Bench, shape: Silhouette, point: Point, reach: F64) -> Grip? {
  if bench.selected is some(index) and (handle_of(bench.copies[index]) - point).length() <= reach {
    return Grip { index, part: :handle, start: bench.copies[index], from: point }
  }

  by_foot = nearest(bench, reach, placed => (placed.foot() - point).length())
  index =
    by_foot else try nearest(bench, 1.5 * reach, placed => shape.distance(placed.frame(), point))
  Grip { index, part: :body, start: bench.copies[index], from: point }
}

// Takes account of a hint, whose rings have this radius.
pub fn Grip.aimed(self, hint: Placement?, radius: F64) -> Grip {
  wanted = hint else return self
  is_in_ring = (@start.foot() - wanted.foot()).length() <= radius
  if @part == :handle and is_in_ring and dashed_ring(wanted) is not none {
    Grip { ..self, aim: wanted }
  } else {
    self
  }
}

// The tweaks that take the held copy from where it is `now` to where the pointer has pulled it.
pub fn Grip.pull(self, now: Placement, to: Point) -> List<Tweak> {
  match @part {
    :body => {
      step = @start.foot() + (to - @from) - now.foot()
      [:move(rounded(step.x), rounded(step.y))]
    }
    :handle if @aim is some(wanted) => {
      lever = @aimed_lever(wanted, to)
      [:resize(rounded(100.0 * lever.length() / handle_height)), :turn(rounded(lever.bearing()))]
    }
    :handle => {
      (before, after) = (@from - @start.foot(), to - @start.foot())
      size = F64(@start.size) * after.length() / max(before.length(), 1.0)
      [:resize(rounded(size)), :turn(@start.turn + rounded(after.bearing() - before.bearing()))]
    }
  }
}

// The step from the copy's foot to its tip, which is the step from the solid ring to the pointer.
// They differ at first if the handle was held back, and that's made up by halfway to the dashed
// ring, so that the copy doesn't jump.
fn Grip.aimed_lever(self, wanted: Placement, to: Point) -> Point {
  (travel, halfway) = ((to - @from).length(), (tip_of(wanted) - @from).length() / 2.0)
  if travel >= halfway { return to - wanted.foot() }
  slack = (tip_of(@start) - @start.foot()) - (@from - wanted.foot())
  to - wanted.foot() + slack * (1.0 - travel / halfway)
}

// Of copies that are equally near, the last wins, since it's drawn on top.
fn nearest(bench: Bench, reach: F64, distance_to: fn(Placement) -> F64) -> Int? {
  var found: Int? = none, least = reach
  for index, placed in bench.copies {
    distance = distance_to(placed) - (if bench.selected == index { loyalty } else { 0.0 })
    if distance <= least { (found, least) = (some(index), distance) }
  }

  found
}

// Where a copy's handle would be if the board had no edges.
fn tip_of(placement: Placement) -> Point { placement.frame().place(Point { y: handle_height }) }

fn on_board(point: Point, margin: F64 = handle_margin) -> Point {
  Point {
    x: point.x.clamp(F64(board_left) + margin, F64(board_right) - margin),
    y: point.y.clamp(F64(board_bottom) + margin, F64(board_top) - margin),
  }
}

fn rounded(number: F64) -> Int { number.round().to_int_clamped(-1_000_000, 1_000_000) }

import ./handle { dashed_ring }
import ./placement { CopySize, Turn }
import ./species { Species }

// This grows a bare pole, which is 800 high.
const pole: List<Placement> = [Placement { x: 0, y: 400, size: 50 }]

const upright = Placement { x: 0, y: 100, size: 50 }
const lying = Placement { x: -200, y: 300, size: 50, turn: 90 }

fn held_at(selected: Int, x: F64, y: F64) -> (Int, Part)? {
  var bench = Bench([upright, lying])
  bench.select(selected)
  grip_at(bench, Silhouette(pole), Point { x, y }, 25.0).map(grip => (grip.index, grip.part))
}

expect held_at(0, -100.0, 300.0) == some((1, :body))
expect held_at(0, 300.0, 700.0) is none

// The two copies cross here.
expect held_at(0, 0.0, 300.0) == some((0, :body))
expect held_at(1, 0.0, 300.0) == some((1, :body))

// Only the selected copy has a handle.
expect held_at(0, 0.0, 515.0) == some((0, :handle(none)))
expect held_at(1, 0.0, 515.0) == some((0, :body))

test "a body follows the pointer from where it was picked up" {
  grip = Grip { index: 0, part: :body, start: upright, from: Point { x: 5.0, y: 300.0 } }
  expect grip.pull(upright.moved(10, 0), Point { x: 45.0, y: 280.0 }) == [:move(30, -20)]
}

test "a handle turns and resizes a copy about its foot" {
  grip = Grip { index: 0, part: :handle(none), start: upright, from: handle_of(upright) }
  expect grip.pull(upright, Point { x: 255.0, y: 100.0 }) == [:resize(30), :turn(90)]
}

// What a copy becomes when its handle is pulled by its middle to this point, with this hint
// showing.
fn pulled(start: Placement, to: Point, hint: Placement?) -> Placement {
  var bench = Bench([start])
  grip = grip_at(bench, Silhouette(pole), handle_of(start), 25.0, hint, 35.0)
    else panic("it has a handle")
  for tweak in grip.pull(start, to) { bench.tweak(tweak) }
  bench.copies[0]
}

test "any hint's dashed ring leads to its size and turn, wherever the handle began" (
  wanted: Placement,
  size: CopySize,
  turn: Turn,
) {
  ring = dashed_ring(wanted) else return
  expect pulled(Placement { ..wanted, size, turn }, ring, wanted) == wanted
}

test "each copy of the twelve plants has a dashed ring, which leads there from all round" {
  for wanted in each(Species.all).secret() {
    ring = dashed_ring(wanted) else panic("there's no dashed ring")
    for size in 10..=90 by 4 {
      for turn in -180..180 by 4 {
        expect pulled(wanted.with_size(size).with_turn(turn), ring, wanted) == wanted
      }
    }
  }
}

const arm = Placement { x: -35, y: 255, size: 58, turn: -68 }
const overhanging = Placement { ..arm, size: 90, turn: -76 }

test "the foot needn't be in the very middle of the solid ring" {
  ring = dashed_ring(arm) else panic("there's no dashed ring")
  expect pulled(overhanging.moved(20, -25), ring, arm) == arm.moved(20, -25)
}

test "a handle that's taken hold of doesn't jump" (wanted: Placement, size: CopySize, turn: Turn) {
  start = Placement { ..wanted, size, turn }
  if dashed_ring(wanted) is some(ring) and ring == handle_of(start) { return }
  expect pulled(start, handle_of(start), wanted) == start
}

// With no hint for this spot, a handle that's held back resizes its copy in proportion.
expect pulled(overhanging, Point { x: -252.5, y: 347.5 }, each(none, some(arm.moved(40, 0))))
  == overhanging.with_size(45)

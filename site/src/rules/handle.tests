test "a handle is always on the board, and clear of its foot" (placement: Placement) {
  handle = handle_of(placement)
  expect -470.0 <= handle.x <= 470.0 and -30.0 <= handle.y <= 910.0
  expect (handle - placement.foot()).length() >= 80.0
}

// A copy of size 40 has its tip 340 from its foot, which here is off the board.
const outward = Placement { x: 480, y: 400, size: 40, turn: 90 }

test "a handle that would crowd its foot goes toward the middle, unless it's aimed at a ring" {
  expect handle_of(outward) == Point { x: 320.0, y: 400.0 }
  aimed = handle_of(outward, aim_of(outward, outward.with_turn(0), 35.0))
  expect aimed.x == 500.0 and aimed.y.is_near(400.0, 1e-9)
}

// A copy of size 60 has its handle 510 from its foot.
expect dashed_ring(Placement { x: 0, y: 429, size: 60 }) == some(Point { y: 939.0 })
expect dashed_ring(Placement { x: 0, y: 431, size: 60 }) is none
expect dashed_ring(Placement { x: -11, y: 0, size: 60, turn: 90 }) is not none
expect dashed_ring(Placement { x: -9, y: 0, size: 60, turn: 90 }) is none

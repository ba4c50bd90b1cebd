const upright = Placement { x: 100, y: 200, size: 50 }

fn lands_at(placement: Placement, x: F64, y: F64) -> Bool {
  (placement.frame().place(Point { x: 20.0, y: 100.0 }) - Point { x, y }).length() < 1e-9
}

expect lands_at(upright, 110.0, 250.0)
expect lands_at(upright.mirrored(), 90.0, 250.0)
expect lands_at(upright.with_turn(90), 150.0, 190.0)
expect lands_at(upright.with_turn(90).mirrored(), 150.0, 210.0)

expect upright.with_size(100).size == 90 and upright.with_size(-5).size == 10
expect upright.with_turn(190).turn == -170
expect upright.moved(5000, -5000) == Placement { x: 500, y: -60, size: 50 }

// Adding 720 to a code adds one to its size.
expect Placement.from_code(upright.code() + 40 * 720)?.size == 90
expect Placement.from_code(upright.code() + 50 * 720) is none

test "a copy shrinks every distance to its own size" (placement: Placement, x: i16, y: i16) {
  point = Point { x: F64(x), y: F64(y) }
  distance = (placement.frame().place(point) - placement.foot()).length()
  expect distance.is_near(point.length() * F64(placement.size) / 100.0, 1e-6)
}

test "a nested frame applies the inner copy first" (outer: Placement, inner: Placement) {
  point = Point { x: 30.0, y: 70.0 }
  nested = outer.frame().nest(inner.frame()).place(point)
  expect (nested - outer.frame().place(inner.frame().place(point))).length() < 1e-6
}

test "a point of a copy can be traced back to the whole" (placement: Placement, x: i16, y: i16) {
  (point, frame) = (Point { x: F64(x), y: F64(y) }, placement.frame())
  expect (frame.source_of(frame.place(point)) - point).length() < 1e-6
}

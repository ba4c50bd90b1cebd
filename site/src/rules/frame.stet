// The geometry of plants. The root of the whole plant is at the origin, and y points up.

pub data Point { x: F64 = 0.0, y: F64 = 0.0 }
pub Point is vector

pub fn Point.length(self) -> F64 { (@x * @x + @y * @y).sqrt() }

// The direction from the origin, in degrees clockwise from straight up.
pub fn Point.bearing(self) -> F64 { @x.atan2(@y).to_degrees() }

// Where a part of a plant stands, and what one step across or up becomes inside it. The default is
// the frame of the whole plant.
pub data Frame {
  foot: Point = Point {},
  across: Point = Point { x: 1.0 },
  up: Point = Point { y: 1.0 },
}

pub fn Frame.scale(self) -> F64 { @up.length() }

// Where a point of the whole plant lands in this part.
pub fn Frame.place(self, point: Point) -> Point { @foot + @carry(point) }

// The point of the whole plant that lands here.
pub fn Frame.source_of(self, point: Point) -> Point {
  step = (point - @foot) / (@scale() * @scale())
  Point { x: step.x * @across.x + step.y * @across.y, y: step.x * @up.x + step.y * @up.y }
}

// The frame of a part that stands inside this one.
pub fn Frame.nest(self, inner: Frame) -> Frame {
  Frame { foot: @place(inner.foot), across: @carry(inner.across), up: @carry(inner.up) }
}

pub fn Frame.shrunk(self, factor: F64) -> Frame {
  Frame { foot: @foot, across: @across * factor, up: @up * factor }
}

fn Frame.carry(self, step: Point) -> Point {
  Point { x: @across.x * step.x + @up.x * step.y, y: @across.y * step.x + @up.y * step.y }
}

// A placement says where one copy of the whole plant goes. It holds only whole numbers, so it can
// be saved or sent to a friend exactly.
import json { Json }
import ./frame { Frame, Point }

// The board is a square, and the plant's root is a little above the middle of its bottom edge.
pub const board_size = 1000
pub const board_left = -500
pub const board_right = 500
pub const board_bottom = -60
pub const board_top = 940

pub const smallest_size = 10
pub const largest_size = 90

pub type Across = Int where board_left <= it <= board_right
pub type Height = Int where board_bottom <= it <= board_top

// A percentage of the whole. No placement can hold a copy that's as large as the whole.
pub type CopySize = Int where smallest_size <= it <= largest_size

// Degrees clockwise from upright.
pub type Turn = Int where -180 <= it <= 179

// The copy's foot is at `x` and `y`. It's mirrored first, and then turned about its foot.
pub data Placement {
  x: Across,
  y: Height,
  size: CopySize,
  turn: Turn = 0,
  is_mirrored: Bool = false,
}

pub Placement is Json

// Where a copy stands when it's added.
pub const fresh_copy = Placement { x: 0, y: 400, size: 45 }

pub fn Placement.moved(self, right: Int, up: Int) -> Placement {
  Placement {
    ..self,
    x: (@x + right).clamp(board_left, board_right),
    y: (@y + up).clamp(board_bottom, board_top),
  }
}

pub fn Placement.with_size(self, size: Int) -> Placement {
  claim if 10 <= size <= 90 { result.size == size }

  Placement { ..self, size: size.clamp(smallest_size, largest_size) }
}

pub fn Placement.with_turn(self, degrees: Int) -> Placement {
  claim (result.turn - degrees) % 360 == 0

  Placement { ..self, turn: (degrees + 180).floor_mod(360) - 180 }
}

pub fn Placement.mirrored(self) -> Placement { Placement { ..self, is_mirrored: not @is_mirrored } }

pub fn Placement.foot(self) -> Point { Point { x: F64(@x), y: F64(@y) } }

pub fn Placement.scale(self) -> F64 {
  // Every copy is smaller than the whole, and none shrinks to nothing.
  claim 0.0 < result < 1.0

  F64(@size) / 100.0
}

// A copy can be part of the way to its place. At an `opening` of 0 it still lies on the whole.
pub fn Placement.frame(self, opening: F64 = 1.0) -> Frame {
  angle = (F64(@turn) * opening).to_radians()
  up = Point { x: angle.sin(), y: angle.cos() } * @scale().pow(opening)
  right = Point { x: up.y, y: -up.x }
  Frame { foot: @foot() * opening, across: if @is_mirrored { -right } else { right }, up }
}

// The whole placement as one number, which orders placements and stands for one in a link.
pub fn Placement.code(self) -> Int {
  spot = (@x - board_left) * 1001 + (@y - board_bottom)
  ((spot * 100 + @size) * 360 + @turn + 180) * 2 + (if @is_mirrored { 1 } else { 0 })
}

pub fn Placement.from_code(code: Int) -> Placement? {
  if code < 0 { return none }
  turns = code / 2
  sizes = turns / 360
  spot = sizes / 100
  Placement {
    x: try Across.of(spot / 1001 + board_left),
    y: spot % 1001 + board_bottom,
    size: try CopySize.of(sizes % 100),
    turn: turns % 360 - 180,
    is_mirrored: code % 2 == 1,
  }
}

pub proof fn code_reads_back(placement: Placement) {
  claim Placement.from_code(placement.code()) == some(placement)
}

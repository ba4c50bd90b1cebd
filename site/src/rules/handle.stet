// Where a copy's handle is drawn, and where a hint's rings are.
import ./frame { Point }
import ./placement { Placement, board_bottom, board_left, board_right, board_top }

// A copy's tip is about as far up the copy as the top of a plant is up the board.
pub const tip_height = 850.0

const handle_margin = 30.0
const shortest_lever = 80.0

// The middles of a hint's two rings. The solid one is for a copy's foot, and the dashed one for its
// tip.
pub data Rings { solid: Point, dashed: Point }

// Where a copy's handle would be if the board had no edges.
pub fn tip_of(placement: Placement) -> Point { placement.frame().place(Point { y: tip_height }) }

// The handle is at the copy's tip, or is held back on the board if that hangs off it. `aim` has the
// rings that it's being pulled to, if any.
pub fn handle_of(placement: Placement, aim: Rings? = none) -> Point {
  // The dashed ring may be at the very edge, so the handle has to be able to get there.
  if aim is not none { return on_board(tip_of(placement), 0.0) }

  foot = placement.foot()
  held_back = on_board(tip_of(placement), handle_margin)
  if (held_back - foot).length() >= shortest_lever { return held_back }

  // This copy stands by an edge and points off the board. A handle so near its foot would take the
  // presses that are meant for the foot, and the least pull would change the copy wildly. So it
  // goes to one side, toward the middle of the board, where there's always room.
  on_board(foot - Point { x: (2.0 * shortest_lever).copysign(foot.x) }, handle_margin)
}

// A dashed ring that was held back on the board would stand for many sizes and turns, so a tip
// that's off the board has none.
pub fn dashed_ring(wanted: Placement) -> Point? {
  tip = tip_of(wanted)
  if on_board(tip, 0.0) == tip { tip } else { none }
}

// A copy's handle is aimed at a hint's rings if its foot is in the solid one, which has this
// radius, and there's a dashed one to go to.
pub fn aim_of(placement: Placement, wanted: Placement, radius: F64) -> Rings? {
  if (placement.foot() - wanted.foot()).length() > radius { return none }
  Rings { solid: wanted.foot(), dashed: try dashed_ring(wanted) }
}

fn on_board(point: Point, margin: F64) -> Point {
  Point {
    x: point.x.clamp(F64(board_left) + margin, F64(board_right) - margin),
    y: point.y.clamp(F64(board_bottom) + margin, F64(board_top) - margin),
  }
}

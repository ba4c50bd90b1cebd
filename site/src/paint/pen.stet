// What all the painters share.
import browser
import math { tau }
import ../rules/frame { Frame, Point }
import ../rules/placement { board_left, board_size, board_top }

pub type Pen = CanvasRenderingContext2D

// Wipes a square canvas, and returns a pen that draws on it in the board's own units.
pub fn fresh_pen(canvas: HTMLCanvasElement) -> Pen {
  pen = canvas.get_context("2d") else panic("a canvas has a 2D context")
  zoom = F64(canvas.width) / F64(board_size)
  pen.reset()
  pen.set_transform(zoom, 0, 0, -zoom, -F64(board_left) * zoom, F64(board_top) * zoom)
  pen
}

// Whatever `draw` draws as the whole plant comes out as the copy that has this frame.
pub fn draw_within(pen: Pen, frame: Frame, draw: fn()) {
  pen.save()
  pen.transform(frame.across.x, frame.across.y, frame.up.x, frame.up.y, frame.foot.x, frame.foot.y)
  draw()
  pen.restore()
}

pub fn fill_circle(pen: Pen, center: Point, radius: F64) {
  pen.begin_path()
  pen.arc(center.x, center.y, radius, 0, tau)
  pen.fill()
}

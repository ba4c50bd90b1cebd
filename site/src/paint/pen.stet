// What all the painters share.
import browser
import math { tau }
import ../rules/frame { Frame, Point }
import ../rules/placement { board_left, board_size, board_top }

const most_pixels = 1600

pub const board_corner = Point { x: F64(board_left), y: F64(board_top) }

pub type Pen = CanvasRenderingContext2D

// Wipes a square canvas and fits it to the screen, unless it's given a size. The pen draws on it
// in the board's own units.
pub fn fresh_pen(canvas: HTMLCanvasElement, pixels: Int? = none) -> Pen {
  pen_over(canvas, pixels else screen_pixels(canvas), board_corner, F64(board_size))
}

// How many of the screen's own pixels there are across a canvas.
pub fn screen_pixels(canvas: HTMLCanvasElement) -> Int {
  (F64(canvas.client_width) * window.device_pixel_ratio).to_int_clamped(1, most_pixels)
}

// Wipes a canvas and sizes it, and has it show the square that has this top left corner and side.
pub fn pen_over(canvas: HTMLCanvasElement, pixels: Int, corner: Point, side: F64) -> Pen {
  if canvas.width != pixels or canvas.height != pixels {
    canvas.width = pixels
    canvas.height = pixels
  }

  pen = canvas.get_context("2d") else panic("a canvas has a 2D context")
  zoom = F64(canvas.width) / side
  pen.reset()
  pen.set_transform(zoom, 0, 0, -zoom, -corner.x * zoom, corner.y * zoom)
  pen
}

// The size of a CSS pixel in the board's units, for marks that are the same size on any screen.
pub fn pixel_of(pen: Pen) -> F64 { F64(board_size) / F64(max(pen.canvas.client_width, 1)) }

// Whatever `draw` draws as the whole plant comes out as the copy that has this frame.
pub fn draw_within(pen: Pen, frame: Frame, draw: fn()) {
  pen.save()
  pen.transform(frame.across.x, frame.across.y, frame.up.x, frame.up.y, frame.foot.x, frame.foot.y)
  draw()
  pen.restore()
}

pub fn fill_circle(pen: Pen, center: Point, radius: F64) {
  pen.begin_path()
  pen.arc(center.x, center.y, radius, 0, tau)
  pen.fill()
}

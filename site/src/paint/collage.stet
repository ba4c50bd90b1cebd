// Paints the board: the target's silhouette, the copies that lie on it, and their handles.
import browser
import math { tau }
import ../rules/bench { Bench }
import ../rules/frame { Frame, Point }
import ../rules/handle { dashed_ring }
import ../rules/placement { Placement, board_size }
import ../rules/stalks { stalks_of }
import ./foliage { outline_of }
import ./pen { Pen, board_corner, draw_within, fill_circle, pixel_of }
import ./stamp { Stamp }

pub const ink = "#1e2b24"
const hint_color = "#ff2d95"
const trunk_color = "#a9b592"

// In CSS pixels, from side to side.
const stripe_spacing = 9.0

// In CSS pixels.
pub const ring_radius = 18.0

pub const copy_colors: List<Literal> = [
  "#f2a93b", "#4fb3e8", "#8cc152", "#b58cf0", "#f2705a", "#36c4ab", "#f08cc0", "#d6c52e",
]

pub data Stamps { silhouette: Stamp, copies: Stamp }

// `hint` is the place that a hint marks, and `handle` is where the selected copy's handle is.
pub fn paint_collage(pen: Pen, stamps: Stamps, bench: Bench, hint: Placement?, handle: Point?) {
  pen.image_smoothing_quality = :medium
  stamps.silhouette.press(pen, Frame {}, ink)
  paint_copies(pen, stamps.copies, bench)
  if hint is some(wanted) {
    paint_stripes(pen, stamps.copies, wanted)
    paint_ring(pen, wanted.foot(), 1, 1.0)
  }

  if bench.selection() is some(placed) and handle is some(end) {
    paint_lever(pen, placed.foot(), end)
  }

  for index, placed in bench.copies { paint_foot(pen, placed.foot(), index) }

  // This goes on top, or a handle that's held back at the edge would hide it.
  if hint is some(wanted) and dashed_ring(wanted) is some(middle) {
    paint_ring(pen, middle, 8, 0.6)
  }
}

// The selected copy goes on top.
fn paint_copies(pen: Pen, stamp: Stamp, bench: Bench) {
  pen.global_alpha = 0.6
  pen.fill_style = trunk_color
  pen.fill(outline_of(stalks_of(bench.copies)))

  pen.global_alpha = 0.66
  for index, placed in bench.copies {
    if bench.selected != index { stamp.press(pen, placed.frame(), copy_colors[index]) }
  }

  pen.global_alpha = 0.78
  if bench.selected is some(index) {
    stamp.press(pen, bench.copies[index].frame(), copy_colors[index])
  }

  pen.global_alpha = 1.0
}

// No copy is striped. These are opaque and lie over the copies, so that no color mixes with theirs,
// and the copies show in the gaps between them.
fn paint_stripes(pen: Pen, stamp: Stamp, wanted: Placement) {
  for (color, width) in [("white", 6.0), (hint_color, 4.0)] {
    pen.save()
    pen.clip(stripes(width * pixel_of(pen), stripe_spacing * pixel_of(pen)))
    stamp.press(pen, wanted.frame(), color)
    pen.restore()
  }
}

// They slant right across the board.
fn stripes(width: F64, spacing: F64) -> Path2D {
  (path, side) = (Path2D(), F64(board_size))
  for stripe in 0..(2.0 * side / spacing).to_int_clamped() {
    top = board_corner + Point { x: F64(stripe) * spacing - width / 2.0 }
    path.move_to(top.x, top.y)
    path.line_to(top.x + width, top.y)
    path.line_to(top.x + width - side, top.y - side)
    path.line_to(top.x - side, top.y - side)
  }

  path
}

// A solid ring shows where a copy's foot belongs, and a dashed one its handle. The ring is in this
// many dashes, which together cover the `share` of it.
fn paint_ring(pen: Pen, center: Point, dashes: Int, share: F64) {
  draw_mark(pen, center, () => {
    for dash in 0..dashes {
      pen.begin_path()
      pen.arc(
        0,
        0,
        ring_radius,
        tau * F64(dash) / F64(dashes),
        tau * (F64(dash) + share) / F64(dashes),
      )
      stroke_with(pen, ink, 7.0)
      stroke_with(pen, hint_color, 4.0)
    }
  })
}

fn paint_foot(pen: Pen, foot: Point, index: Int) {
  draw_mark(pen, foot, () => {
    paint_button(pen, 10.0, copy_colors[index])
    pen.fill_style = ink
    pen.font = "bold 12px system-ui, sans-serif"
    pen.text_align = :center
    pen.fill_text("{index + 1}", 0, 4.5)
  })
}

fn paint_lever(pen: Pen, foot: Point, handle: Point) {
  pen.begin_path()
  pen.move_to(foot.x, foot.y)
  pen.line_to(handle.x, handle.y)
  stroke_with(pen, ink, 3.5 * pixel_of(pen))
  stroke_with(pen, "white", 1.5 * pixel_of(pen))
  draw_mark(pen, handle, () => {
    paint_button(pen, 13.0, "white")
    paint_turning_arrow(pen)
  })
}

fn paint_turning_arrow(pen: Pen) {
  pen.begin_path()
  pen.arc(0, 0, 6, 0.05 * tau, 0.93 * tau)
  pen.move_to(6, -7)
  pen.line_to(6, -2)
  pen.line_to(1, -2)
  stroke_with(pen, ink, 1.7)
}

fn paint_button(pen: Pen, radius: F64, color: Str) {
  pen.fill_style = color
  fill_circle(pen, Point {}, radius)
  stroke_with(pen, ink, 1.5)
}

fn stroke_with(pen: Pen, color: Str, width: F64) {
  pen.stroke_style = color
  pen.line_width = width
  pen.stroke()
}

// Has `draw` work in CSS pixels about a point of the board, with y pointing down.
fn draw_mark(pen: Pen, at: Point, draw: fn()) {
  pixel = pixel_of(pen)
  draw_within(pen, Frame { foot: at, across: Point { x: pixel }, up: Point { y: -pixel } }, draw)
}

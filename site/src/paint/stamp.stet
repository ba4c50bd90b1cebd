// A stamp is a plant's silhouette, painted once so that it can be pressed cheaply in any color.
import browser
import ../rules/frame { Frame, Point }
import ../rules/growth { Plant }
import ../rules/placement { board_size }
import ../rules/silhouette { Silhouette }
import ./foliage { fill_plant }
import ./pen { Pen, board_corner, draw_within, pen_over }

// A silhouette skips some of each stalk's discs, so a stalk may bow a little past its bounds.
const padding = 0.06

pub type Stamp { pen: Pen, corner: Point, side: F64 }

// The whole plant, however far it reaches, since a copy can bring any part of it onto the board.
pub fn Stamp.of_plant(
  canvas: HTMLCanvasElement,
  pixels: Int,
  plant: Plant,
  shape: Silhouette,
) -> Stamp {
  (low, high) = shape.bounds()
  extent = max(max(high.x - low.x, high.y - low.y), 100.0)
  corner = Point { x: low.x - padding * extent, y: high.y + padding * extent }
  cut(canvas, pixels, plant, corner, (1.0 + 2.0 * padding) * extent)
}

// Just the part that's on the board, which stays sharp however large the plant is.
pub fn Stamp.of_board(canvas: HTMLCanvasElement, pixels: Int, plant: Plant) -> Stamp {
  cut(canvas, pixels, plant, board_corner, F64(board_size))
}

// The stamp takes over `canvas`, and makes it `pixels` wide.
fn cut(canvas: HTMLCanvasElement, pixels: Int, plant: Plant, corner: Point, side: F64) -> Stamp {
  pen = pen_over(canvas, pixels, corner, side)
  fill_plant(pen, plant)

  // From now on, a fill only recolors what's there.
  pen.global_composite_operation = :source_in
  Stamp { pen, corner, side }
}

pub fn Stamp.press(self, pen: Pen, frame: Frame, color: Str) {
  @pen.fill_style = color
  @pen.fill_rect(@corner.x, @corner.y - @side, @side, @side)
  draw_within(pen, frame, () => {
    // A picture's rows run down, but the board's y points up.
    pen.scale(1, -1)
    pen.draw_image(@pen.canvas, @corner.x, -@corner.y, @side, @side)
  })
}

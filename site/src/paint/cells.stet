// Paints the scoring grid, with the cells that were missed and spilled.
import browser
import ../rules/grid { Cells, cell_center, cell_count, cell_size }
import ./pen { Pen }

pub const missed_color: Literal = "#5ab8ff"
pub const spilled_color: Literal = "#ff8a4c"

const gap = 2.0

// Matched cells are nearly clear, so that the plant shows through them.
table cell_color(is_wanted: Bool, is_grown: Bool) -> Str {
  true  | true  => "#b5d96b40"
  true  | false => missed_color
  false | true  => spilled_color
  false | false => "#ffffff0d"
}

pub fn paint_cells(pen: Pen, target: Cells, grown: Cells) {
  side = cell_size - gap
  for cell in 0..cell_count {
    center = cell_center(cell)
    pen.fill_style = cell_color(target[cell], grown[cell])
    pen.fill_rect(center.x - side / 2.0, center.y - side / 2.0, side, side)
  }
}

import ./placement { Placement }

// The column and the row of each covered cell.
fn covered(cells: Cells) -> List<(Int, Int)> {
  var found = List<(Int, Int)>()
  for cell, is_covered in cells {
    if is_covered { found.push((cell % grid_side, cell / grid_side)) }
  }

  found
}

fn covered_by(x: F64, y: F64, radius: F64) -> List<(Int, Int)> {
  var cells: Cells = List.filled(cell_count, false)
  cover(edit cells, Disc { center: Point { x, y }, radius })
  covered(cells)
}

expect covered_by(-499.0, 939.0, 0.1) == [(0, 0)]
expect covered_by(10.0, 830.0, 21.0) == [(25, 4), (24, 5), (25, 5), (26, 5), (25, 6)]
expect covered_by(9000.0, 830.0, 21.0) == [(49, 5)]
expect covered(cells_of([])) == []

test "one upright copy grows a pole, which halves its way up to twice the copy's height" {
  cells = covered(cells_of([Placement { x: 0, y: 295, size: 50 }]))
  rows = Set.of(cells.map(cell => cell.1))
  expect cells.all(cell => cell.0 is 24 | 25)

  // A height of 590 is in row 17, and the trunk's round base ends in row 47.
  expect rows == Set.of(List.filled_by(31, i => 17 + i))
}

test "any copy at all covers something" (placement: Placement) {
  expect cells_of([placement]).has(true)
}

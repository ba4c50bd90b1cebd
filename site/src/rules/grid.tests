import ./placement { Placement }

// The column and the row of each covered cell.
fn covered(cells: Cells) -> List<(Int, Int)> {
  var found = List<(Int, Int)>()
  for cell, is_covered in cells {
    if is_covered { found.push((cell % grid_side, cell / grid_side)) }
  }

  found
}

fn covered_by(x: F64, y: F64, radius: F64) -> List<(Int, Int)> {
  var cells: Cells = List.filled(cell_count, false)
  cover(edit cells, Disc { center: Point { x, y }, radius })
  covered(cells)
}

expect covered_by(-499.0, 939.0, 0.1) == [(0, 0)]
expect covered_by(10.0, 830.0, 21.0) == [(25, 4), (24, 5), (25, 5), (26, 5), (25, 6)]
expect covered_by(9000.0, 830.0, 21.0) == [(49, 5)]
expect covered(cells_of([])) == []

// A speck past each edge and each corner.
test covered_by {
  -501.0, 830.0, 0.1   => [(0, 5)]
  501.0, 830.0, 0.1    => [(49, 5)]
  -290.0, 941.0, 0.1   => [(10, 0)]
  -290.0, -61.0, 0.1   => [(10, 49)]
  -700.0, 9000.0, 0.1  => [(0, 0)]
  9000.0, 1200.0, 0.1  => [(49, 0)]
  -9000.0, -300.0, 0.1 => [(0, 49)]
  700.0, -9000.0, 0.1  => [(49, 49)]
}

// A disc that's three cells wide is as wide off the board, and the last one reaches back onto it.
test covered_by {
  -910.0, 830.0, 21.0 => [(0, 4), (0, 5), (0, 6)]
  910.0, 830.0, 21.0  => [(49, 4), (49, 5), (49, 6)]
  10.0, 1230.0, 21.0  => [(24, 0), (25, 0), (26, 0)]
  10.0, -230.0, 21.0  => [(24, 49), (25, 49), (26, 49)]
  510.0, 830.0, 41.0  => [(49, 3), (49, 4), (48, 5), (49, 5), (49, 6), (49, 7)]
}

type Offset = Int where -700 <= it <= 700
type Radius = Int where 0 <= it <= 120

test "a disc counts as on an endless grid, with each cell moved to the nearest on the board" (
  right: Offset,
  up: Offset,
  radius: Radius,
) {
  // The disc is measured from the top left corner, the middle or the bottom right corner.
  start = each(0, 500, 1000)
  (across, down) = (start + right, start - up)
  var expected = Set<(Int, Int)>()
  for row in -45..95 {
    for column in -45..95 {
      holds_center = (across.floor_div(20), down.floor_div(20)) == (column, row)
      (dx, dy) = (20 * column + 10 - across, 20 * row + 10 - down)
      if holds_center or dx * dx + dy * dy <= radius * radius {
        expected.add((column.clamp(0, 49), row.clamp(0, 49)))
      }
    }
  }

  expect Set.of(covered_by(F64(across - 500), F64(940 - down), F64(radius))) == expected
}

test "one upright copy grows a pole, which halves its way up to twice the copy's height" {
  cells = covered(cells_of([Placement { x: 0, y: 295, size: 50 }]))
  rows = Set.of(cells.map(cell => cell.1))
  expect cells.all(cell => cell.0 is 24 | 25)

  // A height of 590 is in row 17, and the trunk's round base ends in row 47.
  expect rows == Set.of(List.filled_by(31, i => 17 + i))
}

fn covers(cells: Cells, x: Int, y: Int) -> Bool { cells[(940 - y) / 20 * 50 + (x + 500) / 20] }

test "a quarter turn winds into a spiral, and its mirror image climbs like a stair" {
  turned = Placement { x: 0, y: 410, size: 50, turn: 90 }
  (spiral, stair) = (cells_of([turned]), cells_of([turned.mirrored()]))

  // Both go 410 up and 205 right. Then one goes 102 down and 51 left, and the other up and right.
  // The middle of the third stalk is 64 along, and bows 13 to its own left.
  expect covers(spiral, 205, 410) and covers(stair, 205, 410)
  for (x, y) in [(218, 346), (205, 308), (154, 308)] {
    expect covers(spiral, x, y) and not covers(stair, x, y)
  }

  for (x, y) in [(192, 474), (205, 512), (256, 512)] {
    expect covers(stair, x, y) and not covers(spiral, x, y)
  }
}

test "two copies that are turned apart grow inside each other too" {
  cells = cells_of([-90, 90].map(turn => Placement { x: 0, y: 410, size: 50, turn }))

  // They make a T, which has a bar across each end, and a smaller bar across each end of those.
  side = each(-1, 1)
  for y in [308, 512] {
    expect covers(cells, side * 154, y) and covers(cells, side * 256, y)
    expect not covers(cells, side * 90, y) and not covers(cells, side * 310, y)
  }
}

test "any copy at all covers something" (placement: Placement) {
  expect cells_of([placement]).has(true)
}

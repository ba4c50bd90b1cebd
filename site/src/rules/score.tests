import ./placement { Placement }

fn span(from: Int, to: Int) -> Cells { List.filled_by(cell_count, cell => from <= cell < to) }

expect compare(span(0, 10), span(3, 15)) == Score { matched: 7, missed: 3, spilled: 5 }
expect compare(span(0, 10), span(3, 15)).percent() == 46
expect compare(span(0, 0), span(0, 0)).percent() == 0

expect Score { matched: 800, missed: 100, spilled: 100 }.is_win()
expect not Score { matched: 800, missed: 100, spilled: 101 }.is_win()
expect [79, 80, 89, 90, 94, 95].map(stars_for) == [0, 1, 1, 2, 2, 3]

test "an arrangement that isn't the target's own wins if it grows the same plant" {
  left = Placement { x: -130, y: 370, size: 60, turn: -35 }
  right = Placement { x: 130, y: 370, size: 60, turn: 35 }
  target = cells_of([left, right])
  expect judge(target, [right.mirrored(), left.mirrored()]).percent() == 100
  expect not judge(target, [left]).is_win()
}

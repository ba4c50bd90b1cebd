import ./grid { cells_of }
import ./samples { fern_copies, scattered }
import ./species { Species }

fn are_neighbors(cell: Int, other: Int) -> Bool {
  (cell % 50 - other % 50).abs() <= 1 and (cell / 50 - other / 50).abs() <= 1
}

fn listed(cells: Cells) -> List<Int> {
  List.filled_by(2500, cell => cell).filter(cell => cells[cell])
}

test "any portrait is within a cell of the plant that's scored" (
  generated: Arrangement,
  seed: u16,
) {
  set_time_limit(120s)
  for copies in [generated, scattered(seed)] {
    (shown, counted) = (listed(cells_under(portrait_of(copies))), listed(cells_of(copies)))
    expect shown.all(cell => counted.any(other => are_neighbors(cell, other)))
    expect counted.all(cell => shown.any(other => are_neighbors(cell, other)))
  }
}

test "every species keeps its fine detail" {
  secret = each(Species.all).secret()
  expect portrait_of(secret).buds.size == grow(secret, screen_detail).buds.size
}

test "a portrait that would leave out some of the scored plant isn't used" {
  expect portrait_of(fern_copies, Detail { finest: 0.02, most_buds: 400 })
    == scored_plant(fern_copies)
}

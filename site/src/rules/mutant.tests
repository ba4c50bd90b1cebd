import ./grid { cells_of, scored_plant }
import ./portrait { portrait_of }

test "a surprise with a long tip isn't cut off at the top of the garden" {
  expect portrait_of(mutant(451)).buds.count(bud => bud.disc.center.y > 940.0) == 0
}

// A plant in the garden is within a cell of these cells, so it can't be cut off.
test "no surprise is scored in the board's top row or at its sides" {
  set_time_limit(120s)
  for seed in 0..300 {
    cells = cells_of(mutant(seed))
    for i in 0..50 { expect not (cells[i] or cells[i * 50] or cells[i * 50 + 49]) }
  }
}

test "a surprise doesn't droop past the bottom edge" {
  buds = scored_plant(mutant(each(73, 82, 113))).buds
  expect buds.count(bud => bud.disc.center.y - bud.disc.radius < -60.0) == 0
}

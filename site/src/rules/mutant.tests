import ./portrait { portrait_of }

test "a surprise with a long tip isn't cut off at the top of the garden" {
  expect portrait_of(mutant(451)).buds.count(bud => bud.disc.center.y > 940.0) == 0
}

expect Origin.species(:fern).next_species() == :yarrow
expect Origin.species(:kale).next_species() is none

fn opening_for(secret: Arrangement) -> Arrangement {
  Puzzle.of_challenge(Challenge { secret, coloring: :teal }, "").opening
}

expect opening_for(seedling) == []
expect opening_for(Species.fern.secret()) == seedling

test "no two puzzles share their saved progress" {
  var keys = Set.of([Origin.greenhouse.key()])
  for kind in Species.all {
    keys.add(Origin.species(kind).key())
    keys.add(Origin.challenge(Challenge { secret: kind.secret(), coloring: :green }).key())
  }

  expect keys.size == 25
}

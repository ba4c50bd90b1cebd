import ./samples { fern_copies }

expect Origin.species(:fern).next_species() == :yarrow
expect Origin.species(:kale).next_species() is none

fn opening_for(secret: Arrangement) -> Arrangement {
  Puzzle.of_challenge(Challenge { secret, coloring: :teal }, "", 0).opening
}

expect opening_for(seedling) == []
expect opening_for(fern_copies) == seedling

test "no two puzzles share their saved progress" {
  var keys = Set.of([Origin.greenhouse.key()])
  for kind in Species.all {
    keys.add(Origin.species(kind).key())
    sent = Challenge { secret: kind.secret(), coloring: :green }
    for given in 0..8 { keys.add(Origin.challenge(sent, given).key()) }
  }

  expect keys.size == 1 + 12 + 12 * 8
}

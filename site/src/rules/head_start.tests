import ./placement { Placement }
import ./samples { Oddity, fern_copies, scattered }
import ./species { Species }

expect head_start(fern_copies, cells_of(fern_copies), 1) == [fern_copies[0]]
expect head_start(fern_copies, cells_of(fern_copies), 2) == [fern_copies[0], fern_copies[1]]

expect head_start(fern_copies.reversed(), cells_of(fern_copies), 2)
  == [fern_copies[0], fern_copies[2]]

expect head_start(fern_copies, cells_of(fern_copies), each(0, 3, 99, -1)) is none

expect possible_head_starts([]) == []
expect possible_head_starts([fern_copies[0]]) == []
expect possible_head_starts(fern_copies) == [1, 2]

test "no head start of the twelve plants is held back" {
  secret = each(Species.all).secret()
  expect possible_head_starts(secret) == List.filled_by(secret.size - 1, i => i + 1)
}

test "a head start that would win can't be given, though a larger one may be" {
  set_time_limit(120s)

  // Five of these match by 81%.
  expect possible_head_starts(Oddity.eight_giants.copies()) == [1, 2, 3, 4]

  // Two of these match by 82%, three by 75% and four by 91%.
  expect possible_head_starts(scattered(14)) == [1, 3]
}

test "the largest come first, and then the lower number" (drawn: Arrangement) {
  // With only three sizes, most arrangements have a tie.
  secret: Arrangement = drawn.map(placed => placed.with_size(30 + placed.size % 3))
  var expected = List<Placement>()
  for size in [32, 31, 30] {
    expected.extend(secret.filter(placed => placed.size == size))
  }

  for count in 0..=secret.size { expect largest(secret, count) == expected[..count] }
}

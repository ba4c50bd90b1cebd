// A head start is some of a challenge's own copies, which its sender gives away.
import ./arrangement { Arrangement }
import ./grid { Cells, cells_of }
import ./placement { Placement }
import ./score { judge }

// The `count` copies that a friend starts with. It's none if that many can't be given, since a
// friend always has something left to do. The caller grows the secret's `target`, as that's slow.
pub fn head_start(secret: Arrangement, target: Cells, count: Int) -> Arrangement? {
  claim (result is not none) == can_give(secret, target, count)
  claim if result is some(copies) { copies.size == count and are_largest_of(copies, secret) }

  if count < 1 or count >= secret.size { return none }
  given = largest(secret, count)
  if judge(target, given).is_win() { none } else { given }
}

// The numbers of copies that can be given, from the fewest.
pub fn possible_head_starts(secret: Arrangement) -> List<Int> {
  claim every count: Int {
    result.has(count) == can_give(secret, cells_of(secret), count)
  }

  target = cells_of(secret)
  var counts = List<Int>()
  for count in 1..secret.size {
    if head_start(secret, target, count) is not none { counts.push(count) }
  }

  counts
}

pub spec fn can_give(secret: Arrangement, target: Cells, count: Int) -> Bool {
  1 <= count < secret.size and not judge(target, largest(secret, count)).is_win()
}

// Each is one of the sender's, and none is given twice. They go from large to small, and no copy
// that's kept back is larger than one of them.
pub spec fn are_largest_of(given: Arrangement, secret: Arrangement) -> Bool {
  (every one: Placement { given.count_of(one) <= secret.count_of(one) })
    and (every i in 1..given.size { given[i - 1].size >= given[i].size })
    and every kept in secret {
      given.count_of(kept) == secret.count_of(kept) or every one in given { one.size >= kept.size }
    }
}

// The sort is stable, so copies of one size stay in the sender's order.
fn largest(secret: Arrangement, count: Int) -> Arrangement {
  secret.sorted_by(placed => -placed.size)[..count]
}

// A head start is some of a challenge's own copies, which its sender gives away.
import ./arrangement { Arrangement }
import ./grid { Cells, cells_of }
import ./score { judge }

// The `count` copies that a friend starts with. It's none if that many can't be given, since a
// friend always has something left to do. The caller grows the secret's `target`, as that's slow.
pub fn head_start(secret: Arrangement, target: Cells, count: Int) -> Arrangement? {
  if count < 1 or count >= secret.size { return none }
  given = largest(secret, count)
  if judge(target, given).is_win() { none } else { given }
}

// The numbers of copies that can be given, from the fewest.
pub fn possible_head_starts(secret: Arrangement) -> List<Int> {
  target = cells_of(secret)
  var counts = List<Int>()
  for count in 1..secret.size {
    if head_start(secret, target, count) is not none { counts.push(count) }
  }

  counts
}

// The sort is stable, so copies of one size stay in the sender's order.
fn largest(secret: Arrangement, count: Int) -> Arrangement {
  secret.sorted_by(placed => -placed.size)[..count]
}

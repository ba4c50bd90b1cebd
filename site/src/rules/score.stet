// How well a grown plant matches its target.
import ./arrangement { Arrangement }
import ./grid { Cells, cell_count, cells_of }

// The percentages that earn one, two and three stars. One star is a win.
pub const star_marks = [80, 90, 95]
pub const winning_mark = star_marks[0]

// A missed cell is only in the target, and a spilled one is only in the player's plant.
pub data Score { matched: Size, missed: Size, spilled: Size }

pub fn judge(target: Cells, placements: Arrangement) -> Score {
  claim terminates
  claim never panics except ["deep recursion"]
  claim if placements.is_empty() { result.matched == 0 }

  compare(target, cells_of(placements))
}

pub fn compare(target: Cells, grown: Cells) -> Score {
  spec cells = range_list(0, cell_count)
  claim result.matched == cells.count(cell => target[cell] and grown[cell])
  claim result.missed == cells.count(cell => target[cell] and not grown[cell])
  claim result.spilled == cells.count(cell => grown[cell] and not target[cell])

  var score = Score { matched: 0, missed: 0, spilled: 0 }
  for cell in 0..cell_count {
    if target[cell] and grown[cell] { score.matched += 1 }
    if target[cell] and not grown[cell] { score.missed += 1 }
    if grown[cell] and not target[cell] { score.spilled += 1 }
  }

  score
}

// The matched cells, as a percentage of those that either plant covers, rounded down.
pub fn Score.percent(self) -> Int {
  spec covered = @matched + @missed + @spilled
  claim 0 <= result <= 100
  claim covered == 0 or result * covered <= 100 * @matched < (result + 1) * covered
  claim if @matched == 0 { result == 0 }
  claim (result == 100) == (@matched > 0 and @missed == 0 and @spilled == 0)

  if @matched == 0 { 0 } else { 100 * @matched / (@matched + @missed + @spilled) }
}

// Whether it's the better match, even by less than the percentage shows.
pub fn Score.beats(self, other: Score) -> Bool {
  i128(@matched) * (other.missed + other.spilled) > i128(other.matched) * (@missed + @spilled)
}

pub fn Score.is_win(self) -> Bool {
  claim result == (@matched > 0 and @matched >= 4 * (@missed + @spilled))

  // Nobody wins by covering a part of the target, or by burying it under a much larger plant.
  spec target_size = @matched + @missed
  claim if result { 5 * @missed <= target_size and 4 * @spilled <= target_size }

  @percent() >= winning_mark
}

pub fn stars_for(percent: Int) -> Int {
  claim 0 <= result <= 3
  claim (result >= 1) == (percent >= 80) and (result >= 2) == (percent >= 90)
  claim (result == 3) == (percent >= 95)

  star_marks.count(mark => percent >= mark)
}

pub proof fn scores_alike_in_any_order(target: Cells, first: Arrangement, second: Arrangement) {
  require is_permutation(first, second)
  claim judge(target, first) == judge(target, second)

  arrangement.order_is_forgotten(first, second)
}

pub proof fn mistakes_never_help(better: Score, worse: Score) {
  require worse.matched == better.matched
  require worse.missed >= better.missed and worse.spilled >= better.spilled
  claim worse.percent() <= better.percent()
}

// Whatever arrangement a target was grown from, it matches that target without a mistake. A target
// with any copy at all is never empty, so that's a win.
pub proof fn every_target_can_be_matched(secret: Arrangement) {
  spec score = judge(cells_of(secret), secret)
  claim score.missed == 0 and score.spilled == 0
  claim if not secret.is_empty() { score.is_win() and score.percent() == 100 }
}

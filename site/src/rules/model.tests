// A target and a player's plant both come from `cells_of`, so no score would show a slip in it.
// This slow model works out the cells again, and must call none of the game's geometry. It adds up
// angles where the game multiplies frames, and tries every disc of a stalk on an endless grid.
import ./arrangement { Arrangement }
import ./fairness { warnings_for }
import ./grid { Cells, cells_of, cells_under }
import ./growth { Detail, grow }
import ./placement { Placement }
import ./samples { Oddity, scattered }
import ./species { Species }

// Rounding may tip anything that's this close to a tie.
const tie = 1e-7

// A cell may go either way if it's on a tie, or if a stalk only grazes it.
type Verdict = bare | either | covered

// A copy at any depth. Its `flip` is -1 if it's mirrored.
type Pose { x: F64 = 0.0, y: F64 = 0.0, scale: F64 = 1.0, degrees: Int = 0, flip: Int = 1 }

// `outside` is the verdict on all that lies past the board's edges.
type Model {
  copies: List<Placement>,
  girth: F64,
  verdicts: List<Verdict>,
  outside: Verdict = :bare,
}

fn Pose.locate(self, x: F64, y: F64) -> (F64, F64) {
  bearing = F64(@degrees).to_radians() + F64(@flip) * x.atan2(y)
  distance = @scale * x.hypot(y)
  (@x + distance * bearing.sin(), @y + distance * bearing.cos())
}

fn Pose.inner(self, placed: Placement) -> Pose {
  (x, y) = @locate(F64(placed.x), F64(placed.y))
  Pose {
    x,
    y,
    scale: @scale * F64(placed.size) / 100.0,
    degrees: @degrees + @flip * placed.turn,
    flip: if placed.is_mirrored { -@flip } else { @flip },
  }
}

fn Model.new(copies: Arrangement, most_buds: Int) -> Model {
  load = copies.sum(placed => {
    placed.size * F64(placed.x * placed.x + placed.y * placed.y).sqrt().to_int_clamped()
  })

  girth = min(4.0 + F64(load) / 1400.0, 55.0)
  var model = Model { copies, girth, verdicts: List.filled(2500, Verdict.bare) }
  if not copies.is_empty() { model.add_plant(Pose {}, most_buds, true) }
  model
}

// A part that's on a tie with the finest scale may be a bud or a fork, so neither `is_sure`.
fn Model.add_plant(edit self, pose: Pose, buds: Int, is_sure: Bool) {
  spare_buds = buds - @copies.size
  must_bud = spare_buds < 0 or pose.scale < 0.02 - tie
  may_bud = must_bud or pose.scale < 0.02 + tie
  if may_bud { @add_bud(pose, is_sure and must_bud) }
  if must_bud { return }

  area = @copies.sum(placed => placed.size * placed.size)
  for placed in copy @copies {
    @add_stalk(pose, placed, is_sure and not may_bud)
    share = 1 + spare_buds * placed.size * placed.size / area
    @add_plant(pose.inner(placed), share, is_sure and not may_bud)
  }
}

fn Model.add_bud(edit self, pose: Pose, is_sure: Bool) {
  radius = (150.0 + 10.0 * @girth) / (1.0 + 5.0 * pose.scale)
  center = pose.locate(0.0, 0.8 * radius)
  @try_edges(center, radius * pose.scale, is_sure)
  for cell in @touch(center, radius * pose.scale) {
    if is_sure { @verdicts[cell] = :covered }
  }
}

// A stalk is a cubic Bézier curve of 129 discs. It has to cover a cell that it stays on for as long
// as one step of a full-sized stalk.
fn Model.add_stalk(edit self, pose: Pose, placed: Placement, is_sure: Bool) {
  (x, y, turn) = (F64(placed.x), F64(placed.y), F64(placed.turn).to_radians())
  lead = x.hypot(y) / 3.0
  var stays = Map<Int, Int>()
  for step in 0..=128 {
    along = F64(step) / 128.0
    center = pose.locate(
      bezier(0.0, x - lead * turn.sin(), x, along),
      bezier(lead, y - lead * turn.cos(), y, along),
    )

    radius = @girth * pose.scale * mix(1.0, F64(placed.size) / 100.0, along)
    @try_edges(center, radius, is_sure)
    stays = Map.of(@touch(center, radius), cell => (cell, 1 + (stays.get(cell) else 0)))
    for cell, steps in stays {
      if is_sure and F64(steps) * pose.scale >= 1.0 { @verdicts[cell] = :covered }
    }
  }
}

fn bezier(second: F64, third: F64, last: F64, along: F64) -> F64 {
  (early, middle, late) = (second * along, mix(second, third, along), mix(third, last, along))
  mix(mix(early, middle, along), mix(middle, late, along), along)
}

fn mix(from: F64, to: F64, along: F64) -> F64 { from + (to - from) * along }

// The board's middle is at (0, 440), and each edge is 500 from there.
fn Model.try_edges(edit self, center: (F64, F64), radius: F64, is_sure: Bool) {
  overhang = max(center.0.abs(), (center.1 - 440.0).abs()) + radius - 500.0
  if overhang > -tie and @outside == :bare { @outside = :either }
  if overhang > tie and is_sure { @outside = :covered }
}

fn Model.allows_warnings_for(self, copies: Arrangement) -> Bool {
  @outside == if warnings_for(copies).has(:off_board) { :covered } else { :bare }
}

// Notes the cells that a disc may cover, and returns those that it surely does.
fn Model.touch(edit self, center: (F64, F64), radius: F64) -> List<Int> {
  (across, down, reach) = ((center.0 + 500.0) / 20.0, (940.0 - center.1) / 20.0, radius / 20.0)
  var sure = List<Int>()
  for row in floored(down - reach - tie)..=floored(down + reach + tie) {
    for column in floored(across - reach - tie)..=floored(across + reach + tie) {
      (dx, dy) = ((F64(column) + 0.5 - across).abs(), (F64(row) + 0.5 - down).abs())
      margin = max(0.5 - max(dx, dy), reach - dx.hypot(dy))
      cell = row.clamp(0, 49) * 50 + column.clamp(0, 49)
      if margin > -tie and @verdicts[cell] == :bare { @verdicts[cell] = :either }
      if margin > tie { sure.push(cell) }
    }
  }

  sure
}

fn floored(number: F64) -> Int { number.floor().to_int_clamped() }

// The column and the row of each cell that the model says is wrong.
fn Model.disputes(self, cells: Cells) -> List<(Int, Int)> {
  var found = List<(Int, Int)>()
  for cell, verdict in @verdicts {
    if (verdict, cells[cell]) is (:bare, true) | (:covered, false) {
      found.push((cell % 50, cell / 50))
    }
  }

  found
}

// A model that left many of the 2,500 cells open would agree with anything.
fn Model.is_decisive(self) -> Bool { @verdicts.count(verdict => verdict == :either) <= 15 }

test "every species covers the cells that the model says" {
  set_time_limit(120s)
  secret = each(Species.all).secret()
  model = Model(secret, 12_000)
  expect model.disputes(cells_of(secret)) == []
  expect model.outside == :bare and warnings_for(secret) == []
  expect model.is_decisive()
}

test "from one to eight turned and mirrored copies cover the cells that the model says" {
  set_time_limit(120s)
  copies = scattered(each(0..8))
  model = Model(copies, 12_000)
  expect model.disputes(cells_of(copies)) == []
  expect model.allows_warnings_for(copies)
  expect model.is_decisive()
}

test "the oddest arrangements cover the cells that the model says" {
  set_time_limit(120s)
  copies = each(Oddity.all).copies()
  model = Model(copies, 12_000)
  expect model.disputes(cells_of(copies)) == []
  expect model.allows_warnings_for(copies)
}

// Each copy's plant crosses one edge as it's moved, by a bud or by a bend in a stalk.
test "the warning about the board comes at the very unit where the model passes an edge" {
  set_time_limit(120s)
  (start, right, up) = each(
    (Placement { x: 0, y: 440, size: 50 }, 0, 1),
    (Placement { x: 230, y: 100, size: 50 }, 1, 0),
    (Placement { x: -230, y: 100, size: 50 }, -1, 0),
    (Placement { x: 200, y: -15, size: 10, turn: -10 }, 0, -1),
  )

  var seen = Set<Verdict>()
  for step in 0..40 {
    copies: Arrangement = [start.moved(step * right, step * up)]
    model = Model(copies, 12_000)
    expect model.allows_warnings_for(copies)
    seen.add(model.outside)
  }

  expect seen.size == 2
}

type FewBuds = Int where 1 <= it <= 500

test "any arrangement agrees with the model, at a smaller allowance of buds" (
  generated: Arrangement,
  seed: u16,
  most_buds: FewBuds,
) {
  set_time_limit(120s)
  for copies in [generated, scattered(seed)] {
    cells = cells_under(grow(copies, Detail { finest: 0.02, most_buds }))
    expect Model(copies, most_buds).disputes(cells) == []
  }
}

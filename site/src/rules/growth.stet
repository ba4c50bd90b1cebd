// Grows a plant by repeating placements inside themselves. Nothing here knows of a target.
import ./arrangement { Arrangement, in_standard_order, most_copies }
import ./frame { Frame, Point }
import ./placement { Placement }
import ./stalks { Disc, Stalk, stalks_of, trunk_radius }

// A branch ends in a bud once its scale is under `finest`, or its share of the buds has run out.
pub data Detail { finest: F64, most_buds: Allowance }

// A number of buds.
pub type Allowance = Int where 1 <= it <= 1_000_000

// A bud stands for all the growth that's too fine to work out. Its `light` is above 0 on the sunny
// side of its florets, and below 0 in their shade.
pub data Bud { disc: Disc, light: F64 }

// Each fork bears a copy of all the stalks, and each stalk leads to another fork or to a bud.
pub data Plant {
  stalks: List<Stalk> = [],
  forks: List<Frame> = [],
  buds: List<Bud> = [],
  repeats: Int = 0,
}

// Even the largest copy is too small to see after this many repeats.
const most_repeats = 64

type Depth = Int where 0 <= it <= most_repeats

pub const toward_sun = Point { x: -0.5, y: 0.85 }

// With fewer `repeats` the plant is younger. A fraction leaves the last repeat partly unfolded.
pub fn grow(arrangement: Arrangement, detail: Detail, repeats: F64 = F64(most_repeats)) -> Plant {
  claim terminates
  claim never panics except ["deep recursion"]
  claim result.buds.is_empty() == arrangement.is_empty()
  claim if arrangement.is_empty() { result.forks.is_empty() }
  claim result.buds.size <= detail.most_buds

  grow_in_order(in_standard_order(arrangement), detail, repeats)
}

pub proof fn grows_alike_in_any_order(
  first: Arrangement,
  second: Arrangement,
  detail: Detail,
  repeats: F64,
) {
  require is_permutation(first, second)
  claim identical(grow(first, detail, repeats), grow(second, detail, repeats))

  arrangement.order_is_forgotten(first, second)
}

// One copy, at any depth.
type Sprig { frame: Frame = Frame {}, light: F64 = 0.0 }

// A fork's buds are shared out by the `area` of each copy, which is the square of its size.
type Area = Int where 1 <= it <= 10_000
type Shoot { placement: Placement, frame: Frame, area: Area }

// What's the same at every fork. `heart` is the middle of the whole plant's foliage.
type Habit {
  shoots: List<Shoot>,
  area: Int,
  heart: Point,
  plumpness: F64,
  finest: F64,
  repeats: F64,
}
  claim 1 <= @shoots.size <= most_copies and @area == @shoots.sum(shoot => shoot.area)

fn grow_in_order(placements: Arrangement, detail: Detail, repeats: F64) -> Plant {
  var plant = Plant { stalks: stalks_of(placements) }
  if placements.is_empty() { return plant }

  shoots = placements.map(placement => Shoot {
    placement,
    frame: placement.frame(),
    area: placement.size * placement.size,
  })

  // A stout trunk bears curds, and a slender one bears fine leaves.
  plumpness = 150.0 + 10.0 * trunk_radius(placements)
  area = shoots.sum(shoot => shoot.area)
  heart = heart_of(shoots, area)
  habit = Habit { shoots, area, heart, plumpness, finest: detail.finest, repeats }
  plant.sprout(habit, Sprig {}, 0, detail.most_buds)
  plant
}

fn Plant.sprout(edit self, habit: Habit, sprig: Sprig, depth: Depth, buds: Allowance) {
  decreases most_repeats - depth
  claim old @buds.size < @buds.size <= old @buds.size + buds

  opening = min(habit.repeats - F64(depth), 1.0)
  spare_buds = buds - habit.shoots.size
  if depth == most_repeats
      or opening <= 0.0
      or spare_buds < 0
      or sprig.frame.scale() < habit.finest {
    @buds.push(sprig.bud(habit.plumpness))
    @repeats = max(@repeats, depth)
    return
  }

  @forks.push(sprig.frame.shrunk(opening))
  for at, shoot in habit.shoots {
    // Each shoot has grown one bud, and at most its share of the spare ones.
    spec extra_buds = @buds.size - old @buds.size - at

    invariant extra_buds * habit.area <= spare_buds * habit.shoots[..at].sum(done => done.area)

    inner = if opening < 1.0 { shoot.placement.frame(opening) } else { shoot.frame }
    share = 1 + spare_buds * shoot.area / habit.area
    @sprout(habit, sprig.child(inner, habit.heart), depth + 1, share)
  }
}

// A floret is lit as its parent is, and more so if it's on the side that faces the sun.
fn Sprig.child(self, inner: Frame, heart: Point) -> Sprig {
  frame = @frame.nest(inner)
  offset = (frame.place(heart) - @frame.place(heart)) / (300.0 * @frame.scale())
  Sprig { frame, light: @light + offset.x * toward_sun.x + offset.y * toward_sun.y }
}

// A large bud is held back, so that it doesn't swamp its neighbors.
fn Sprig.bud(self, plumpness: F64) -> Bud {
  radius = plumpness / (1.0 + 5.0 * @frame.scale())
  Bud { disc: Disc { center: Point { y: 0.8 * radius }, radius }.within(@frame), light: @light }
}

// The heart of the whole is the average of its copies' hearts, so repeating that closes in on it.
fn heart_of(shoots: [Shoot], area: Int) -> Point {
  var heart = Point {}
  for _ in 0..24 {
    var average = Point {}
    for shoot in shoots {
      average += shoot.frame.place(heart) * (F64(shoot.area) / F64(area))
    }

    heart = average
  }

  heart
}

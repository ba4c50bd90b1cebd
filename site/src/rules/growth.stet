// Grows a plant by repeating placements inside themselves. Nothing here knows of a target.
import ./arrangement { Arrangement, in_standard_order }
import ./frame { Frame, Point }
import ./placement { Placement }
import ./stalks { Disc, Stalk, stalks_of, trunk_radius }

// A branch ends in a bud once its scale is under `finest`, or its share of the buds has run out.
pub data Detail { finest: F64, most_buds: Int }

// A bud stands for all the growth that's too fine to work out. Its `light` is above 0 on the sunny
// side of its florets, and below 0 in their shade.
pub data Bud { disc: Disc, light: F64 }

// Each fork bears a copy of all the stalks, and each stalk leads to another fork or to a bud.
pub data Plant {
  stalks: List<Stalk> = [],
  forks: List<Frame> = [],
  buds: List<Bud> = [],
  repeats: Int = 0,
}

// Even the largest copy is too small to see after this many repeats.
const most_repeats = 64.0

pub const toward_sun = Point { x: -0.5, y: 0.85 }

// With fewer `repeats` the plant is younger. A fraction leaves the last repeat partly unfolded.
pub fn grow(arrangement: Arrangement, detail: Detail, repeats: F64 = most_repeats) -> Plant {
  grow_in_order(in_standard_order(arrangement), detail, repeats)
}

pub proof fn grows_alike_in_any_order(
  first: Arrangement,
  second: Arrangement,
  detail: Detail,
  repeats: F64,
) {
  require is_permutation(first, second)
  claim identical(grow(first, detail, repeats), grow(second, detail, repeats))

  arrangement.order_is_forgotten(first, second)
}

// One copy, at any depth.
type Sprig { frame: Frame = Frame {}, light: F64 = 0.0 }

// `share` is the part of a fork's buds that go to this copy.
type Shoot { placement: Placement, frame: Frame, share: F64 }

// What's the same at every fork. `heart` is the middle of the whole plant's foliage.
type Habit { shoots: List<Shoot>, heart: Point, plumpness: F64, finest: F64, repeats: F64 }

fn grow_in_order(placements: [Placement], detail: Detail, repeats: F64) -> Plant {
  var plant = Plant { stalks: stalks_of(placements) }
  if placements.is_empty() { return plant }

  area = F64(placements.sum(placement => placement.size * placement.size))
  shoots = placements.map(placement => Shoot {
    placement,
    frame: placement.frame(),
    share: F64(placement.size * placement.size) / area,
  })

  // A stout trunk bears curds, and a slender one bears fine leaves.
  plumpness = 150.0 + 10.0 * trunk_radius(placements)
  habit = Habit { shoots, heart: heart_of(shoots), plumpness, finest: detail.finest, repeats }
  plant.sprout(habit, Sprig {}, 0, detail.most_buds)
  plant
}

fn Plant.sprout(edit self, habit: Habit, sprig: Sprig, depth: Int, buds: Int) {
  opening = min(habit.repeats - F64(depth), 1.0)
  spare_buds = buds - habit.shoots.size
  if opening <= 0.0 or spare_buds < 0 or sprig.frame.scale() < habit.finest {
    @buds.push(sprig.bud(habit.plumpness))
    @repeats = max(@repeats, depth)
    return
  }

  @forks.push(sprig.frame.shrunk(opening))
  for shoot in habit.shoots {
    inner = if opening < 1.0 { shoot.placement.frame(opening) } else { shoot.frame }
    share = 1 + (F64(spare_buds) * shoot.share).floor().to_int_clamped()
    @sprout(habit, sprig.child(inner, habit.heart), depth + 1, share)
  }
}

// A floret is lit as its parent is, and more so if it's on the side that faces the sun.
fn Sprig.child(self, inner: Frame, heart: Point) -> Sprig {
  frame = @frame.nest(inner)
  offset = (frame.place(heart) - @frame.place(heart)) / (300.0 * @frame.scale())
  Sprig { frame, light: @light + offset.x * toward_sun.x + offset.y * toward_sun.y }
}

// A large bud is held back, so that it doesn't swamp its neighbors.
fn Sprig.bud(self, plumpness: F64) -> Bud {
  radius = plumpness / (1.0 + 5.0 * @frame.scale())
  Bud { disc: Disc { center: Point { y: 0.8 * radius }, radius }.within(@frame), light: @light }
}

// The heart of the whole is the average of its copies' hearts, so repeating that closes in on it.
fn heart_of(shoots: [Shoot]) -> Point {
  var heart = Point {}
  for _ in 0..24 {
    var average = Point {}
    for shoot in shoots { average += shoot.frame.place(heart) * shoot.share }
    heart = average
  }

  heart
}

// A stalk runs from the root to the foot of each copy, which makes any arrangement one plant.
import ./frame { Frame, Point }
import ./placement { Placement }

// The discs of even the longest stalk are then less than a cell of the scoring grid apart.
pub const stalk_steps = 128

pub data Disc { center: Point, radius: F64 }

pub fn Disc.within(self, frame: Frame) -> Disc {
  Disc { center: frame.place(@center), radius: @radius * frame.scale() }
}

// A row of discs from the root to a foot.
pub data Stalk { discs: List<Disc> }

pub fn stalks_of(placements: [Placement]) -> List<Stalk> {
  girth = trunk_radius(placements)
  placements.map(placement => stalk_to(placement, girth))
}

// A trunk is thicker the more it carries and the further it carries it. The load is added up in
// whole numbers, so that the order of the copies can't change how it rounds.
pub fn trunk_radius(placements: [Placement]) -> F64 {
  load = placements.sum(placement => placement.size * distance_to(placement))
  min(4.0 + F64(load) / 1400.0, 55.0)
}

fn distance_to(placement: Placement) -> Int {
  claim 0 <= result <= 1100

  placement.foot().length().to_int_clamped()
}

// The stalk leaves the root straight up, and arrives with the direction and the thickness of the
// copy's own trunk, so that the joint doesn't show.
fn stalk_to(placement: Placement, girth: F64) -> Stalk {
  foot = placement.foot()
  lead = foot.length() / 3.0
  leaving = Point { y: lead }
  arriving = foot - placement.frame().up * (lead / placement.scale())
  discs = List.filled_by(stalk_steps + 1, step => {
    along = F64(step) / F64(stalk_steps)
    rest = 1.0 - along
    center = (leaving * rest + arriving * along) * (3.0 * rest * along) + foot * along.powi(3)
    Disc { center, radius: girth * (rest + along * placement.scale()) }
  })

  Stalk { discs }
}

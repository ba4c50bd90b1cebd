// The shape of a whole plant, as something that can be measured and pointed at.
import ./arrangement { Arrangement }
import ./frame { Frame, Point }
import ./grid { scored_plant }
import ./growth { Plant }
import ./stalks { Disc, stalk_steps }

pub type Silhouette { discs: List<Disc> }

pub fn Silhouette.new(placements: Arrangement) -> Silhouette {
  Silhouette.of_plant(scored_plant(placements))
}

pub fn Silhouette.of_plant(plant: Plant) -> Silhouette {
  var discs = plant.buds.map(bud => bud.disc)
  for fork in plant.forks {
    stride = (6.0 / fork.scale()).to_int_clamped(1, stalk_steps)
    for stalk in plant.stalks {
      for i in 0..stalk.discs.size by stride { discs.push(stalk.discs[i].within(fork)) }
    }
  }

  Silhouette { discs }
}

// How far a point is from the copy that has this frame. It's 0 for a point on the copy.
pub fn Silhouette.distance(self, frame: Frame, point: Point) -> F64 {
  source = frame.source_of(point)
  var nearest = source.length()
  for disc in @discs {
    nearest = min(nearest, (source - disc.center).length() - disc.radius)
  }

  max(nearest, 0.0) * frame.scale()
}

// The bottom left and top right corners of a box that holds it all.
pub fn Silhouette.bounds(self) -> (Point, Point) {
  var low = Point {}, high = Point {}
  for disc in @discs {
    (x, y, radius) = (disc.center.x, disc.center.y, disc.radius)
    low = Point { x: min(low.x, x - radius), y: min(low.y, y - radius) }
    high = Point { x: max(high.x, x + radius), y: max(high.y, y + radius) }
  }

  (low, high)
}

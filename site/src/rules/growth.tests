const rough = Detail { finest: 0.05, most_buds: 300 }

const fork: Arrangement = [
  Placement { x: -100, y: 400, size: 50, turn: -90 },
  Placement { x: 100, y: 400, size: 50, is_mirrored: true },
]

fn fork_feet(repeats: F64) -> List<(Int, Int)> {
  feet = grow(fork, rough, repeats).forks.map(frame => frame.foot)
  feet.map(foot => (foot.x.round().to_int_clamped(), foot.y.round().to_int_clamped())).sorted()
}

expect grow([], rough) == Plant {}
expect fork_feet(0.0) == []
expect fork_feet(1.0) == [(0, 0)]
expect fork_feet(2.0) == [(-100, 400), (0, 0), (100, 400)]

expect fork_feet(3.0)
  == [(-300, 350), (-300, 450), (-100, 400), (0, 0), (50, 600), (100, 400), (150, 600)]

expect grow(fork, rough, repeats: 0.5).forks.map(frame => frame.scale()) == [0.5]

test "growth stops at the finest scale" {
  // Five halvings are the fewest that come to less than 0.05.
  plant = grow(fork, rough)
  expect (plant.repeats, plant.buds.size, plant.forks.size) == (5, 32, 31)
}

test "no arrangement grows more buds than it's allowed" (placements: Arrangement) {
  expect grow(placements, rough).buds.size <= rough.most_buds
}

test "eight of the largest copies stay within the allowance" {
  crowd = List.filled_by(8, i => Placement { x: 10 * i, y: 50, size: 90 })
  expect grow(crowd, Detail { finest: 0.001, most_buds: 5000 }).buds.size == 4096
}

test "each stalk joins the root to its copy's own trunk" (placements: Arrangement) {
  for i, stalk in stalks_of(placements) {
    (base, end) = (stalk.discs[0], stalk.discs[stalks.stalk_steps])
    expect base.center.length() == 0.0 and end.center == placements[i].foot()
    expect end.radius.is_near(base.radius * placements[i].scale(), 1e-9)
  }
}

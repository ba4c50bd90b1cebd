// Arrangements, and challenges' codes, that tests share.
import random
import ./arrangement { Arrangement }
import ./placement { Placement }
import ./species { Species }

pub const fern_copies = Species.fern.secret()

// Links that have been sent have to go on working, so these codes are spelled out.
pub const fern_code = "864d15d2e-8244ae994-8a4fee9f6-green"
pub const reversed_fern_code = "8a4fee9f6-8244ae994-864d15d2e-green"

// It has one large copy and two identical ones. Leaving out one of those still matches by 97%.
pub const twins_code = "865341be8-6b73bc9fc-6b73bc9fc-teal"

// Generated placements lean toward the ends of their ranges, and these are spread evenly.
pub fn scattered(seed: Int) -> Arrangement {
  var rng = random.new(seed)
  List.filled_by(1 + seed % 8, _ => Placement {
    x: rng.between(-250, 250),
    y: rng.between(-60, 500),
    size: rng.between(10, 90),
    turn: rng.between(-180, 179),
    is_mirrored: rng.chance(0.5),
  })
}

// Arrangements that a link can bring, and that are nothing like the twelve species.
pub type Oddity =
  | two_giants
  | five_giants
  | eight_giants
  | runaway
  | slow_spiral
  | hairpins
  | creeper
  | specks
  | rooted

pub fn Oddity.copies(self) -> Arrangement {
  match self {
    // These run out of buds while they're still large, so each allowance gives another size.
    :two_giants => giants(2)
    :five_giants => giants(5)
    :eight_giants => giants(8)

    // This is many boards high, and what's on the board is fine twigs.
    :runaway => [
      Placement { x: 0, y: 940, size: 90 },
      Placement { x: -300, y: 200, size: 10, turn: 70 },
    ]

    // The large copy gets nearly all the buds, and is still far from its end at the finest scale.
    :slow_spiral => [
      Placement { x: -300, y: 300, size: 90, turn: 50 },
      Placement { x: 200, y: 100, size: 12, turn: -60, is_mirrored: true },
    ]

    // Each stalk has to turn right round to meet its copy.
    :hairpins => [
      Placement { x: 0, y: 800, size: 70, turn: -180 },
      Placement { x: 350, y: 300, size: 40, turn: -130 },
    ]

    // One of its twigs dips into a cell by less than a pixel.
    :creeper => [
      Placement { x: 0, y: 0, size: 43, turn: 5, is_mirrored: true },
      Placement { x: -489, y: 0, size: 47, turn: 4 },
    ]
    :specks =>
      List.filled_by(8, i => Placement { x: 140 * i - 490, y: 120 * i, size: 10, turn: 20 * i })
    :rooted => [Placement { x: 0, y: 0, size: 10 }]
  }
}

fn giants(count: Int) -> Arrangement {
  List.filled_by(count, i => Placement { x: 30 * i - 40, y: 80, size: 90, turn: 9 * i - 12 })
}

// A near miss: each copy is 8 units right, 6 down, 2 smaller and 3 degrees on.
pub fn slipped(copies: Arrangement) -> Arrangement {
  copies.map(it => it.moved(8, -6).with_size(it.size - 2).with_turn(it.turn + 3))
}

// This matches the fern by 55%.
pub const slipped_fern: Arrangement = [
  Placement { x: 8, y: 144, size: 82, turn: 6 },
  Placement { x: -7, y: 124, size: 36, turn: -55 },
  Placement { x: 23, y: 84, size: 36, turn: 58 },
]

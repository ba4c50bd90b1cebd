// The plants to match, from the easiest to the hardest.
import ./arrangement { Arrangement, seedling }
import ./coloring { Coloring }
import ./placement { Across, CopySize, Height, Placement, Turn }

pub table Species | title: Str        | coloring: Coloring {
  cauliflower     | "Cauliflower"     | :cream
  broccoli        | "Broccoli"        | :green
  romanesco       | "Romanesco"       | :lime
  fern            | "Fern"            | :green
  yarrow          | "Yarrow"          | :gold
  staghorn        | "Staghorn coral"  | :coral
  kelp            | "Zigzag kelp"     | :teal
  sea_fan         | "Sea fan"         | :violet
  radish          | "Starfish radish" | :coral
  anise           | "Frost anise"     | :teal
  fiddlehead      | "Fiddlehead"      | :lime
  kale            | "Dragon kale"     | :violet
}

// The arrangement that the species' silhouette is grown from.
pub fn Species.secret(self) -> Arrangement {
  match self {
    :cauliflower => [
      at(0, 420, 48, 0), at(-130, 370, 47, -35), at(130, 370, 47, 35), at(-150, 260, 37, -75),
      at(150, 260, 37, 75),
    ]
    :broccoli => [at(-110, 290, 52, -34), at(0, 430, 50, 0), at(115, 260, 52, 36)]
    :romanesco => [at(0, 240, 72, 0), at(-100, 150, 45, -62), at(100, 150, 45, 62)]
    :fern => [at(0, 150, 84, 3), at(-15, 130, 38, -58), at(15, 90, 38, 55)]
    :yarrow => [
      at(-185, 340, 40, -36), at(-90, 520, 40, -10), at(100, 520, 40, 12), at(180, 310, 40, 38),
    ]
    :staghorn => [flipped(-70, 280, 68, -20), at(120, 230, 50, 38), at(70, 520, 30, 20)]
    :kelp => [flipped(20, 160, 82, 8), at(-30, 100, 50, -46)]
    :sea_fan => [
      flipped(-110, 160, 50, -50), at(140, 180, 42, 56), at(-50, 400, 54, -12),
      flipped(150, 420, 38, 26),
    ]
    :radish => [at(-35, 255, 58, -68), at(35, 255, 58, 68), at(0, 480, 38, 0)]
    :anise => [
      at(0, 560, 36, 0), at(-140, 470, 36, -70), at(140, 470, 36, 70), at(-110, 300, 32, -135),
      at(110, 300, 32, 135),
    ]
    :fiddlehead => [at(-130, 270, 79, 27), at(-100, 140, 38, -65), at(0, 120, 34, 40)]
    :kale => [at(-55, 280, 74, 38), flipped(-70, 230, 52, -60), flipped(60, 110, 34, 80)]
  }
}

// The copies that are on the board at first. The first two plants are lessons: one needs only
// dragging, and the other only the handles.
pub fn Species.opening(self) -> Arrangement {
  secret = @secret()
  match self {
    :cauliflower => [
      secret[3],
      secret[1],
      secret[0],
      secret[4].moved(-30, -170),
      secret[2].moved(40, -140),
    ]
    :broccoli => [
      secret[1],
      secret[2].with_size(30).with_turn(75),
      secret[0].with_size(30).with_turn(-75),
    ]
    else => seedling
  }
}

fn at(x: Across, y: Height, size: CopySize, turn: Turn) -> Placement {
  Placement { x, y, size, turn }
}

fn flipped(x: Across, y: Height, size: CopySize, turn: Turn) -> Placement {
  at(x, y, size, turn).mirrored()
}

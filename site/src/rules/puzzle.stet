// Whatever is on the board to be played.
import ./arrangement { Arrangement, seedling }
import ./challenge { Challenge }
import ./coloring { Coloring }
import ./grid { cells_of }
import ./head_start { are_largest_of, can_give, head_start }
import ./placement { Placement }
import ./score { judge }
import ./species { Species }

pub const unnamed = "Mystery vegetable"
const most_name_bytes = 120

// `given` is the number of copies in a challenge's head start, which is 0 for the plain link.
pub type Origin = species(Species) | challenge(Challenge, given: Int) | greenhouse

// What stands for a puzzle in all that's saved.
pub fn Origin.key(self) -> Text {
  // A plain link's progress is where it was before there were head starts.
  claim if self is :challenge(received, 0) { result == received.code() }

  match self {
    :species(kind) => kind.name
    :challenge(received, 0) => received.code()
    :challenge(received, given) => "{received.code()}/{given}"
    :greenhouse => "greenhouse"
  }
}

// Playing with one head start never saves over the plain link's progress, or another head start's.
pub proof fn head_starts_are_kept_apart(received: Challenge, first: Int, second: Int) {
  require 0 <= first < second <= 7
  claim Origin.challenge(received, first).key() != Origin.challenge(received, second).key()
}

pub fn Origin.next_species(self) -> Species? {
  :species(kind) = self else return none
  Species.all.get(Int(kind) + 1)
}

// The target is grown from `secret`, and `opening` is on the board at first.
pub data Puzzle {
  origin: Origin,
  title: Text,
  tip: Text,
  coloring: Coloring,
  secret: Arrangement,
  opening: Arrangement,
}

pub fn Puzzle.of_species(kind: Species) -> Puzzle {
  Puzzle {
    origin: :species(kind),
    title: kind.title,
    tip: tip_for(kind),
    coloring: kind.coloring,
    secret: kind.secret(),
    opening: kind.opening(),
  }
}

// If the `given` number of copies can't be given, it's the plain link's puzzle.
pub fn Puzzle.of_challenge(received: Challenge, name: Str, given: Int) -> Puzzle {
  // A friend always has something left to do.
  claim if judge(cells_of(result.secret), result.opening) returns start { not start.is_win() }

  // No head start changes the plant that's to be matched.
  claim result.secret == received.secret and result.coloring == received.coloring
  claim if can_give(received.secret, cells_of(received.secret), given) {
    result.origin == :challenge(received, given)
      and result.opening.size == given
      and are_largest_of(result.opening, received.secret)
  } else {
    result.origin == :challenge(received, 0)
      and result.opening
        == (if judge(cells_of(received.secret), seedling).is_win() { [] } else { seedling })
  }

  target = cells_of(received.secret)
  gift = head_start(received.secret, target, given)
  Puzzle {
    origin: :challenge(received, gift?.size else 0),
    title: if name.is_blank() { unnamed } else { name.first_bytes(most_name_bytes) },
    tip: "A friend grew this. Drag copies over it, and pull their handles until they cover it.",
    coloring: received.coloring,
    secret: received.secret,
    opening: gift else (if judge(target, seedling).is_win() { [] } else { seedling }),
  }
}

pub const greenhouse = Puzzle {
  origin: :greenhouse,
  title: "Greenhouse",
  tip: "There's nothing to match here. Invent a vegetable, and then challenge a friend.",
  coloring: :coral,
  secret: [],
  opening: [
    Placement { x: 30, y: 250, size: 72, turn: 14, is_mirrored: true },
    Placement { x: -90, y: 190, size: 46, turn: -52 },
    Placement { x: 110, y: 130, size: 34, turn: 70 },
  ],
}

pub fn Puzzle.has_target(self) -> Bool { not @secret.is_empty() }

// Whatever link a puzzle came from, the sender's copies win it in any order.
pub proof fn every_challenge_can_be_won(
  code: Str,
  received: Challenge,
  name: Str,
  given: Int,
  copies: Arrangement,
) {
  require Challenge.from_code(code) == some(received)
  require is_permutation(copies, received.secret)

  spec puzzle = Puzzle.of_challenge(received, name, given)
  spec earned = judge(cells_of(puzzle.secret), copies)
  claim puzzle.has_target() and earned.is_win() and earned.percent() == 100

  score.every_target_can_be_matched(received.secret)
  score.scores_alike_in_any_order(cells_of(received.secret), copies, received.secret)
}

table tip_for(kind: Species) -> Str {
  :cauliflower => "Each floret is a small cauliflower. Drag copies 4 and 5 up to cover the dark."
  :broccoli    => "Select a copy, and pull its white handle to turn and resize it."
  :romanesco   => "Cover the two lowest branches, and then add one large copy for all the rest."
  :fern        => "Pluck a fern's two lowest fronds, and what's left is a slightly smaller fern."
  :yarrow      => "Put each copy's numbered foot on a stalk first, and then aim its handle."
  :staghorn    => "One of these branches is a mirror image of the whole."
  :kelp        => "It leans left, then right, then left. What does a mirror do to a mirror image?"
  :sea_fan     => "Look for the lopsided crown in each branch, and see which way it faces."
  :radish      => "Its two arms grow from almost the same spot."
  :anise       => "Nothing says that a copy has to point up."
  :fiddlehead  => "One large copy, turned a little, winds itself into a spiral."
  :kale        => "A spiral, two mirrors and a good deal of overlap. Good luck."
}

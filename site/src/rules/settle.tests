import random
import ./challenge { Challenge }
import ./grid { cells_of }
import ./samples { fern_copies, slipped, slipped_fern }
import ./species { Species }

fn percent_of(secret: Arrangement, copies: Arrangement) -> Int {
  judge(cells_of(secret), copies).percent()
}

fn shifted(placed: Placement, right: Int, up: Int, size: Int, turn: Int) -> Placement {
  placed.moved(right, up).with_size(placed.size + size).with_turn(placed.turn + turn)
}

// Settles the copies on the secret's silhouette, and expects each to stay within its reach.
fn settled(secret: Arrangement, copies: Arrangement) -> Arrangement {
  ends = settle(cells_of(secret), copies)
  expect ends.size == copies.size
  for i, end in ends {
    start = copies[i]
    expect (end.x - start.x).abs() <= 20 and (end.y - start.y).abs() <= 20
    expect (end.size - start.size).abs() <= 4 and end.is_mirrored == start.is_mirrored
    expect not (6 < (end.turn - start.turn).abs() < 354)
  }

  ends
}

test "the slipped fern is won, and ends alike in any order" {
  ends = settled(fern_copies, slipped_fern)
  expect percent_of(fern_copies, slipped_fern) == 55 and percent_of(fern_copies, ends) >= 80
  order = each([2, 1, 0], [1, 2, 0])
  expect settled(fern_copies, order.map(i => slipped_fern[i])) == order.map(i => ends[i])
}

test "one press wins each plant with every copy 8 right, 6 down, 2 smaller and 3 degrees on" {
  secret = each(Species.all).secret()
  copies = slipped(secret)
  expect 46 <= percent_of(secret, copies) <= 76
  expect percent_of(secret, settled(secret, copies)) >= 80
}

test "from an unsteady hand, one press wins each plant at least 19 times in 20" {
  set_time_limit(240s)
  kind = each(Species.all)
  secret = kind.secret()
  var rng = random.new(Int(kind)), wins = 0
  for _ in 0..20 {
    var copies: Arrangement = copy secret
    for i in 0..copies.size {
      (right, up) = (rng.between(-10, 10), rng.between(-10, 10))
      copies[i] = shifted(copies[i], right, up, rng.between(-2, 2), rng.between(-3, 3))
    }

    if percent_of(secret, settled(secret, copies)) >= 80 { wins += 1 }
  }

  expect wins >= 19
}

test "no plant is won by one press on its opening" {
  kind = each(Species.all)
  expect percent_of(kind.secret(), settled(kind.secret(), kind.opening())) < 80
}

test "the copies stay as they are if the match that's shown can't rise" {
  secret = Species.cauliflower.secret()
  copies: Arrangement = each(secret, [], [Placement { x: 0, y: 0, size: 10 }])
  expect settled(secret, copies) == copies
}

test "a copy that should be mirrored isn't" {
  kelp = Species.kelp.secret()
  copies: Arrangement = [kelp[0].mirrored(), kelp[1]]
  ends = settled(kelp, copies)
  expect percent_of(kelp, copies) == 41 and percent_of(kelp, ends) > 41
  expect ends.map(end => end.is_mirrored) == [false, false]
}

test "a copy of the largest size gets no larger" {
  sent = Challenge.from_code("864848690-80e834350-8ba428d40-teal") else panic("it's a whole code")
  copies: Arrangement = [
    Placement { x: 0, y: 66, size: 90, turn: 4 },
    Placement { x: -20, y: 60, size: 30, turn: -60 },
    Placement { x: 20, y: 40, size: 30, turn: 60 },
  ]

  ends = settled(sent.secret, copies)
  expect percent_of(sent.secret, copies) == 67 and percent_of(sent.secret, ends) > 67
  expect 86 <= ends[0].size <= 90
}

test "a copy turns round the back of the dial" {
  secret: Arrangement = [
    Placement { x: 0, y: 800, size: 60, turn: -178 },
    Placement { x: 200, y: 300, size: 50, turn: 40 },
  ]

  expect settled(secret, [secret[0].with_turn(178), secret[1]])[0].turn < -170
}

test "identical copies part, and end at the same placements in any order" {
  secret = Species.broccoli.secret()
  twin = secret[1].moved(15, 0)
  ends = settled(secret, [twin, secret[0], twin])
  expect ends[0] != ends[2]
  expect settled(secret, [secret[0], twin, twin]) == [ends[1], ends[0], ends[2]]
}

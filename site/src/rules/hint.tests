import ./samples { scattered }

const large = Placement { x: 0, y: 200, size: 80 }
const small = Placement { x: 100, y: 100, size: 30, turn: 60, is_mirrored: true }
const stray = Placement { x: -400, y: 800, size: 45 }

fn hint_for(secret: Arrangement, copies: Arrangement) -> Hint { next_hint(secret, copies, 50) }

test hint_for {
  [small, large], []                                => :add(large)
  [small, large], [large.moved(20, 0)]              => :add(small)
  [small, small, large], [large, small]             => :add(small)
  [small, large], [large, small.mirrored()]         => :move(1, small)
  [small, large], [large, large]                    => :move(1, small)
  [small, large], [stray, large.moved(9, 0)]        => :move(0, small)
  [small, large], [stray, large.moved(9, 0), small] => :remove(0)
  [small, large], [small, small, large, small]      => :remove(3)
  [small, large], [stray, large, stray]             => :remove(2)
  [small, large], [large, small]                    => :perfect
}

// A board can score 100% without being the answer.
expect next_hint([small, large], [small.moved(1, 0), large, small], 100) == :perfect

test "a copy that's nearly in a place is sent there, and a stray is the one that goes" (seed: u16) {
  secret = scattered(8 * Int(seed) + 3)
  near = secret.map(placed => placed.moved(3, 0).with_turn(placed.turn + 1)).reversed()
  expect hint_for(secret, [stray] + near) == :remove(0)
  expect hint_for(secret, near) is :move(index, wanted) and wanted == secret[3 - index]
  expect hint_for(secret, near[1..]) == :add(secret[3])
}

fn carried(hint: Hint, before: Arrangement, after: Arrangement) -> Hint? {
  hint.carried_over([small, large], before, after, 50)
}

// The player is doing as the hint says, or doing something that leaves it true.
test carried {
  :move(1, small), [large, stray], [large, small.moved(1, 0)]          => :move(1, small)
  :move(1, small), [large, stray], [large.moved(1, 0), stray]          => :move(1, small)
  :add(small), [large], [large, stray]                                 => :move(1, small)
  :remove(1), [large, stray, small], [large, stray.moved(1, 0), small] => :remove(1)
}

// It has been done, or the copy that it names is no longer the one.
test carried {
  :move(1, small), [large.mirrored(), stray], [large.mirrored(), small]  => none
  :move(1, small), [large.mirrored(), stray], [large.mirrored(), large]  => none
  :move(1, small), [large.mirrored(), stray], [small.moved(1, 0), stray] => none
  :move(1, small), [large, stray], [stray, large]                        => none
  :move(1, small), [large, stray], [stray]                               => none
  :remove(1), [large, stray, small], [large, stray, small, stray]        => none
  :remove(2), [large, small, small], [large, stray, small]               => none
  :perfect, [large, small], [large, stray]                               => none
}

test "a hint to add a copy names it once it's added, even if more are missing" (seed: u16) {
  secret = scattered(8 * Int(seed) + 4)
  :add(wanted) = hint_for(secret, []) else panic("a bare board needs a copy")
  expect Hint.add(wanted).carried_over(secret, [], [stray], 50) == :move(0, wanted)
}

const rings = "Foot in the solid ring, handle in the dashed ring."

expect Hint.add(small).describe([]) == "Add a copy: size 30%, turn 60°, mirrored. {rings}"
expect Hint.move(0, large).describe([stray]) == "Move copy 1: size 80%, turn 0°. {rings}"

expect Hint.move(0, large).describe([small])
  == "Move copy 1: size 80%, turn 0°, Mirror off. {rings}"

// The proof takes it for granted that choosing a hint doesn't panic.
test "from any board, eight hints reach the answer" (answer: Arrangement, start: Arrangement) {
  set_time_limit(120s)
  (secret, board) = each((answer, start), (scattered(7), start), (answer, scattered(15)))
  var copies: Arrangement = board
  for _ in 0..8 { copies = obeyed(hint_for(secret, copies), copies) }
  expect copies.sorted_by(it => it.code()) == secret.sorted_by(it => it.code())
}

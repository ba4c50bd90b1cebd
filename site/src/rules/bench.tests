const left = Placement { x: -100, y: 300, size: 50 }
const right = Placement { x: 100, y: 300, size: 40 }

test "a run of like tweaks is one step, and a different tweak starts another" {
  var bench = Bench([left])
  for size in 51..=60 { bench.tweak(:resize(size)) }
  bench.tweak(:turn(15))
  bench.undo()
  expect bench.copies == [left.with_size(60)]
  bench.undo()
  expect bench.copies == [left] and not bench.can_undo()
}

test "a canceled drag leaves no trace, and the next tweak can be undone" {
  var bench = Bench([left])
  bench.begin_drag()
  bench.tweak(:move(30, 30))
  bench.cancel_drag()
  expect bench.copies == [left] and not bench.can_undo()
  bench.tweak(:move(1, 0))
  expect bench.can_undo()
}

test "added copies stand apart, and a ninth is refused" {
  var bench = Bench([])
  for _ in 0..9 { bench.add(right) }
  expect bench.copies.map(placed => placed.x) == [100, 40, -20, -80, -140, -200, -260, -320]
  expect bench.selected == 7
}

test "removing takes away the selected copy" {
  var bench = Bench([left, right])
  bench.select(0)
  bench.remove()
  expect bench.copies == [right] and bench.selection() == right
}

type Step =
  | add(Placement)
  | remove
  | select(u8)
  | move(i8)
  | resize(u8)
  | mirror
  | begin_drag
  | cancel_drag
  | undo
  | redo

test "whatever is done, Undo leads back to the start and Redo to the end" (steps: List<Step>) {
  var bench = Bench([left, right])
  for step in steps {
    match step {
      :add(placement) => bench.add(placement)
      :remove => bench.remove()
      :select(index) => bench.select(index)
      :move(across) => bench.tweak(:move(across, 0))
      :resize(size) => bench.tweak(:resize(size))
      :mirror => bench.tweak(:mirror)
      :begin_drag => bench.begin_drag()
      :cancel_drag => bench.cancel_drag()
      :undo => bench.undo()
      :redo => bench.redo()
    }
  }

  bench.let_go()
  end = bench.copies
  var undone = 0
  while bench.can_undo() {
    bench.undo()
    undone += 1
  }

  expect bench.copies == [left, right]
  for _ in 0..undone { bench.redo() }
  expect bench.copies == end
}

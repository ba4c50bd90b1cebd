const left = Placement { x: -100, y: 300, size: 50 }
const right = Placement { x: 100, y: 300, size: 40 }

test "a run of like tweaks is one step, and a different tweak starts another" {
  var bench = Bench([left])
  for size in 51..=60 { bench.tweak(:resize(size)) }
  bench.tweak(:turn(15))
  bench.undo()
  expect bench.copies == [left.with_size(60)]
  bench.undo()
  expect bench.copies == [left] and not bench.can_undo()
}

test "a canceled drag leaves no trace, and the next tweak can be undone" {
  var bench = Bench([left])
  bench.begin_drag()
  bench.tweak(:move(30, 30))
  bench.cancel_drag()
  expect bench.copies == [left] and not bench.can_undo()
  bench.tweak(:move(1, 0))
  expect bench.can_undo()
}

test "added copies stand apart, and a ninth is refused" {
  var bench = Bench([])
  for _ in 0..9 { bench.add(right) }
  expect bench.copies.map(placed => placed.x) == [100, 40, -20, -80, -140, -200, -260, -320]
  expect bench.selected == 7
}

test "removing takes away the selected copy" {
  var bench = Bench([left, right])
  bench.select(0)
  bench.remove()
  expect bench.copies == [right] and bench.selection() == right
}

const start: Arrangement = [left, right]
const ends: Arrangement = [left.moved(5, 0), right.moved(0, 5)]

test "Settle is one step between two runs of tweaks, and the selection stays" {
  var bench = Bench([left.moved(1, 0), right])
  bench.select(0)
  bench.tweak(:move(-1, 0))
  bench.begin_settling()
  bench.finish_settling(start, 55, ends)
  expect bench.copies == ends and bench.selected == 0 and bench.settling() == :raised(55)
  bench.tweak(:move(1, 0))
  expect bench.settling() is none
  bench.undo()
  expect bench.copies == ends and bench.settling() is none
  bench.undo()
  expect bench.copies == start
}

test "Settle selects nothing if nothing was selected" {
  var bench = Bench(start)
  bench.begin_settling()
  bench.deselect()
  bench.finish_settling(start, 55, ends)
  expect bench.copies == ends and bench.selected is none
}

test "a Settle that finds nothing, or can't be run, leaves Undo and Redo alone" {
  (found, stage) = each<(Arrangement?, Settling)>((start, :no_better), (none, :unavailable))
  var bench = Bench(start)
  bench.remove()
  bench.undo()
  bench.begin_settling()
  bench.finish_settling(start, 0, found)
  expect bench.copies == start and bench.settling() == stage
  expect bench.can_redo() and not bench.can_undo()
}

type Step =
  | add(Placement)
  | remove
  | select(u8)
  | move(i8)
  | resize(u8)
  | mirror
  | begin_drag
  | cancel_drag
  | undo
  | redo
  | begin_settling
  | stop_settling
  | finish_settling

fn take_step(edit bench: Bench, step: Step) {
  match step {
    :add(placement) => bench.add(placement)
    :remove => bench.remove()
    :select(index) => bench.select(index)
    :move(across) => bench.tweak(:move(across, 0))
    :resize(size) => bench.tweak(:resize(size))
    :mirror => bench.tweak(:mirror)
    :begin_drag => bench.begin_drag()
    :cancel_drag => bench.cancel_drag()
    :undo => bench.undo()
    :redo => bench.redo()
    :begin_settling => bench.begin_settling()
    :stop_settling => bench.stop_settling()
    :finish_settling => {
      asked = bench.copies
      bench.finish_settling(asked, 50, some(asked.map(placed => placed.moved(0, 1))))
    }
  }
}

test "Settle lands just if nothing has stopped it, even a change that's undone" (
  steps: List<Step>,
) {
  var bench = Bench(start, [[left]]), is_wanted = true
  bench.begin_settling()
  for step in steps.filter(step => step is not :begin_settling | :finish_settling) {
    take_step(edit bench, step)
    if bench.copies != start or step is :begin_drag | :stop_settling { is_wanted = false }
  }

  before = bench.copies
  bench.finish_settling(start, 55, ends)
  expect bench.copies == if is_wanted { ends } else { before }
  expect (bench.settling() is not none) == is_wanted
}

test "whatever is done, Undo leads back to the start and Redo to the end" (steps: List<Step>) {
  var bench = Bench([left, right])
  for step in steps { take_step(edit bench, step) }
  bench.let_go()
  end = bench.copies
  var undone = 0
  while bench.can_undo() {
    bench.undo()
    undone += 1
  }

  expect bench.copies == [left, right]
  for _ in 0..undone { bench.redo() }
  expect bench.copies == end
}

// Taking a snapshot of a run's history, and starting other runs from it.

import anderson { Block, Misuse, Options, Round, Snapshot, Solver, Unsettled, solve }
import ./support/samples { empty_loop, snapshot_of_loop, tank_loop }

fn line(slope: F64, offset: F64, x: [F64]) -> List<F64> { [slope * x[0] + offset] }

// It holds one change, which is all that it takes to solve any line of the same slope.
fn snapshot_of_line() -> Snapshot {
  var solver = Solver.new([0.0])
  solution = solver.run(x => line(0.5, 1.0, x))
  expect solution.point == [2.0] and solution.record.rounds.size == 3
  solver.snapshot()
}

test "a snapshot says how many changes it holds" {
  expect snapshot_of_line().size() == 1
  expect Snapshot.empty().size() == 0
}

test "a snapshot can be taken between any two rounds, and the one that settles stores no change" {
  var solver = Solver.new(empty_loop, Options { depth: each(10, 1000) })
  var snapshots: List<Snapshot> = [solver.snapshot()]
  while solver.proposal() is some(point) {
    solver.submit(tank_loop(point))
    snapshots.push(solver.snapshot())
  }

  expect snapshots.map(snapshot => snapshot.size()) == [0, 0, 1, 2, 3, 4, 5, 6, 7, 8, 8]
  expect solver.solution() == solve(empty_loop, x => tank_loop(x))
}

test "a run that's out of rounds has a snapshot, without a change for its last round" {
  var solver = Solver.new(empty_loop, Options { max_rounds: 5 })
  expect solver.run(x => tank_loop(x)) fails Unsettled { reason: :out_of_rounds, .. }
  expect solver.snapshot().size() == 3
}

test "an abandoned shortcut empties later snapshots, and leaves earlier ones as they were" {
  var solver = Solver.new([0.0])
  solver.submit([1.0])
  solver.submit([1.25])
  earlier = solver.snapshot()
  solver.reject()
  expect solver.snapshot().size() == 0
  expect earlier == snapshot_of_line()
}

fn expect_one_shortcut_to_settle(snapshot: Snapshot) {
  solution = solve([2.0], x => line(0.5, 3.0, x), snapshot: snapshot)
  expect solution.point == [6.0]
  expect solution.record.rounds == [
    Round { step: :start, verdict: :accepted(2.0), carried: 0 },
    Round { step: :shortcut(1), verdict: :accepted(0.0), carried: 1 },
  ]
}

test "the second round is a shortcut from the carried change, in any number of runs" {
  snapshot = snapshot_of_line()
  expect_one_shortcut_to_settle(snapshot)
  expect_one_shortcut_to_settle(snapshot)
}

test "an empty snapshot is the same as none" {
  solution = solve([2.0], x => line(0.5, 3.0, x), snapshot: Snapshot.empty())
  expect solution.record.rounds.size == 3 and solution.record.rounds[1].step == :damped(0.5)
  expect solution == solve([2.0], x => line(0.5, 3.0, x))
}

test "a run that ends at its start hands on what it was given" {
  var settled = Solver.new([2.0], snapshot: snapshot_of_line()), refused = copy settled
  expect settled.run(x => line(0.5, 1.0, x)).record.rounds.size == 1
  expect refused.run(_ => none) fails Unsettled { reason: :bad_start, .. }
  for snapshot in [settled.snapshot(), refused.snapshot()] {
    expect snapshot.size() == 1
    expect_one_shortcut_to_settle(snapshot)
  }
}

test "a damped step is second if the carried changes predict nothing usable" {
  var solver = Solver.new([0.0], snapshot: snapshot_of_line())
  solver.submit([1.5e308])
  solver.reject()
  expect solver.record.rounds[1] == Round { step: :damped(0.5), verdict: :rejected, carried: 0 }
  expect solver.snapshot().size() == 1
}

fn refusal(start: [F64], options: Options) -> Text {
  _ = solve(
    start,
    _ => panic("the model was called"),
    options,
    snapshot_of_line(),
  ) catch Misuse(misuse) {
    return "{misuse}"
  }

  panic("it wasn't refused")
}

test "a snapshot that doesn't fit is refused for the first thing that differs, at any depth" {
  other_mixing = Options { mixing: 0.5, depth: each(0, 10) }
  other_scale = Options {
    ..other_mixing,
    mixing: each(1.0, 0.5),
    blocks: [Block { size: 1, scale: 2.0 }],
  }

  wider = Options { ..other_scale, blocks: [Block { size: 2, scale: each(1.0, 2.0) }] }
  expect refusal([0.0, 0.0], wider) == "the snapshot is from a run of a different size"
  expect refusal([0.0], other_scale)
    == "the snapshot is from a run that gave an entry a different scale"
  expect refusal([0.0], other_mixing) == "the snapshot is from a run with a different mixing"
}

test "a bad start or bad blocks are reported before a snapshot that doesn't fit" {
  options = Options { blocks: [Block { size: 3, scale: 2.0 }] }
  expect Solver.new([0.0, F64.nan()], options, snapshot_of_line()) fails :start_not_finite(1)
  expect Solver.new([0.0, 0.0], options, snapshot_of_line()) fails :blocks_dont_fit
}

test "other options may differ, and an empty snapshot fits any run" {
  options = each(Options { blocks: [Block { size: 1, scale: 1.0 }] }, Options { damping: 0.25 })
  expect solve([2.0], x => line(0.5, 3.0, x), options, snapshot_of_line()).record.rounds.size == 2

  empty = Solver.new([0.0]).snapshot()
  other = Options { mixing: 0.5, blocks: [Block { size: 2, scale: 3.0 }] }
  expect Solver.new([0.0, 0.0], other, empty) succeeds
}

test "each entry's scale has to match, however the blocks are split" {
  start = List.filled(5000, 0.0)
  blocks = [Block { size: 4999, scale: 3.0 }, Block { size: 1, scale: 7.0 }]
  var solver = Solver.new(start, Options { blocks, max_rounds: 3 })
  solver.submit(List.filled(5000, 1.0))
  solver.submit(List.filled(5000, 1.25))

  split = [
    Block { size: 9, scale: 3.0 },
    Block { size: 0, scale: 1.0 },
    Block { size: 4990, scale: 3.0 },
    blocks[1],
  ]
  moved = [Block { size: 4998, scale: 3.0 }, Block { size: 2, scale: 7.0 }]
  expect Solver.new(start, Options { blocks: split }, solver.snapshot()) succeeds
  expect Solver.new(start, Options { blocks: moved }, solver.snapshot()) fails :snapshot_doesnt_fit(
    :scale
  )
}

test "the tanks settle in two rounds once their loop is known" {
  options = Options { depth: each(10, 1000) }
  solution = solve(empty_loop, x => tank_loop(x, feed: 2.0), options, snapshot_of_loop())
  expect solution.record.rounds.size == 2
  expect solution.point.all(level => (level - 20.0).abs() <= 1e-6)
}

test "the new run's depth and redundancy apply before its first round" {
  expect Solver.new(empty_loop, Options { depth: 3 }, snapshot_of_loop()).snapshot().size() == 3

  var solver = Solver.new(
    empty_loop,
    each(Options { depth: 0 }, Options { redundancy: 1.0 }),
    snapshot_of_loop(),
  )
  expect solver.snapshot().size() == 0
  record = solver.run(x => tank_loop(x, feed: 2.0)).record
  expect record.rounds[1..].all(round => round.step == :damped(0.5))
}

test "carried changes count toward the depth, and make way for the run's own" {
  solution =
    solve(empty_loop, x => tank_loop(x, feed: 2.0), Options { depth: 3 }, snapshot_of_loop())
  rounds = solution.record.rounds[1..5]
  expect rounds.all(round => round.step == :shortcut(3))
  expect rounds.map(round => Int(round.carried)) == [3, 2, 1, 0]
}

// Runs a model to its end, and returns each point that it was asked for.
fn proposals_of(edit solver: Solver, model: fn([F64]) -> List<F64>?) -> List<List<F64>> {
  var points = List<List<F64>>()
  while solver.proposal() is some(point) {
    points.push(copy point)
    if model(point) is some(output) { solver.submit(output) } else { solver.reject() }
  }

  points
}

test "a snapshot that's out of date is cleared by its first shortcut" {
  var solver = Solver.new([0.0], snapshot: snapshot_of_line())
  expect proposals_of(edit solver, x => line(-2.0, 3.0, x)) == [[0.0], [6.0], [1.5], [1.0]]
  expect solver.solution().record.rounds[1..] == [
    Round { step: :shortcut(1), verdict: :worsened(15.0), carried: 1 },
    Round { step: :damped(0.5), verdict: :accepted(1.5), carried: 0 },
    Round { step: :shortcut(1), verdict: :accepted(0.0), carried: 0 },
  ]
}

test "an abandoned second round counts toward max_rounds" {
  var solver = Solver.new([0.0], Options { max_rounds: 2 }, snapshot_of_line())
  expect solver.run(x => line(-2.0, 3.0, x)) fails Unsettled { reason: :out_of_rounds, .. }
  expect solver.snapshot().size() == 0
}

test "an abandoned second round doesn't cut the next shortcut" {
  var solver = Solver.new([0.0], snapshot: snapshot_of_line()), fresh = Solver.new([0.0])
  points = proposals_of(edit solver, x => if x[0] == 2.0 { none } else { line(0.99, 1.0, x) })
  expect points.size == 4 and points[..3] == [[0.0], [2.0], [0.5]]
  expect (solver.solution().point[0] - 100.0).abs() <= 1e-9
  expect points[2..] == proposals_of(edit fresh, x => line(0.99, 1.0, x))[1..]
}

// The model is so flat that each shortcut is cut, and its first one comes at a different mismatch.
test "an abandoned second round doesn't set where the limit starts" {
  var solver = Solver.new([0.0], snapshot: snapshot_of_line()), fresh = Solver.new([0.0])
  points = proposals_of(edit solver, x => if x[0] == 2.0 { none } else { line(0.9999, 1.0, x) })
  expect points[1] == [2.0] and points[3][0] < 1002.0
  expect points[2..] == proposals_of(edit fresh, x => line(0.9999, 1.0, x))[1..]
}

test "a shortcut that's abandoned in round 3 does lower the limit" {
  var solver = Solver.new([0.0], snapshot: snapshot_of_line())
  for round in 1..=4 {
    point = solver.proposal() else panic("it ended")
    if round == 3 { solver.reject() } else { solver.submit(line(0.99, 1.0, point)) }
  }

  expect solver.record.rounds[2].is_abandoned_shortcut()
  expect solver.proposal() is some([x]) and 20.0 < x < 30.0
}

// It's the loop in README.md, which gives these numbers.
test "snapshots save two thirds of the rounds in a loop of time steps" {
  is_carrying = each(false, true)
  var levels = List.filled(8, 0.0), snapshot = Snapshot.empty(), rounds = 0
  for step in 0..30 {
    (feed, returned) = (1.0 + 0.1 * (0.3 * F64(step)).sin(), 0.9 + 0.001 * F64(step))
    var solver = Solver.new(levels, Options {}, snapshot)
    levels = solver.run(x => tank_loop(x, feed, returned)).point
    rounds += solver.record.rounds.size
    if is_carrying { snapshot = solver.snapshot() }
  }

  expect rounds == if is_carrying { 97 } else { 300 }
}

// Taking a snapshot of a run's history, and starting other runs from it.

import anderson { Options, Snapshot, Solver, Unsettled }

fn line(slope: F64, offset: F64, x: [F64]) -> List<F64> { [slope * x[0] + offset] }

// The ticket calls it A.
fn snapshot_of_line() -> Snapshot {
  var solver = Solver.new([0.0])
  solution = solver.run(x => line(0.5, 1.0, x))
  expect solution.point == [2.0] and solution.record.rounds.size == 3
  solver.snapshot()
}

test "a snapshot says how many changes it holds" {
  expect snapshot_of_line().size() == 1
  expect Snapshot.empty().size() == 0
}

// A loop of eight tanks, each of which feeds the next.
fn tanks(feed: F64, returned: F64, x: [F64]) -> List<F64> { [feed + returned * x[7]] + x[..7] }

const empty_tanks = [0.0; 8]

test "a snapshot can be taken between any two rounds, and the one that settles stores no change" {
  var solver = Solver.new(empty_tanks, Options { depth: each(10, 1000) })
  var snapshots: List<Snapshot> = [solver.snapshot()]
  while solver.proposal() is some(point) {
    solver.submit(tanks(1.0, 0.9, point))
    snapshots.push(solver.snapshot())
  }

  expect snapshots.map(snapshot => snapshot.size()) == [0, 0, 1, 2, 3, 4, 5, 6, 7, 8, 8]
  expect solver.solution() == anderson.solve(empty_tanks, x => tanks(1.0, 0.9, x))
}

test "a run that's out of rounds has a snapshot, without a change for its last round" {
  var solver = Solver.new(empty_tanks, Options { max_rounds: 5 })
  expect solver.run(x => tanks(1.0, 0.9, x)) fails Unsettled { reason: :out_of_rounds, .. }
  expect solver.snapshot().size() == 3
}

test "an abandoned shortcut empties later snapshots, and leaves earlier ones as they were" {
  var solver = Solver.new([0.0])
  solver.submit([1.0])
  solver.submit([1.25])
  earlier = solver.snapshot()
  solver.reject()
  expect solver.snapshot().size() == 0
  expect earlier == snapshot_of_line()
}

// The sample models and helpers that several files of tests use.

import anderson { Options, Snapshot, Solver }

pub fn are_near(xs: [F64], expected: [F64], distance: F64) -> Bool {
  xs.size == expected.size and every i, x in xs { x.is_near(expected[i], distance) }
}

// A loop of eight tanks, each of which feeds the next.
pub fn tank_loop(x: [F64], feed: F64 = 1.0, returned: F64 = 0.9) -> List<F64> {
  [feed + returned * x[7]] + x[..7]
}

pub const empty_loop = [0.0; 8]

pub fn snapshot_of_loop(options: Options = Options {}) -> Snapshot {
  var solver = Solver.new(empty_loop, options)
  expect solver.run(x => tank_loop(x)).record.rounds.size == 10
  expect solver.snapshot().size() == 8
  solver.snapshot()
}

// Two accounts that each pass a share to the other. The first also has an income.
pub fn accounts(x: [F64], share: F64, income: F64) -> List<F64> {
  [share * x[1] + income, share * x[0]]
}

// It moves toward 0 at a constant rate, until it's within 1.
pub fn steady_drift(x: [F64]) -> List<F64> { [x[0] - 0.01 * x[0].clamp(-1.0, 1.0)] }

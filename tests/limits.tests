// README.md warns of models that the solver handles badly. These check that each warning is still
// true, and that its advice works.

import anderson { Block, Options, Snapshot, Solver, Unsettled, solve }
import ./support/samples { accounts, are_near, steady_drift }

// Plain feedback settles exactly, in 661 rounds.
test "large values can stall a run, unless they're given a scale" {
  (share, income) = (0.95, 1e9)
  expect solve([0.0, 0.0], x => accounts(x, share, income)) fails Unsettled { reason: :stalled, .. }

  // The tolerance then allows a step of 10, and a round closes a twentieth of the gap.
  options = Options { blocks: [Block { size: 2, scale: 1e9 }] }
  expect solve([0.0, 0.0], x => accounts(x, share, income), options).point[0]
    .is_near(1e9 / 0.0975, 200.0)
}

// Three trades that buy from each other. Plain feedback settles exactly, in 341 rounds.
fn trades(x: [F64]) -> List<F64> {
  demands = [1e8, 2e8, 4e8]
  List.filled_by(3, i => demands[i] + 0.45 * (x[(i + 1) % 3] + x[(i + 2) % 3]))
}

test "large values can use up the rounds, unless they're given a scale" {
  start = [0.0, 0.0, 0.0]
  expect solve(start, x => trades(x)) fails Unsettled { reason: :out_of_rounds, .. }

  options = Options { blocks: [Block { size: 3, scale: 1e9 }] }
  expect solve(start, x => trades(x), options).record.rounds.size < 100
}

test "a settled point can be many tolerances from the answer" {
  solution = solve([1.0 - 9e-6], x => [x[0] + 0.001 * (1.0 - x[0])])
  expect 1.0 - solution.point[0] > 800.0 * 1e-8
}

test "a drift goes at half the pace of plain feedback, unless its steps are whole" {
  expect solve([60.0], x => steady_drift(x)) fails Unsettled { reason: :out_of_rounds, .. }
  expect solve([60.0], x => steady_drift(x), Options { damping: 1.0 }).record.rounds.size < 6000
}

// A species that spreads along a row of cells. Plain feedback fills 50 in 541 rounds, and 80
// in 838.
fn front(x: [F64]) -> List<F64> {
  List.filled_by(x.size, i => {
    spread = (x.get(i - 1) else 1.0) - 2.0 * x[i] + (x.get(i + 1) else x[i])
    x[i] + 0.2 * spread + 0.3 * x[i] * (1.0 - x[i]) * (x[i] - 0.2)
  })
}

fn front_rounds(cells: Size, options: Options) -> Int {
  solve(List.filled(cells, 0.0), x => front(x), options).record.rounds.size
}

test "a front is slower than by plain feedback, and about as fast if its steps are whole" {
  whole = Options { damping: 1.0 }
  expect front_rounds(50, Options {}) == 823 and front_rounds(50, whole) == 510
  expect front_rounds(80, Options {}) == 1284 and front_rounds(80, whole) == 857
}

// Each entry follows the next, at a limited speed. Plain feedback settles at 0, in 439 rounds.
fn followers(x: [F64]) -> List<F64> {
  List.filled_by(x.size, i => x[i] + 0.5 * (0.9 * x[(i + 1) % x.size] - x[i]).atan())
}

fn is_plausible(x: [F64], bound: F64) -> Bool { x.all(entry => entry.abs() <= bound) }

test "forward_only can run far from the answer, unless such points are rejected" {
  start = [10.0, 0.0, -30.0, -70.0]
  options = Options { forward_only: true }
  expect solve(start, x => followers(x), options) fails Unsettled { reason: :out_of_rounds, .. }

  solution = solve(start, x => if is_plausible(x, 100.0) { followers(x) } else { none }, options)
  expect is_plausible(solution.point, 1e-6)
}

// The first entry grows forever, so there's no true fixed point.
fn clock(x: [F64]) -> List<F64> {
  [x[0] + 1e-4 * (1.0 + x[1].abs()), x[1] + 1e-9 * (1.0 - x[1])]
}

test "forward_only can settle where rounding hides a step, unless such points are rejected" {
  start = [0.0, 1e6]
  options = Options { forward_only: true }
  expect solve(start, x => clock(x), options).point[0] > 1e12
  expect solve(start, x => clock(x)) fails Unsettled { .. }
  expect solve(
    start,
    x => if is_plausible(x, 1e6) { clock(x) } else { none },
    options,
  ) fails Unsettled { .. }
}

fn snapshot_of(start: [F64], model: fn([F64]) -> List<F64>?) -> Snapshot {
  var solver = Solver.new(start)
  _ = solver.run(model)
  solver.snapshot()
}

// Each entry flees the next, at a limited speed.
fn chase(x: [F64], push: F64 = 0.0) -> List<F64> {
  List.filled_by(x.size, i => x[i] + 0.5 * (push - 0.9 * x[(i + 1) % x.size] - x[i]).atan())
}

// Plain feedback settles in 218 rounds.
test "a step that levels off can lead a run astray with the default options" {
  expect solve([-10.0, -80.0, -90.0], x => chase(x)) fails Unsettled { reason: :out_of_rounds, .. }
}

test "a snapshot can lead such a run astray, though the model has barely changed" {
  start = [-50.0, -60.0, 50.0]
  expect solve(start, x => chase(x)).record.rounds.size < 100

  snapshot = snapshot_of(start, x => chase(x, push: 0.1))
  expect solve(start, x => chase(x), snapshot: snapshot) fails Unsettled {
    reason: :out_of_rounds,
    ..,
  }
}

// Three tanks in a row, with a valve before the last.
fn row(x: [F64], valve: F64) -> List<F64> {
  (first, second) = (0.1 * (x[0] - x[1]), valve * (x[1] - x[2]))
  [x[0] - first, x[1] + first - second, x[2] + second]
}

test "a snapshot from when a valve was open lets water through it" {
  start = [10.0, 0.0, 0.0]
  open = snapshot_of(start, x => row(x, valve: 0.1))
  expect are_near(solve(start, x => row(x, valve: 0.0), snapshot: open).point, [3.333; 3], 0.001)
  expect are_near(solve(start, x => row(x, valve: 0.0)).point, [5.0, 5.0, 0.0], 0.001)
}

// Two tanks that share a pipe. The second is `width` times as wide as the first.
fn pair(x: [F64], width: F64) -> List<F64> {
  flow = 0.1 * (x[0] - x[1])
  [x[0] - flow, x[1] + flow / width]
}

test "a snapshot from a model that conserved something else changes the answer" {
  start = [10.0, 0.0]
  narrow = snapshot_of(start, x => pair(x, width: 1.0))
  expect are_near(solve(start, x => pair(x, width: 2.0), snapshot: narrow).point, [4.667; 2], 0.001)
  expect are_near(solve(start, x => pair(x, width: 2.0)).point, [3.333; 2], 0.001)
}

fn shortest_paths(x: [F64]) -> List<F64> { [min(x[0], 1.0), min(x[1], x[0] + 1.0)] }

test "a model that only lowers its entries keeps an overshoot" {
  start = [10.0, 10.0]
  expect are_near(solve(start, x => shortest_paths(x)).point, [1.0, 0.918], 0.001)
  expect solve(start, x => shortest_paths(x), Options { depth: 0, damping: 1.0 }).point
    == [1.0, 2.0]
}

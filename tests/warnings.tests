// README.md's warnings, in its order and under its words. These check that each is still true, and
// that its advice works.

import anderson { Block, Options, Snapshot, Solver, Unsettled, solve }
import math
import random
import ./support/closed { ClosedSystem }
import ./support/samples {
  accounts, all_in_first, are_near, draining_tanks, is_kept, open_ring, ring, solve_network,
  steady_drift,
}

fn is_plausible(x: [F64], bound: F64) -> Bool { x.all(entry => entry.abs() <= bound) }

fn snapshot_of(start: [F64], model: fn([F64]) -> List<F64>?) -> Snapshot {
  var solver = Solver.new(start)
  _ = solver.run(model)
  solver.snapshot()
}

// Warning: A run can settle where rounding hides the model's step, with any options.

test "a model with no fixed point settles at once if its step is lost in rounding" {
  options = each(Options {}, Options { depth: 0, tolerance: 0.0 })
  expect solve([1e17], x => [x[0] + 1.0], options).record.rounds.size == 1
}

// The first entry grows forever, so there's no true fixed point.
fn clock(x: [F64]) -> List<F64> {
  [x[0] + 1e-4 * (1.0 + x[1].abs()), x[1] + 1e-9 * (1.0 - x[1])]
}

test "forward_only can settle where rounding hides a step, unless such points are rejected" {
  start = [0.0, 1e6]
  options = Options { forward_only: true }
  expect solve(start, x => clock(x), options).point[0] > 1e12
  expect solve(start, x => clock(x)) fails Unsettled { .. }
  expect solve(
    start,
    x => if is_plausible(x, 1e6) { clock(x) } else { none },
    options,
  ) fails Unsettled { .. }
}

// Warning: A model with several fixed points may settle at one that plain feedback moves away from.

// A population that grows from a few individuals to its capacity of 1. Extinction is a fixed point
// too.
fn growth(x: [F64]) -> List<F64> { [x[0] + 0.01 * x[0] * (1.0 - x[0])] }

test "forward_only leaves a fixed point that repels" {
  expect are_near(solve([0.01], x => growth(x)).point, [0.0], 1e-5)
  solution = solve([0.01], x => growth(x), Options { forward_only: true })
  expect are_near(solution.point, [1.0], 1e-5) and solution.record.rounds.size < 40
}

// Warning: The package doesn't suit a model that only ever lowers its entries, or only raises them.

fn shortest_paths(x: [F64]) -> List<F64> { [min(x[0], 1.0), min(x[1], x[0] + 1.0)] }

test "a model that only lowers its entries keeps an overshoot" {
  start = [10.0, 10.0]
  expect are_near(solve(start, x => shortest_paths(x)).point, [1.0, 0.918], 0.001)
  expect solve(start, x => shortest_paths(x), Options { depth: 0, damping: 1.0 }).point
    == [1.0, 2.0]
}

// Warning: A snapshot can change the answer.

// Three tanks in a row, with a valve before the last.
fn row(x: [F64], valve: F64) -> List<F64> {
  (first, second) = (0.1 * (x[0] - x[1]), valve * (x[1] - x[2]))
  [x[0] - first, x[1] + first - second, x[2] + second]
}

test "a snapshot from when a valve was open lets water through it" {
  start = [10.0, 0.0, 0.0]
  open = snapshot_of(start, x => row(x, valve: 0.1))
  expect are_near(solve(start, x => row(x, valve: 0.0), snapshot: open).point, [3.333; 3], 0.001)
  expect are_near(solve(start, x => row(x, valve: 0.0)).point, [5.0, 5.0, 0.0], 0.001)
}

// Two tanks that share a pipe. The second is `width` times as wide as the first.
fn pair(x: [F64], width: F64) -> List<F64> {
  flow = 0.1 * (x[0] - x[1])
  [x[0] - flow, x[1] + flow / width]
}

test "a snapshot from a model that conserved something else changes the answer" {
  start = [10.0, 0.0]
  narrow = snapshot_of(start, x => pair(x, width: 1.0))
  expect are_near(solve(start, x => pair(x, width: 2.0), snapshot: narrow).point, [4.667; 2], 0.001)
  expect are_near(solve(start, x => pair(x, width: 2.0)).point, [3.333; 2], 0.001)
}

// Warning: With `keep_totals` off, a conserved total may be lost altogether.

test "a ring that keeps its total by default loses it with keep_totals off" {
  rates = [0.0001, 0.1, 0.0001, 0.001, 0.5, 0.0001]
  keep_totals = each(true, false)
  solution = solve(all_in_first(6), x => ring(x, rates), Options { keep_totals })
  expect is_kept(math.sum(solution.point), 1.0) == keep_totals
}

// Warning: With it on, a total can still miss its limit.

test "a run that strays to huge values can lose a total, unless they're rejected" {
  rates = [0.0001, 0.0001, 0.5, 0.5, 0.2, 0.005, 0.005]
  (start, options) = (all_in_first(7), Options { forward_only: true })
  expect not is_kept(math.sum(solve(start, x => ring(x, rates), options).point), 1.0)

  solution =
    solve(start, x => if x.any(p => p.abs() > 10.0) { none } else { ring(x, rates) }, options)
  expect is_kept(math.sum(solution.point), 1.0)
}

test "a rare run with forward_only misses the limit a little, even if huge values are rejected" {
  var system = ClosedSystem.new(88_658, 11, decades: 4.0)
  system.rehearse(steps: 1, keep_totals: true)
  expect 1e-5 < system.worst_drift(steps: 1) < 2e-5
}

test "a far larger entry can cost a total some digits, unless it's given a scale" {
  rates = [0.0001, 0.1, 0.0001, 0.1, 0.005, 0.002, 0.5, 0.002]
  has_scale = each(false, true)
  blocks = [
    Block { size: 8, scale: 1.0 },
    Block { size: 1, scale: if has_scale { 1e6 } else { 1.0 } },
  ]
  solution = solve(all_in_first(8) + [1e6], x => ring(x[..8], rates) + [x[8]], Options { blocks })
  total = math.sum(solution.point[..8])
  expect is_kept(total, 1.0) == has_scale and total.is_near(1.0, 0.001)
}

// Warning: The tolerance limits the last change, and not the distance to the answer.

test "a settled point can be many tolerances from the answer" {
  solution = solve([1.0 - 9e-6], x => [x[0] + 0.001 * (1.0 - x[0])])
  expect 1.0 - solution.point[0] > 800.0 * 1e-8
}

// Warning: Large values need a scale.

// Plain feedback settles exactly, in 661 rounds.
test "large values can stall a run, unless they're given a scale" {
  (share, income) = (0.95, 1e9)
  expect solve([0.0, 0.0], x => accounts(x, share, income)) fails Unsettled { reason: :stalled, .. }

  // The tolerance then allows a step of 10, and a round closes a twentieth of the gap.
  options = Options { blocks: [Block { size: 2, scale: 1e9 }] }
  expect solve([0.0, 0.0], x => accounts(x, share, income), options).point[0]
    .is_near(1e9 / 0.0975, 200.0)
}

// Three trades that buy from each other. Plain feedback settles exactly, in 341 rounds.
fn trades(x: [F64]) -> List<F64> {
  demands = [1e8, 2e8, 4e8]
  List.filled_by(3, i => demands[i] + 0.45 * (x[(i + 1) % 3] + x[(i + 2) % 3]))
}

test "large values can use up the rounds, unless they're given a scale" {
  start = [0.0, 0.0, 0.0]
  expect solve(start, x => trades(x)) fails Unsettled { reason: :out_of_rounds, .. }

  options = Options { blocks: [Block { size: 3, scale: 1e9 }] }
  expect solve(start, x => trades(x), options).record.rounds.size < 100
}

// Warning: A model whose step levels off can lead a run astray.

// Each entry flees the next, at a limited speed.
fn chase(x: [F64], push: F64 = 0.0) -> List<F64> {
  List.filled_by(x.size, i => x[i] + 0.5 * (push - 0.9 * x[(i + 1) % x.size] - x[i]).atan())
}

// Plain feedback settles in 218 rounds.
test "a step that levels off can lead a run astray with the default options" {
  expect solve([-10.0, -80.0, -90.0], x => chase(x)) fails Unsettled { reason: :out_of_rounds, .. }
}

test "a snapshot can lead such a run astray, though the model has barely changed" {
  start = [-50.0, -60.0, 50.0]
  expect solve(start, x => chase(x)).record.rounds.size < 100

  snapshot = snapshot_of(start, x => chase(x, push: 0.1))
  expect solve(start, x => chase(x), snapshot: snapshot) fails Unsettled {
    reason: :out_of_rounds,
    ..,
  }
}

// Each entry follows the next, at a limited speed. Plain feedback settles at 0, in 439 rounds.
fn followers(x: [F64]) -> List<F64> {
  List.filled_by(x.size, i => x[i] + 0.5 * (0.9 * x[(i + 1) % x.size] - x[i]).atan())
}

test "forward_only can run far from the answer, unless such points are rejected" {
  start = [10.0, 0.0, -30.0, -70.0]
  options = Options { forward_only: true }
  expect solve(start, x => followers(x), options) fails Unsettled { reason: :out_of_rounds, .. }

  solution = solve(start, x => if is_plausible(x, 100.0) { followers(x) } else { none }, options)
  expect is_plausible(solution.point, 1e-6)
}

// Warning: Keeping totals can cost a model most of its speed.

test "keeping totals can cost a leaky network most of its speed" {
  expect solve_network(40, decades: 2.0, options: Options { keep_totals: false }).record.rounds.size
    == 417
  expect solve_network(40, decades: 2.0, options: Options {}) fails Unsettled {
    reason: :out_of_rounds,
    best: some(best),
    ..,
  } and best.point[0].is_near(0.7, 0.05)
}

test "rates that are a million times apart can use up the rounds" {
  is_open = each(false, true)
  var rng = random.new(5), failed = 0
  for _ in 0..200 {
    rates = List.filled_by(8, _ => 0.5 * 10.0.pow(-6.0 * rng.float()))
    _ = solve([1.0; 8], x => if is_open {
      open_ring(x, rates)
    } else {
      ring(x, rates)
    }) catch Unsettled(_) {
      failed += 1
    }
  }

  expect failed == if is_open { 48 } else { 8 }
}

test "a model that closes a billionth of its gap is slowed down, unless it has just one entry" {
  (size, keep_totals) = (each(1, 2), each(true, false))
  solution = solve(
    List.filled(size, 0.0),
    point => point.map(x => x + 1e-9 * (100.0 - x)),
    Options { tolerance: 1e-12, keep_totals },
  )

  expect solution.record.rounds.size == if size == 2 and keep_totals { 921 } else { 38 }
  expect solution.point.all(x => x.is_near(100.0, 0.001))
}

// Warning: It can be slower than plain feedback.

test "a drift goes at half the pace of plain feedback, unless its steps are whole" {
  expect solve([60.0], x => steady_drift(x)) fails Unsettled { reason: :out_of_rounds, .. }
  expect solve([60.0], x => steady_drift(x), Options { damping: 1.0 }).record.rounds.size < 6000
}

test "a drift only takes shortcuts if older changes are stored" {
  is_carrying = each(false, true)
  older = snapshot_of([0.0], x => [x[0] + 0.001 * (10.0 - x[0])])
  snapshot = if is_carrying { older } else { Snapshot.empty() }
  expect solve([0.0], x => [x[0] + 0.1], snapshot: snapshot) fails Unsettled { record, .. }
    and (record.accepted_shortcuts() > 0) == is_carrying
}

// A species that spreads along a row of cells. Plain feedback fills 50 in 541 rounds, and 80
// in 838.
fn front(x: [F64]) -> List<F64> {
  List.filled_by(x.size, i => {
    spread = (x.get(i - 1) else 1.0) - 2.0 * x[i] + (x.get(i + 1) else x[i])
    x[i] + 0.2 * spread + 0.3 * x[i] * (1.0 - x[i]) * (x[i] - 0.2)
  })
}

fn front_rounds(cells: Size, options: Options) -> Int {
  solve(List.filled(cells, 0.0), x => front(x), options).record.rounds.size
}

test "a front is slower than by plain feedback, and about as fast if its steps are whole" {
  whole = Options { damping: 1.0 }
  expect front_rounds(50, Options {}) == 823 and front_rounds(50, whole) == 510
  expect front_rounds(80, Options {}) == 1284 and front_rounds(80, whole) == 857
}

// Warning: `keep_history` can cost rounds.

test "keeping the history can cost rounds" {
  start = List.filled(5, 4.0)
  expect solve(start, draining_tanks).record.rounds.size == 70
  expect solve(start, draining_tanks, Options { keep_history: true }).record.rounds.size == 78
}

// Warning: A snapshot can cost rounds when the model changes a lot. README.md's numbers for that
// are the demo's, so their test is in demo/main.tests.

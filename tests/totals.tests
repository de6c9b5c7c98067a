// Models that conserve a total. An answer has to keep it, to 1 part in 100,000.

import anderson { Options, Snapshot, Solver, solve }
import math
import random
import ./support/closed { ClosedSystem }
import ./support/samples { all_in_first, is_kept, open_ring, ring }

fn swaying_rates(size: Size, step: Size) -> List<F64> {
  List.filled_by(size, i => 0.1 + 0.01 * (0.1 * F64(step) + F64(i)).sin())
}

// Runs a loop of time steps from 1 in every tank, and returns its last levels and its rounds.
fn run_loop(
  size: Size,
  steps: Size,
  options: Options,
  model: fn([F64], [F64]) -> List<F64>,
) -> (List<F64>, Int) {
  var levels = List.filled(size, 1.0), snapshot = Snapshot.empty(), rounds = 0
  for step in 0..steps {
    rates = swaying_rates(size, step)
    var solver = Solver.new(levels, options, snapshot)
    levels = solver.run(x => model(x, rates)).point
    snapshot = solver.snapshot()
    rounds += solver.record.rounds.size
  }

  (levels, rounds)
}

const keeping = Options { keep_history: true }

test "a loop that keeps its history keeps its total, and still saves rounds" {
  (levels, rounds) = run_loop(10, 100, keeping, ring)
  expect is_kept(math.sum(levels), 10.0) and rounds < 900
}

test "a long loop keeps its total" {
  (levels, _) = run_loop(5, 1000, Options {}, ring)
  expect is_kept(math.sum(levels), 5.0)
}

test "a loop keeps a weighted total" {
  areas = List.filled_by(10, i => 1.0 + F64(i) / 10.0)
  (levels, _) = run_loop(10, 300, keeping, (x, rates) => List.filled_by(10, i => {
    before = (i + 9) % 10
    x[i] + (rates[before] * x[before] - rates[i] * x[i]) / areas[i]
  }))

  expect is_kept(math.dot(areas, levels), 14.5)
}

test "a loop keeps two totals at once" {
  (levels, _) =
    run_loop(10, 300, keeping, (x, rates) => ring(x[..5], rates[..5]) + ring(x[5..], rates[5..]))
  expect is_kept(math.sum(levels[..5]), 5.0) and is_kept(math.sum(levels[5..]), 5.0)
}

test "a Markov chain's probabilities add up to 1" {
  rates = each([0.001, 0.0001, 0.0001, 0.1, 0.5, 0.2], [0.0001, 0.1, 0.0001, 0.001, 0.5, 0.0001])
  expect is_kept(math.sum(solve(all_in_first(6), x => ring(x, rates)).point), 1.0)
}

test "a shortcut that's refused for a total clears the history, and isn't counted as abandoned" {
  rates = [0.0001, 0.1, 0.0001, 0.001, 0.5, 0.0001]
  on = solve(all_in_first(6), x => ring(x, rates)).record
  expect on.rounds[12..15].map(round => round.step) == [:shortcut(5), :damped(0.5), :shortcut(1)]
  expect on.rounds[12].is_accepted_shortcut() and on.abandoned_shortcuts() == 0

  off = solve(all_in_first(6), x => ring(x, rates), Options { keep_totals: false }).record
  expect off.rounds[13].step == :shortcut(5)
}

test "they add up to 1 if negative ones are rejected" {
  rates = [0.0001, 0.0001, 0.1, 0.002, 0.5, 0.005]
  solution = solve(all_in_first(6), x => if x.any(p => p < 0.0) { none } else { ring(x, rates) })
  expect is_kept(math.sum(solution.point), 1.0)
}

test "they add up to 1 with forward_only" {
  rates = [0.5, 0.005, 0.002, 0.2]
  solution = solve(all_in_first(4), x => ring(x, rates), Options { forward_only: true })
  expect is_kept(math.sum(solution.point), 1.0)
}

test "any closed system keeps its totals in one run, however far apart its rates are" (
  seed: u64,
  size: u8,
) {
  var system = ClosedSystem.new(seed, 2 + size % 10, decades: each(2.0, 4.0, 6.0))
  expect system.worst_drift(steps: 1) <= 1e-5
}

test "any closed system keeps its totals in a loop of time steps" (seed: u64, size: u8) {
  var system = ClosedSystem.new(seed, 2 + size % 12, decades: 1.0)
  expect system.worst_drift(steps: 60) <= 1e-5
}

test "any closed system keeps its totals with a snapshot from when it held far more or less" (
  seed: u64,
  size: u8,
) {
  var system = ClosedSystem.new(seed, 2 + size % 20, decades: 1.0)
  system.refill(1e4)
  _ = system.worst_drift(steps: 2)
  system.refill(each(1e-6, 1e-4, 100.0))
  expect system.worst_drift(steps: 2) <= 1e-5
}

// Their mismatch stays the same to the last bit for many rounds, in which the changes' errors
// mustn't be taken for the same.
test "closed systems that barely move keep their totals" {
  seed = each(10, 39, 499)
  var system = ClosedSystem.new(u64(seed), 2 + seed % 11, decades: 9.0)
  expect system.worst_drift(steps: 1) <= 1e-5
}

// A run with `keep_totals` off may lose a total, but its snapshot mustn't lose another run's.

test "a loop keeps its total with the snapshot of one that had keep_totals off, and lost its own" {
  var snapshot = Snapshot.empty()
  for (first, end, keep_totals) in [(0, 300, false), (300, 400, true)] {
    var levels = List.filled(10, 1.0)
    for step in first..end {
      var solver = Solver.new(levels, Options { keep_history: true, keep_totals }, snapshot)
      levels = solver.run(x => ring(x, swaying_rates(10, step))).point
      snapshot = solver.snapshot()
    }

    expect is_kept(math.sum(levels), 10.0) == keep_totals and snapshot.size() > 0
  }
}

test "any closed system keeps its totals with a snapshot from runs that had keep_totals off" (
  seed: u64,
  size: u8,
) {
  (decades, steps) = each((1.0, 60), (4.0, 3))
  var system = ClosedSystem.new(seed, 2 + size % 12, decades)
  system.rehearse(steps, keep_totals: false)
  expect system.worst_drift(steps: 2) <= 1e-5
}

// Guarding a total mustn't cost the shortcuts that these models depend on.

test "a small model that conserves nothing settles quickly, with rates 10,000 times apart" {
  var rng = random.new(u64(each(0..200)))
  rates = List.filled_by(2 + rng.below(9), _ => 0.5 * 10.0.pow(-4.0 * rng.float()))
  expect solve(List.filled(rates.size, 1.0), x => open_ring(x, rates)).record.rounds.size < 200
}

test "two tanks that would take tens of millions of rounds settle quickly, and keep their total" {
  solution = solve([100.0, 0.0], x => ring(x, [1e-7, 3e-7]), Options { tolerance: 1e-12 })
  expect is_kept(math.sum(solution.point), 100.0) and solution.point[0].is_near(75.0, 0.001)
  expect solution.record.rounds.size < 100
}

test "a single entry has no total to keep, however slowly it moves" {
  solution = solve([0.0], x => [x[0] + 1e-9 * (100.0 - x[0])], Options { tolerance: 1e-12 })
  expect solution.point[0].is_near(100.0, 0.001) and solution.record.rounds.size < 50
}

// README.md warns of models that the solver handles badly. These check that each warning is still
// true, and that its advice works.

import anderson { Block, Options, Unsettled, solve }

// Two accounts that feed each other. Plain feedback settles exactly, in 661 rounds.
fn accounts(x: [F64]) -> List<F64> { [0.95 * x[1] + 1e9, 0.95 * x[0]] }

test "large values can stall a run, unless they're given a scale" {
  expect solve([0.0, 0.0], x => accounts(x)) fails Unsettled { reason: :stalled, .. }

  // The tolerance then allows a step of 10, and a round closes a twentieth of the gap.
  options = Options { blocks: [Block { size: 2, scale: 1e9 }] }
  expect solve([0.0, 0.0], x => accounts(x), options).point[0].is_near(1e9 / 0.0975, 200.0)
}

fn drift(x: [F64]) -> List<F64> { [x[0] - 0.01 * x[0].clamp(-1.0, 1.0)] }

test "a drift goes at half the pace of plain feedback, unless its steps are whole" {
  expect solve([60.0], x => drift(x)) fails Unsettled { reason: :out_of_rounds, .. }
  expect solve([60.0], x => drift(x), Options { damping: 1.0 }).record.rounds.size < 6000
}

// Each entry follows the next, at a limited speed. Plain feedback settles at 0, in 439 rounds.
fn ring(x: [F64]) -> List<F64> {
  List.filled_by(x.size, i => x[i] + 0.5 * (0.9 * x[(i + 1) % x.size] - x[i]).atan())
}

fn is_plausible(x: [F64], bound: F64) -> Bool { x.all(entry => entry.abs() <= bound) }

test "forward_only can run far from the answer, unless such points are rejected" {
  start = [10.0, 0.0, -30.0, -70.0]
  options = Options { forward_only: true }
  expect solve(start, x => ring(x), options) fails Unsettled { reason: :out_of_rounds, .. }

  solution = solve(start, x => if is_plausible(x, 100.0) { ring(x) } else { none }, options)
  expect is_plausible(solution.point, 1e-6)
}

// The first entry grows forever, so there's no true fixed point.
fn clock(x: [F64]) -> List<F64> {
  [x[0] + 1e-4 * (1.0 + x[1].abs()), x[1] + 1e-7 * (1.0 - x[1])]
}

test "forward_only can settle where rounding hides a step, unless such points are rejected" {
  start = [0.0, 10.0]
  options = Options { forward_only: true }
  expect solve(start, x => clock(x), options).point[0] > 1e12
  expect solve(start, x => clock(x)) fails Unsettled { .. }
  expect solve(
    start,
    x => if is_plausible(x, 1e6) { clock(x) } else { none },
    options,
  ) fails Unsettled { .. }
}

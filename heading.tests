import math
import random
import ./scales { piece_size }
import ./tests/plain/evaluation as plain

// The residual is 1 in every entry, so the agreement is the sum of the movement.
fn goes_against(movement: [F64]) -> Bool {
  round = Evaluation {
    point: movement.map(_ => 0.0),
    output: movement.map(_ => 1.0),
    mismatch: 1.0,
  }

  is_backward(round, 0.0, movement, Scales.of(round.output))
}

expect goes_against([1.0, -2.0])
expect not goes_against([-1.0, 2.0])
expect not goes_against([1.0, -1.0])

test "a sum whose sign depends on its order is added up in order" {
  // In order, the 4 is lost beside 1e20. In lanes, the two large terms cancel first.
  var movement = List.filled(2 * lanes, 0.0)
  (movement[0], movement[1], movement[lanes], movement[lanes + 1]) = (1e20, 4.0, -1e20, -1.0)
  expect goes_against(movement)
}

test "a long sum is allowed more rounding than a short one" {
  // In order, each small term is lost beside the 1. In lanes, most of them add up.
  small = List.filled(1000, 0.49 * F64.epsilon())
  expect goes_against([1.0] + small + [-1.0 - 200.0 * F64.epsilon()])
}

// Draws a residual and a movement, in these multiples of the scale. If they're to be at right
// angles, one entry cancels the others, so that rounding decides the sign.
fn expect_plain_heading(seed: u64, scales: [F64], units: (F64, F64), is_at_right_angles: Bool) {
  var rng = random.new(seed)
  residual = scales.map(_ => 0.5 + rng.float())
  var movement = scales.map(_ => rng.normal())
  if is_at_right_angles {
    movement[scales.size - 1] *= 1e-9
    movement[0] = -math.dot(residual[1..], movement[1..]) / residual[0]
  }

  point = scales.map(_ => 0.0)
  output = List.filled_by(scales.size, i => residual[i] * units.0 * scales[i])
  correction = List.filled_by(scales.size, i => movement[i] * units.1 * scales[i])

  // The solver doesn't accept a round whose mismatch overflows, so that has no heading.
  mismatch = plain.mismatch_of(point, output, scales) else return
  expect is_backward(Evaluation { point, output, mismatch }, 0.0, correction, Scales.of(scales))
    == plain.Evaluation { point, output, mismatch }.is_backward(0.0, correction, scales)
}

const magnitudes = [1e-290, 1e-240, 1e-185, 1e-162, 1e-45, 1.0, 1e45, 1e162, 1e240, 1e290]

test "a heading is the plain version's at any magnitude" {
  scales = List.filled(21, each(magnitudes))
  units = (each(magnitudes), each(magnitudes))
  for seed in 0..20 {
    expect_plain_heading(u64(seed), scales, units, seed % 2 == 0)
  }
}

test "a heading is the plain version's over several pieces, each with its own scale" {
  last_scale = each(1.0, 300.0, 1e-60)
  scales = List.filled(each(1, 4) * piece_size, 0.01) + List.filled(each(1, piece_size), last_scale)
  for seed in 0..20 {
    expect_plain_heading(u64(seed), scales, (1.0, 1.0), seed % 2 == 0)
  }
}

// Slow calculations from the literature, solved as a user would solve them.

import anderson { Block, Options, Solution, Unsettled, solve }
import math
import ./support/samples { accounts, are_near, draining_tanks, steady_drift }

// Returns the rounds that feeding the model its own output takes to reach the default tolerance.
fn plain_rounds(start: [F64], model: fn([F64]) -> List<F64>?) -> Int {
  var point = copy start, rounds = 1
  loop {
    output = model(point) else panic("the model rejected its own output")
    if are_near(point, output, 1e-8) { return rounds }
    point = output
    rounds += 1
  }
}

fn rounds_of(solution: Solution) -> Int { solution.record.rounds.size }

// A Jacobi sweep for the heat in a rod, whose ends are held at 0 and at 1 more than its size.
fn rod(heat: [F64]) -> List<F64> {
  List.filled_by(
    heat.size,
    i => ((heat.get(i - 1) else 0.0) + (heat.get(i + 1) else F64(heat.size + 1))) / 2.0,
  )
}

test "heat in a rod" {
  start = List.filled(30, 0.0)
  solution = solve(start, x => rod(x))
  expect are_near(solution.point, List.filled_by(30, i => F64(i + 1)), 1e-5)
  expect plain_rounds(start, x => rod(x)) > 3000 and rounds_of(solution) < 300
}

test "a linear model takes about a round for each entry, if the history is that deep" {
  expect rounds_of(solve(List.filled(30, 0.0), x => rod(x), Options { depth: 30 })) <= 35
}

// Chandrasekhar's H-equation, by the midpoint rule.
fn scattering(h: [F64], albedo: F64) -> List<F64> {
  List.filled_by(h.size, i => {
    var sum = 0.0
    for j, value in h { sum += (F64(i) + 0.5) / F64(i + j + 1) * value }
    1.0 / (1.0 - albedo * sum / F64(2 * h.size))
  })
}

test "the H-equation, close to where it's singular" {
  start = List.filled(20, 1.0)
  solution = solve(start, h => scattering(h, 0.9999))

  // The mean of H is known to be 2 / (1 + sqrt(1 - albedo)).
  expect (math.sum(solution.point) / 20.0 - 2.0 / 1.01).abs() < 1e-5
  expect plain_rounds(start, h => scattering(h, 0.9999)) > 500 and rounds_of(solution) < 30
}

// The days on which The Times had 0 to 9 notices of a death (Hasselblad, 1969).
const days: [F64] = [162.0, 267.0, 271.0, 185.0, 111.0, 61.0, 27.0, 8.0, 3.0, 1.0]

// A step of expectation maximization, for a mixture of two Poisson distributions.
fn poisson_mixture(x: [F64]) -> List<F64>? {
  (share, first, second) = (x[0], x[1], x[2])
  if not (0.0 < share < 1.0 and first > 0.0 and second > 0.0) { return none }

  var weights = [0.0, 0.0], deaths = [0.0, 0.0]
  for count, frequency in days {
    chances = [
      share * (-first).exp() * first.powi(count),
      (1.0 - share) * (-second).exp() * second.powi(count),
    ]
    for part in 0..2 {
      weight = frequency * chances[part] / (chances[0] + chances[1])
      weights[part] += weight
      deaths[part] += weight * F64(count)
    }
  }

  [weights[0] / math.sum(days), deaths[0] / weights[0], deaths[1] / weights[1]]
}

test "a Poisson mixture reaches its published estimates" {
  start = [0.3, 1.0, 2.5]
  solution = solve(start, poisson_mixture)
  expect are_near(solution.point, [0.3599, 1.2561, 2.6634], 1e-4)
  expect plain_rounds(start, poisson_mixture) > 2000 and rounds_of(solution) < 60
}

test "a model that plain feedback can't solve" {
  solution = solve([0.0, 0.0], x => [8.0 - 7.0 * x[0], x[0] - 3.0 * x[1]])
  expect are_near(solution.point, [1.0, 0.25], 1e-8) and rounds_of(solution) < 10
}

// Powers of two change no digits, so the two runs have to agree exactly.
test "with blocks to match, a change of units changes no round" {
  units = [1.0.ldexp(each(-600, 0, 40)), 1.0.ldexp(each(-30, 600))]
  blocks = [Block { size: 1, scale: units[0] }, Block { size: 2, scale: units[1] }]
  start = [0.3 * units[0], 1.0 * units[1], 2.5 * units[1]]
  scaled = solve(
    start,
    x => {
      y = try poisson_mixture([x[0] / units[0], x[1] / units[1], x[2] / units[1]])
      [y[0] * units[0], y[1] * units[1], y[2] * units[1]]
    },
    Options { blocks },
  )

  expect scaled.record == solve([0.3, 1.0, 2.5], poisson_mixture).record
}

test "an answer near the edge of what the model accepts" {
  start = List.filled(5, 4.0)
  solution = solve(start, draining_tanks)
  expect are_near(solution.point, [1e-4, 4e-4, 9e-4, 16e-4, 25e-4], 1e-6)
  expect solution.record.abandoned_shortcuts() > 0
  expect plain_rounds(start, draining_tanks) > 2000 and rounds_of(solution) < 200
}

// Gradient descent on a convex function for which Anderson mixing goes around in a circle (Mai and
// Johansson, 2020).
fn circling(x: [F64]) -> List<F64> {
  slope = if x[0].abs() < 1.0 { 25.0 * x[0] } else { x[0] / 10.0 + 24.9 * x[0].sign() }
  [x[0] - slope / 25.0]
}

test "shortcuts that pass the safeguard but get nowhere give way to damped steps" {
  start = [each(2.1, -30.0, 246.0)]
  solution = solve(start, x => circling(x))
  expect solution.point[0].abs() <= 1e-8
  expect rounds_of(solution) <= rounds_of(solve(start, x => circling(x), Options { depth: 0 }))
}

test "rounding in a steady drift isn't taken for a trend" {
  start = [each(7.0, 31.7, 32.1)]
  expect solve(start, x => steady_drift(x)).point[0].abs() < 1e-6
  expect solve(start, x => [x[0] + 0.1]) fails Unsettled { reason: :out_of_rounds, .. }
}

test "a mismatch that levels off far from the answer doesn't lead the shortcuts away" {
  start = [each(3.0, 13.0, 31.7), 3.0, -8.0]
  solution = solve(start, x => x.map(entry => entry - 0.01 * entry.atan()))
  expect are_near(solution.point, [0.0; 3], 1e-5) and rounds_of(solution) < 500
}

test "a model with no fixed point isn't followed out to where rounding hides its step" {
  expect solve([each(1.0, 3.0, 20.0)], x => [x[0] + 1.0 + 1.0 / x[0].abs()]) fails Unsettled {
    reason: :out_of_rounds,
    ..,
  }
}

test "a model that would take hundreds of millions of rounds" {
  solution = solve([0.0], x => [x[0] + 1e-7 * (100.0 - x[0])], Options { tolerance: 1e-12 })
  expect are_near(solution.point, [100.0], 1e-5) and rounds_of(solution) < 30
}

test "twenty entries that each close from a millionth to all of their gap" {
  shares = List.filled_by(20, i => 10.0.pow(-6.0 * F64(i) / 19.0))
  solution = solve(
    List.filled(20, 0.0),
    x => List.filled_by(20, i => x[i] + shares[i] * (1.0 - x[i])),
    Options { max_rounds: 20_000 },
  )

  // The slowest entry may be a million tolerances from its answer.
  expect are_near(solution.point, List.filled(20, 1.0), 0.01)
}

test "forward_only keeps a mixture from collapsing into one part" {
  start = [each(0.1, 0.5, 0.9), each(0.2, 1.0, 2.0), each(2.1, 5.0)]
  solution = solve(start, poisson_mixture, Options { forward_only: true })
  expect (min(solution.point[0], 1.0 - solution.point[0]) - 0.3599).abs() < 1e-4
  expect rounds_of(solution) < 200
}

// Plain feedback settles exactly, in 163 rounds.
test "large values with no scale don't stall one step from the answer" {
  solution = solve([0.0, 0.0], x => accounts(x, share: 0.8, income: 1e8))
  expect are_near(solution.point, [1e8 / 0.36, 8e7 / 0.36], 1e-6) and rounds_of(solution) < 100
}

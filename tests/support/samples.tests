// The sample models and helpers that several files of tests use.

import anderson { Options, Snapshot, Solution, Solver, solve }

pub fn are_near(xs: [F64], expected: [F64], distance: F64) -> Bool {
  xs.size == expected.size and every i, x in xs { x.is_near(expected[i], distance) }
}

// A loop of eight tanks, each of which feeds the next.
pub fn tank_loop(x: [F64], feed: F64 = 1.0, returned: F64 = 0.9) -> List<F64> {
  [feed + returned * x[7]] + x[..7]
}

pub const empty_loop = [0.0; 8]

pub fn snapshot_of_loop(options: Options = Options {}) -> Snapshot {
  var solver = Solver.new(empty_loop, options)
  expect solver.run(x => tank_loop(x)).record.rounds.size == 10
  expect solver.snapshot().size() == 8
  solver.snapshot()
}

// Two accounts that each pass a share to the other. The first also has an income.
pub fn accounts(x: [F64], share: F64, income: F64) -> List<F64> {
  [share * x[1] + income, share * x[0]]
}

// It moves toward 0 at a constant rate, until it's within 1.
pub fn steady_drift(x: [F64]) -> List<F64> { [x[0] - 0.01 * x[0].clamp(-1.0, 1.0)] }

// Tanks that drain by Torricelli's law. They settle nearly empty, and predictions overshoot to
// levels below 0.
pub fn draining_tanks(levels: [F64]) -> List<F64>? {
  if levels.any(level => level < 0.0) { return none }
  List.filled_by(levels.size, i => levels[i] + 0.002 * (0.01 * F64(i + 1) - levels[i].sqrt()))
}

// Each tank passes a share of its level to the next.
pub fn ring(x: [F64], rates: [F64]) -> List<F64> {
  List.filled_by(x.size, i => {
    before = (i + x.size - 1) % x.size
    x[i] - rates[i] * x[i] + rates[before] * x[before]
  })
}

// Its first tank also trades with the outside, so it conserves nothing.
pub fn open_ring(x: [F64], rates: [F64]) -> List<F64> {
  var next = ring(x, rates)
  next[0] += 0.3 * rates[0] * (2.0 - x[0])
  next
}

pub fn all_in_first(size: Size) -> List<F64> {
  List.filled_by(size, i => if i == 0 { 1.0 } else { 0.0 })
}

// Whether a total is kept as closely as README.md says.
pub fn is_kept(total: F64, expected: F64) -> Bool { total.is_near(expected, 1e-5 * expected) }

// The rates of a network of tanks, which are spread over this many powers of ten.
pub fn network_rates(size: Size, decades: F64) -> List<F64> {
  List.filled_by(size, i => 0.2 * 10.0.pow(-decades * F64(7 * i % size) / F64(size)))
}

// Each tank feeds two others. The first also trades with the outside, and holds 1 at the answer.
pub fn leaky_network(x: [F64], rates: [F64]) -> List<F64> {
  var next = copy x
  for i, level in x {
    for (to, rate) in [(i + 1, rates[i]), (2 * i + 3, rates[(i + 3) % x.size])] {
      next[i] -= rate * level
      next[to % x.size] += rate * level
    }
  }

  next[0] += 0.01 * (1.0 - x[0])
  next
}

pub fn solve_network(size: Size, decades: F64, options: Options) -> Solution {
  rates = network_rates(size, decades)
  solve(List.filled(size, 0.0), x => leaky_network(x, rates), options)
}

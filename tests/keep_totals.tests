// Turning `keep_totals` off, for a model that conserves nothing.

import anderson { Options, Solution, Solver, Unsettled, solve }
import random
import ./support/callers { any_options }

const unguarded = Options { keep_totals: false }

// The rates of a network of tanks, which are spread over this many powers of ten.
fn network_rates(size: Size, decades: F64) -> List<F64> {
  List.filled_by(size, i => 0.2 * 10.0.pow(-decades * F64(7 * i % size) / F64(size)))
}

// Each tank feeds two others. The first also trades with the outside, and holds 1 at the answer.
fn leaky_network(x: [F64], rates: [F64]) -> List<F64> {
  var next = copy x
  for i, level in x {
    for (to, rate) in [(i + 1, rates[i]), (2 * i + 3, rates[(i + 3) % x.size])] {
      next[i] -= rate * level
      next[to % x.size] += rate * level
    }
  }

  next[0] += 0.01 * (1.0 - x[0])
  next
}

fn solve_network(size: Size, decades: F64, options: Options) -> Solution {
  rates = network_rates(size, decades)
  solve(List.filled(size, 0.0), x => leaky_network(x, rates), options)
}

test "a leaky network whose rates are under 100 times apart settles with the option off" {
  solution = solve_network(40, decades: 2.0, options: unguarded)
  expect solution.record.rounds.size < 1500 and solution.point[0].is_near(1.0, 1e-4)
}

test "README.md's counts for that network are true, with the option on and off" {
  expect solve_network(40, decades: 2.0, options: unguarded).record.rounds.size == 417
  expect solve_network(40, decades: 2.0, options: Options {}) fails Unsettled {
    reason: :out_of_rounds,
    best: some(best),
    ..,
  } and best.point[0].is_near(0.7, 0.05)
}

test "it settles far sooner with a deep history" {
  solution = solve_network(40, decades: 2.0, options: Options { ..unguarded, depth: 40 })
  expect solution.record.rounds.size < 150
}

test "so does one whose rates are 1,000 times apart" {
  solution = solve_network(30, decades: 3.0, options: Options { ..unguarded, depth: 30 })
  expect solution.record.rounds.size < 100 and solution.point[0].is_near(1.0, 1e-4)
}

test "any such network settles quickly with the option off, given a change for each tank" (
  size: u8,
  spread: u8,
) {
  tank_count = 2 + Int(size) % 40
  options = Options { ..unguarded, depth: tank_count }
  solution = solve_network(tank_count, decades: 3.0 * F64(spread) / 255.0, options: options)
  expect solution.record.rounds.size < 300 and solution.point[0].is_near(1.0, 1e-4)
}

test "with the option off, only an abandoned shortcut ever clears the history" (
  seed: u64,
  size: u8,
) {
  var rng = random.new(seed)
  rates = network_rates(2 + size % 80, decades: 6.0 * rng.float())
  options = Options { ..any_options(edit rng, rates.size, max_rounds: 150), keep_totals: false }
  var solver = Solver.new(List.filled(rates.size, 0.0), options)
  while solver.proposal() is some(point) {
    had_changes = solver.snapshot().size() > 0
    solver.submit(leaky_network(point, rates))
    is_abandoned = solver.record.rounds.last() is some(round) and round.is_abandoned_shortcut()
    if had_changes and not is_abandoned { expect solver.snapshot().size() > 0 }
  }
}

// With the option off, nothing stops the estimate of rounding from growing.
test "a snapshot whose estimate has overflowed equals itself, and isn't trusted with totals" {
  rates = network_rates(10, decades: 1.0)
  start = List.filled(rates.size, 0.0)
  var solver = Solver.new(start, Options { ..unguarded, max_rounds: 12 }), rounds = 0
  expect solver.run(x => {
    rounds += 1
    output = leaky_network(x, rates)
    if rounds == 2 { [1.7e308] + output[1..] } else { output }
  }) fails Unsettled { .. }

  snapshot = solver.snapshot()
  expect snapshot.size() > 0 and snapshot == solver.snapshot()

  next = solve(start, x => leaky_network(x, rates), Options {}, snapshot)
  expect next.record.rounds.all(round => round.carried == 0)
}

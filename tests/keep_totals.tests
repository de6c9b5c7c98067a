// Turning `keep_totals` off, for a model that conserves nothing.

import anderson { Options, Solver, Unsettled, solve }
import random
import ./support/callers { any_options }
import ./support/samples { leaky_network, network_rates, solve_network }

const unguarded = Options { keep_totals: false }

test "a leaky network whose rates are under 100 times apart settles with the option off" {
  solution = solve_network(40, decades: 2.0, options: unguarded)
  expect solution.record.rounds.size < 1500 and solution.point[0].is_near(1.0, 1e-4)
}

test "it settles far sooner with a deep history" {
  solution = solve_network(40, decades: 2.0, options: Options { ..unguarded, depth: 40 })
  expect solution.record.rounds.size < 150
}

test "so does one whose rates are 1,000 times apart" {
  solution = solve_network(30, decades: 3.0, options: Options { ..unguarded, depth: 30 })
  expect solution.record.rounds.size < 100 and solution.point[0].is_near(1.0, 1e-4)
}

test "any such network settles quickly with the option off, given a change for each tank" (
  size: u8,
  spread: u8,
) {
  tank_count = 2 + Int(size) % 40
  options = Options { ..unguarded, depth: tank_count }
  solution = solve_network(tank_count, decades: 3.0 * F64(spread) / 255.0, options: options)
  expect solution.record.rounds.size < 300 and solution.point[0].is_near(1.0, 1e-4)
}

test "with the option off, only an abandoned shortcut ever clears the history" (
  seed: u64,
  size: u8,
) {
  var rng = random.new(seed)
  rates = network_rates(2 + size % 80, decades: 6.0 * rng.float())
  options = Options { ..any_options(edit rng, rates.size, max_rounds: 150), keep_totals: false }
  var solver = Solver.new(List.filled(rates.size, 0.0), options)
  while solver.proposal() is some(point) {
    had_changes = solver.snapshot().size() > 0
    solver.submit(leaky_network(point, rates))
    is_abandoned = solver.record.rounds.last() is some(round) and round.is_abandoned_shortcut()
    if had_changes and not is_abandoned { expect solver.snapshot().size() > 0 }
  }
}

// With the option off, nothing stops the estimate of rounding from growing.
test "a snapshot whose estimate has overflowed equals itself, and isn't trusted with totals" {
  rates = network_rates(10, decades: 1.0)
  start = List.filled(rates.size, 0.0)
  var solver = Solver.new(start, Options { ..unguarded, max_rounds: 12 }), rounds = 0
  expect solver.run(x => {
    rounds += 1
    output = leaky_network(x, rates)
    if rounds == 2 { [1.7e308] + output[1..] } else { output }
  }) fails Unsettled { .. }

  snapshot = solver.snapshot()
  expect snapshot.size() > 0 and snapshot == solver.snapshot()

  next = solve(start, x => leaky_network(x, rates), Options {}, snapshot)
  expect next.record.rounds.all(round => round.carried == 0)
}

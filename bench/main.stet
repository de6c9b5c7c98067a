// Times the solver's own work, on a model that costs almost nothing.

import anderson { Options, Solver }

fn time_solver(size: Size, depth: Size) {
  // Each entry closes its own share of its gap to 1, which is between 1% and all of it.
  shares = List.filled_by(size, i => 10.0.pow(-2.0 * F64(i) / F64(size)))
  var solver = Solver.new(List.filled(size, 0.0), Options { depth }), spent = 0s
  while solver.proposal() is some(point) {
    output = List.filled_by(size, i => point[i] + shares[i] * (1.0 - point[i]))
    started = Clock.monotonic()
    solver.submit(output)
    spent += Clock.monotonic() - started
  }

  record = solver.solution().record
  Console.print("{size} entries, depth {depth}: {record}, {spent / record.rounds.size} a round")
}

fn main() {
  for size in [100, 10_000, 1_000_000] { time_solver(size, 10) }
  time_solver(10_000, 100)
}

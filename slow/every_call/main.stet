// Calls each of the package's public functions, for slow/importing.sh to release.

import anderson { Block, Misuse, Options, Snapshot, Solver, Unsettled, solve }

data TooFar {}

fn model(x: [F64]) -> List<F64>? {
  if x[0] > 100.0 { fail TooFar {} }
  if x[0] < 0.0 { none } else { [0.5 * x[0] + 1.0] }
}

fn main() {
  options = Options { blocks: [Block { size: 1, scale: 2.0 }], keep_history: true }
  var first = Solver.new([0.0], options, Snapshot.empty())
  while first.proposal() is some(point) {
    if model(point) is some(output) { first.submit(output) } else { first.reject() }
  }

  snapshot = first.snapshot()
  var second = Solver.new([5.0], options, snapshot)
  Console.print("{first.solution().point[0].to_fixed(4)} {second.run(model).point[0].to_fixed(4)}")
  Console.print("{snapshot.size()} carried: {second.record}")

  _ = solve([-1.0], model, options, snapshot) catch failure {
    match failure {
      Unsettled(unsettled) => Console.print("{unsettled}")
      Misuse(misuse) => Console.print("{misuse}")
      TooFar(_) => Console.print("too far")
    }
  }
}

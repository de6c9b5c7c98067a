// Measures how closely the totals of random closed systems are kept, for README.md. It fails if one
// is off by more than the limit that README.md gives.

import parallel
import /tests/support/closed { ClosedSystem }

// The first step's snapshot comes from `steps_off` steps with `keep_totals` off.
data Trial { systems: Size, most_tanks: Size, decades: F64, steps: Size, steps_off: Size = 0 }

const trials = [
  Trial { systems: 100_000, most_tanks: 12, decades: 4.0, steps: 1 },
  Trial { systems: 20_000, most_tanks: 12, decades: 9.0, steps: 1 },
  Trial { systems: 1000, most_tanks: 1000, decades: 2.0, steps: 1 },
  Trial { systems: 1000, most_tanks: 12, decades: 1.0, steps: 1000 },
  Trial { systems: 200, most_tanks: 12, decades: 4.0, steps: 1000 },
  Trial { systems: 20, most_tanks: 8, decades: 1.0, steps: 100_000 },
  Trial { systems: 10_000, most_tanks: 12, decades: 4.0, steps: 1, steps_off: 10 },
  Trial { systems: 1000, most_tanks: 12, decades: 1.0, steps: 100, steps_off: 300 },
]

data TotalLost {}

fn Trial.drift(self, seed: Size) -> F64 {
  var system = ClosedSystem.new(u64(seed), 2 + seed % (@most_tanks - 1), @decades)
  {
    system.rehearse(@steps_off, keep_totals: false)
    system.worst_drift(@steps)
  } catch misuse {
    panic("{misuse}")
  }
}

fn main() {
  for trial in trials {
    drifts = parallel.filled_by(trial.systems, seed => trial.drift(seed)).sorted()
    (median, worst) = (drifts[drifts.size / 2], drifts[drifts.size - 1])
    Console.print("{trial}: median {median}, worst {worst}")
    if not drifts.all(drift => drift <= 1e-5) { fail TotalLost {} }
  }
}

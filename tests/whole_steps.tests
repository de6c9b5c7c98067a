// A damped step that would change no entry is lengthened to a whole one.

import anderson { Options, Round, Solver, Step, Unsettled }
import ./support/referee { Referee }

// The next number after 1. Half of the way from 1 to here rounds back to 1.
const u = 1.0 + F64.epsilon()

// Returns a run from [1] whose start has been answered with [u].
fn after_start(options: Options = Options {}) -> Referee {
  var referee = Referee.new([1.0], Options { ..options, tolerance: 0.0 })
  referee.answer([u])
  referee
}

fn steps_of(referee: Referee) -> List<Step> {
  referee.solver.record.rounds.map(round => round.step)
}

test "a step that would change no entry is lengthened, and can settle" {
  var referee = after_start()
  referee.answer([u])
  solution = referee.solver.solution()
  expect solution.point == [u] and solution.mismatch == 0.0
  expect solution.record.rounds[1..] == [Round { step: :damped(1.0), verdict: :accepted(0.0) }]
}

test "a halved step isn't lengthened, even if it's as long as damping" {
  var referee = after_start()
  referee.answer(none)
  expect steps_of(referee) == [Step.start, :damped(1.0)]
  expect referee.solver.solution() fails Unsettled { reason: :stalled, best: some(best), .. }
    and best.point == [1.0]
}

test "a whole step that fails is halved, and damping is due again once a step is accepted" {
  var referee = after_start(Options { damping: 1e-20, depth: 0 })
  referee.answer([9.0])
  referee.answer(none)
  referee.answer([F64.nan()])
  referee.answer([1e30])
  referee.answer(none)
  expect steps_of(referee)[2..] == [Step.damped(1.0), :damped(0.5), :damped(0.25), :damped(1e-20)]
}

test "the step after an abandoned shortcut is lengthened too" {
  var referee = Referee.new([0.0, 0.0], Options { tolerance: 0.0 })
  referee.answer([2.0, 2.0])
  referee.answer([u, 1.0])
  referee.answer(none)
  expect referee.solver.record.rounds[2].is_abandoned_shortcut()

  referee.answer([u, 1.0])
  expect steps_of(referee)[3] == :damped(1.0) and referee.solver.solution().point == [u, 1.0]
}

// Answers [u] for [1], and [1] for [u], until the run ends.
fn swap_to_the_end(options: Options) -> Referee {
  var referee = after_start(Options { ..options, depth: 0 })
  while referee.solver.proposal() is some(point) {
    referee.answer([if point[0] == 1.0 { u } else { 1.0 }])
  }

  referee
}

test "a run stalls when it would need a 31st lengthened step" {
  referee = swap_to_the_end(Options { damping: 0.25 })
  expect referee.solver.solution() fails Unsettled { reason: :stalled, .. }
  expect referee.solver.record.rounds[1..]
    == List.filled(30, Round { step: :damped(1.0), verdict: :accepted(F64.epsilon()) })
}

test "a run that would stall on its last round is out of rounds" {
  referee = swap_to_the_end(Options { damping: 0.25, max_rounds: 31 })
  expect referee.solver.solution() fails Unsettled { reason: :out_of_rounds, .. }
}

test "steps that are whole because damping is 1 don't count" {
  referee = swap_to_the_end(Options { damping: 1.0, max_rounds: 100 })
  expect referee.solver.solution() fails Unsettled { reason: :out_of_rounds, .. }
}

test "lengthened steps count though they fail, and though ordinary steps come between them" {
  var referee = Referee.new([1.0], Options { damping: 1e-20, depth: 0 })
  for _ in 0..30 {
    referee.answer([1e30])
    referee.answer([1.0])
    referee.answer(none)
  }

  referee.answer([1e30])
  referee.answer([1.0])
  cycle = [Step.damped(1e-20), :damped(1.0), :damped(0.5)]
  expect steps_of(referee)[1..] == List.filled_by(3 * 30 + 1, i => cycle[i % 3])
  expect referee.solver.solution() fails Unsettled { reason: :stalled, .. }
}

// The solver checks this as it runs, since it isn't proved.
test "a whole step changes any entry that the model moved" (from: F64, far: F64, gap: u8) {
  near = F64.from_bits(from.bits() ^ u64(gap))
  to = each(near, -near, far)
  if to == from or not (to - from).is_finite() { return }

  var solver = Solver.new([from], Options { tolerance: 0.0, damping: each(1.0, 5e-324) })
  solver.submit([to])
  expect solver.proposal() is some(point) and point[0] != from
}

// The proofs that `keep_history` makes no difference until a shortcut is abandoned, and that an
// abandoned shortcut's output makes none at all. Both go by induction on the answers: two runs
// begin in step, and each answer keeps them so. Nothing calls these functions.

part of anderson

// The two are the same in all but their records and `keep_history`, so they have the same history,
// and the same proposal or the same ending.
spec fn Solver.is_in_step_with(self, other: Solver) -> Bool {
  identical(@options, Options { ..other.options, keep_history: @options.keep_history })
    and identical(@scales, other.scales)
    and identical(@state, other.state)
    and identical(@last_accepted, other.last_accepted)
    and identical(@best, other.best)
    and identical(@predictor, other.predictor)
    and @record.rounds.size == other.record.rounds.size
    and @whole_steps() == other.whole_steps()
}

// They have the same `keep_history`, or it hasn't just come into play.
spec fn Solver.has_kept_alike(self, other: Solver) -> Bool {
  @options.keep_history == other.options.keep_history or not @has_just_abandoned()
}

internal fn start_on_and_off(
  start: [F64],
  options: Options,
  snapshot: Snapshot,
) -> (Solver, Solver) {
  claim if succeeds { result.0.is_in_step_with(result.1) }

  on = Solver.new(start, Options { ..options, keep_history: true }, snapshot)
  off = Solver.new(start, Options { ..options, keep_history: false }, snapshot)
  (on, off)
}

internal fn reject_in_step(edit one: Solver, edit other: Solver) {
  proved require one.is_in_step_with(other)
  claim if succeeds and one.has_kept_alike(other) { one.is_in_step_with(other) }

  one.reject()
  other.reject()
}

internal fn submit_in_step(edit one: Solver, edit other: Solver, output: [F64]) {
  proved require one.is_in_step_with(other)
  claim if succeeds and one.has_kept_alike(other) { one.is_in_step_with(other) }

  one.submit(output)
  other.submit(output)
  prove identical(one.last_verdict(), other.last_verdict())
  prove identical(one.last_accepted, other.last_accepted)
  prove identical(one.best, other.best)
  prove one.whole_steps() == other.whole_steps()
  prove if one.has_kept_alike(other) { identical(one.predictor, other.predictor) }
  prove if one.has_kept_alike(other) { identical(one.state, other.state) }
}

// A run that abandons a shortcut for its output stays in step with one that never saw that output.
internal fn withhold_output(edit told: Solver, edit untold: Solver, output: [F64]) {
  proved require told.is_in_step_with(untold)
  proved require told.options.keep_history == untold.options.keep_history
  claim if succeeds and told.has_just_abandoned() { told.is_in_step_with(untold) }

  told.submit(output)
  untold.reject()
  prove told.whole_steps() == untold.whole_steps()
  prove if told.has_just_abandoned() { identical(told.state, untold.state) }
}

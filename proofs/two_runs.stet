// The proofs that compare two runs. They show that:
// - `keep_history` makes no difference until a shortcut is abandoned,
// - `keep_totals` makes none until a shortcut is refused for a total,
// - a snapshot whose shortcut is abandoned in round 2 costs exactly that round, and
// - an abandoned shortcut's output makes no difference at all.
//
// All go by one induction on the answers. The two runs get in step, and each answer that both are
// given keeps them so, until their difference comes into play. Nothing calls these functions.

part of anderson

// How one run differs from the other.
type Difference =
  | nothing
  // It has the option on, and the other has it off.
  | keep_history
  | keep_totals
  // It has lost round 2 to a snapshot, and the other had no snapshot.
  | wasted_round

// The two have the same history, and the same proposal or the same ending.
spec fn Solver.is_in_step_with(self, other: Solver, difference: Difference) -> Bool {
  @has_same_points(other)
    and identical(@state, other.state)
    and identical(@predictor, other.predictor)
    and @has_options_of(other, difference)
    and @record.rounds.size == other.record.rounds.size + Int(difference is :wasted_round)
    and (difference is not :wasted_round or other.is_past_carried_shortcut())
}

// Their difference has just come into play, so they needn't stay in step.
spec fn Solver.has_parted_from(self, other: Solver, difference: Difference) -> Bool {
  match difference {
    :nothing => false
    :keep_history => @has_just_abandoned()
    :keep_totals => @last_verdict() is some(:accepted(_))
      and @predictor.history.size() == 0 < other.predictor.history.size()
    :wasted_round => not @has_round_left()
  }
}

spec fn Solver.keeps_step_with(self, other: Solver, difference: Difference) -> Bool {
  @is_in_step_with(other, difference) or @has_parted_from(other, difference)
}

// Besides its size, the count of whole steps is all that a run goes by in its record.
spec fn Solver.has_same_points(self, other: Solver) -> Bool {
  identical(@scales, other.scales)
    and identical(@last_accepted, other.last_accepted)
    and identical(@best, other.best)
    and @whole_steps() == other.whole_steps()
}

spec fn Solver.has_options_of(self, other: Solver, difference: Difference) -> Bool {
  match difference {
    :nothing | :wasted_round => identical(@options, other.options)
    :keep_history => @options.keep_history
      and identical(other.options, Options { ..@options, keep_history: false })
    :keep_totals =>
      @options.keep_totals and identical(other.options, Options { ..@options, keep_totals: false })
  }
}

spec fn Solver.whole_steps(self) -> Int {
  @record.rounds.count(round => round.step == :damped(1.0))
}

spec fn Solver.has_round_left(self) -> Bool { @record.rounds.size < @options.max_rounds }

spec fn Solver.awaits_shortcut(self) -> Bool {
  @state is :waiting(proposal) and proposal.step is :shortcut(_)
}

// It can no longer abandon a shortcut in round 2.
spec fn Solver.is_past_carried_shortcut(self) -> Bool {
  @record.rounds.size > if @awaits_shortcut() { 1 } else { 0 }
}

// Each answer keeps two runs in step.

internal fn reject_in_both(edit one: Solver, edit other: Solver, difference: Difference) {
  proved require one.is_in_step_with(other, difference)
  claim if succeeds { one.keeps_step_with(other, difference) }

  one.reject()
  other.reject()
}

internal fn submit_to_both(
  edit one: Solver,
  edit other: Solver,
  difference: Difference,
  output: [F64],
) {
  proved require one.is_in_step_with(other, difference)
  claim if succeeds { one.keeps_step_with(other, difference) }

  // The search is too long through `submit`, so what it goes on to call is proved on copies.
  var one_copy = copy one, other_copy = copy other
  one.submit(output)
  other.submit(output)
  prove identical(one.last_verdict(), other.last_verdict())
  round = one.record.rounds.last() else panic("an answer adds a round")
  if round.verdict is :accepted(mismatch) {
    accept_in_both(edit one_copy, edit other_copy, difference, output, mismatch)
    prove identical(one, one_copy) and identical(other, other_copy)
  } else {
    retreat_in_both(edit one_copy, edit other_copy, difference, round.step, round.verdict)
    prove identical(one, one_copy) and identical(other, other_copy)
  }
}

fn retreat_in_both(
  edit one: Solver,
  edit other: Solver,
  difference: Difference,
  step: Step,
  verdict: Verdict,
) {
  proved require one.is_in_step_with(other, difference) and verdict is not :accepted(_)
  proved require one.state is :waiting(asked) and identical(asked.step, step)
  claim one.keeps_step_with(other, difference)

  one.retreat(step, verdict)
  other.retreat(step, verdict)
}

fn accept_in_both(
  edit one: Solver,
  edit other: Solver,
  difference: Difference,
  output: [F64],
  mismatch: F64,
) {
  proved require one.is_in_step_with(other, difference) and one.can_accept(output, mismatch)
  claim one.keeps_step_with(other, difference)

  one.accept(output, mismatch)
  other.accept(output, mismatch)
  prove one.has_same_points(other)
  prove one.last_verdict() is some(:accepted(_))
  spec is_together = not one.has_parted_from(other, difference)
  prove if is_together { identical(one.predictor, other.predictor) }
  prove if is_together { one.awaits_shortcut() == other.awaits_shortcut() }
  prove if is_together and one.awaits_shortcut() { identical(one.state, other.state) }
  prove if is_together and not one.awaits_shortcut() { identical(one.state, other.state) }
}

spec fn Solver.can_accept(self, output: [F64], mismatch: F64) -> Bool {
  @state is :waiting(asked)
    and output.size == @scales.size
    and is_finite(output)
    and is_mismatch(mismatch, asked.point, output, @scales.each())
}

// A run that abandons a shortcut for its output stays in step with one that never saw that output.

internal fn withhold_output(edit told: Solver, edit untold: Solver, output: [F64]) {
  proved require told.is_in_step_with(untold, :nothing)
  claim if succeeds and told.has_just_abandoned() { told.is_in_step_with(untold, :nothing) }

  told.submit(output)
  untold.reject()
  prove told.whole_steps() == untold.whole_steps()
  prove if told.has_just_abandoned() { identical(told.state, untold.state) }
}

// Runs that differ in an option are in step from the start.

internal fn start_both_for_keep_history(
  start: [F64],
  options: Options,
  snapshot: Snapshot,
) -> (Solver, Solver) {
  claim if succeeds { result.0.is_in_step_with(result.1, :keep_history) }

  on = Solver.new(start, Options { ..options, keep_history: true }, snapshot)
  off = Solver.new(start, Options { ..options, keep_history: false }, snapshot)
  (on, off)
}

internal fn start_both_for_keep_totals(
  start: [F64],
  options: Options,
  snapshot: Snapshot,
) -> (Solver, Solver) {
  claim if succeeds { result.0.is_in_step_with(result.1, :keep_totals) }

  on = Solver.new(start, Options { ..options, keep_totals: true }, snapshot)
  off = Solver.new(start, Options { ..options, keep_totals: false }, snapshot)
  (on, off)
}

// A run with a snapshot gets in step with a fresh one by abandoning a shortcut in round 2.

// Both have accepted the same start, and `fresh` had no snapshot.
spec fn Solver.has_same_start(self, fresh: Solver) -> Bool {
  @has_same_points(fresh)
    and identical(@options, fresh.options)
    and @record.rounds.size == 1
    and fresh.record.rounds.size == 1
    and fresh.whole_steps() == 0
    and fresh.last_accepted is some(round)
    and identical(fresh.predictor, Predictor.after_start(round, fresh.scales, fresh.options))
    and identical(fresh.state, propose_fresh_step(round, fresh.options.damping, fresh.record))
}

internal fn start_both_for_wasted_round(
  start: [F64],
  options: Options,
  snapshot: Snapshot,
  output: [F64],
) -> (Solver, Solver) {
  claim if succeeds and result.0.state is :waiting(_) { result.0.has_same_start(result.1) }

  var stale = Solver.new(start, options, snapshot), fresh = Solver.new(start, options)
  prove identical(stale.scales, fresh.scales)
  prove identical(fresh.predictor, Predictor.new(fresh.scales, options, []))
  prove fresh.predictor.history.is_blank()
  submit_start_to_both(edit stale, edit fresh, output)
  (stale, fresh)
}

fn submit_start_to_both(edit stale: Solver, edit fresh: Solver, output: [F64]) {
  proved require stale.record.rounds.is_empty() and fresh.record.rounds.is_empty()
  proved require identical(stale.options, fresh.options)
    and identical(stale.scales, fresh.scales)
    and identical(stale.state, fresh.state)
  proved require identical(fresh.predictor, Predictor.new(fresh.scales, fresh.options, []))
  proved require fresh.predictor.history.is_blank()
  claim if succeeds and stale.state is :waiting(_) { stale.has_same_start(fresh) }

  stale.submit(output)
  fresh.submit(output)
  prove identical(stale.last_accepted, fresh.last_accepted)
  prove identical(stale.best, fresh.best)
  prove fresh.predictor.history.size() == 0
  prove if stale.state is :waiting(_) and fresh.last_accepted is some(round) {
    identical(fresh.predictor, Predictor.after_start(round, fresh.scales, fresh.options))
  }

  prove if stale.state is :waiting(_) and fresh.last_accepted is some(round) {
    identical(fresh.state, propose_fresh_step(round, fresh.options.damping, fresh.record))
  }
}

internal fn answer_second_round(edit stale: Solver, fresh: Solver, answer: List<F64>?) {
  proved require stale.has_same_start(fresh)
  claim if succeeds and stale.record.rounds[1].is_abandoned_shortcut() and stale.has_round_left() {
    stale.is_in_step_with(fresh, :wasted_round)
  }

  if answer is some(output) { stale.submit(output) } else { stale.reject() }
  spec is_wasted = stale.record.rounds[1].is_abandoned_shortcut() and stale.has_round_left()
  prove if is_wasted { identical(stale.last_accepted, fresh.last_accepted) }
  prove if is_wasted { identical(stale.predictor, fresh.predictor) }
  prove if is_wasted { identical(stale.state, fresh.state) }
}

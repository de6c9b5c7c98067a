// The proof that a snapshot whose shortcut is abandoned in round 2 costs exactly that round. It
// goes by induction on the answers: from then on the run is one round behind a run with no
// snapshot, and each answer that both are given keeps it so. Nothing calls these functions.

part of anderson

// The two are the same in all but their records, so they have the same proposal or the same ending.
spec fn Solver.is_round_behind(self, fresh: Solver) -> Bool {
  identical(@options, fresh.options)
    and identical(@scales, fresh.scales)
    and identical(@state, fresh.state)
    and identical(@last_accepted, fresh.last_accepted)
    and identical(@best, fresh.best)
    and identical(@predictor, fresh.predictor)
    and @record.rounds.size == fresh.record.rounds.size + 1
    and @whole_steps() == fresh.whole_steps()
    and fresh.is_past_carried_shortcut()
}

spec fn Solver.whole_steps(self) -> Int {
  @record.rounds.count(round => round.step == :damped(1.0))
}

spec fn Solver.is_past_carried_shortcut(self) -> Bool {
  @record.rounds.size
    > if @state is :waiting(proposal) and proposal.step is :shortcut(_) { 1 } else { 0 }
}

spec fn Solver.has_round_left(self) -> Bool { @record.rounds.size < @options.max_rounds }

// Both have accepted the same start, and `fresh` had no snapshot.
spec fn Solver.has_same_start(self, fresh: Solver) -> Bool {
  identical(@options, fresh.options)
    and identical(@scales, fresh.scales)
    and identical(@last_accepted, fresh.last_accepted)
    and identical(@best, fresh.best)
    and @record.rounds.size == 1
    and fresh.record.rounds.size == 1
    and @whole_steps() == 0
    and fresh.whole_steps() == 0
    and fresh.last_accepted is some(round)
    and identical(fresh.predictor, Predictor.after_start(round, fresh.scales, fresh.options))
    and identical(fresh.state, propose_fresh_step(round, fresh.options.damping, fresh.record))
}

internal fn start_both(
  start: [F64],
  options: Options,
  snapshot: Snapshot,
  output: [F64],
) -> (Solver, Solver) {
  claim if succeeds and result.0.state is :waiting(_) { result.0.has_same_start(result.1) }

  var stale = Solver.new(start, options, snapshot), fresh = Solver.new(start, options)
  prove identical(stale.scales, fresh.scales)
  prove identical(fresh.predictor, Predictor.new(fresh.scales, options, []))
  prove fresh.predictor.history.is_blank()
  submit_start_to_both(edit stale, edit fresh, output)
  (stale, fresh)
}

fn submit_start_to_both(edit stale: Solver, edit fresh: Solver, output: [F64]) {
  proved require stale.record.rounds.is_empty() and fresh.record.rounds.is_empty()
  proved require identical(stale.options, fresh.options)
    and identical(stale.scales, fresh.scales)
    and identical(stale.state, fresh.state)
  proved require identical(fresh.predictor, Predictor.new(fresh.scales, fresh.options, []))
  proved require fresh.predictor.history.is_blank()
  claim if succeeds and stale.state is :waiting(_) { stale.has_same_start(fresh) }

  stale.submit(output)
  fresh.submit(output)
  prove identical(stale.last_accepted, fresh.last_accepted)
  prove identical(stale.best, fresh.best)
  prove fresh.predictor.history.size() == 0
  prove if stale.state is :waiting(_) and fresh.last_accepted is some(round) {
    identical(fresh.predictor, Predictor.after_start(round, fresh.scales, fresh.options))
  }

  prove if stale.state is :waiting(_) and fresh.last_accepted is some(round) {
    identical(fresh.state, propose_fresh_step(round, fresh.options.damping, fresh.record))
  }
}

internal fn answer_second_round(edit stale: Solver, fresh: Solver, answer: List<F64>?) {
  proved require stale.has_same_start(fresh)
  claim if succeeds and stale.record.rounds[1].is_abandoned_shortcut() and stale.has_round_left() {
    stale.is_round_behind(fresh)
  }

  if answer is some(output) { stale.submit(output) } else { stale.reject() }
  spec is_wasted = stale.record.rounds[1].is_abandoned_shortcut() and stale.has_round_left()
  prove if is_wasted { identical(stale.last_accepted, fresh.last_accepted) }
  prove if is_wasted { identical(stale.predictor, fresh.predictor) }
  prove if is_wasted { identical(stale.state, fresh.state) }
}

internal fn reject_in_both(edit stale: Solver, edit fresh: Solver) {
  proved require stale.is_round_behind(fresh)
  claim if succeeds and stale.has_round_left() { stale.is_round_behind(fresh) }

  stale.reject()
  fresh.reject()
}

internal fn submit_to_both(edit stale: Solver, edit fresh: Solver, output: [F64]) {
  proved require stale.is_round_behind(fresh)
  claim if succeeds and stale.has_round_left() { stale.is_round_behind(fresh) }

  stale.submit(output)
  fresh.submit(output)
  prove identical(stale.last_verdict(), fresh.last_verdict())
  prove identical(stale.last_accepted, fresh.last_accepted)
  prove identical(stale.best, fresh.best)
  prove stale.whole_steps() == fresh.whole_steps()
  prove if stale.has_round_left() { identical(stale.predictor, fresh.predictor) }
  prove if stale.has_round_left() { identical(stale.state, fresh.state) }
}

// The proof that `keep_totals` makes no difference until a shortcut is refused for a total. It goes
// by induction on the answers: two runs begin alike, and each answer keeps them so, or else clears
// the history of just the one with the option on. Nothing calls these functions.

part of anderson

// The two are the same in all but their records and `keep_totals`, so they have the same history,
// and the same proposal or the same ending.
spec fn Solver.is_guarded_twin_of(self, off: Solver) -> Bool {
  @options.keep_totals
    and identical(off.options, Options { ..@options, keep_totals: false })
    and identical(@scales, off.scales)
    and identical(@state, off.state)
    and identical(@last_accepted, off.last_accepted)
    and identical(@best, off.best)
    and identical(@predictor, off.predictor)
    and @record.rounds.size == off.record.rounds.size
    and @whole_steps() == off.whole_steps()
}

spec fn Solver.has_refused_unlike(self, off: Solver) -> Bool {
  @last_verdict() is some(:accepted(_))
    and @predictor.history.size() == 0 < off.predictor.history.size()
}

internal fn start_twins(start: [F64], options: Options, snapshot: Snapshot) -> (Solver, Solver) {
  claim if succeeds { result.0.is_guarded_twin_of(result.1) }

  on = Solver.new(start, Options { ..options, keep_totals: true }, snapshot)
  off = Solver.new(start, Options { ..options, keep_totals: false }, snapshot)
  (on, off)
}

internal fn reject_in_twins(edit on: Solver, edit off: Solver) {
  proved require on.is_guarded_twin_of(off)
  claim if succeeds { on.is_guarded_twin_of(off) }

  on.reject()
  off.reject()
}

internal fn submit_to_twins(edit on: Solver, edit off: Solver, output: [F64]) {
  proved require on.is_guarded_twin_of(off)
  claim if succeeds { on.is_guarded_twin_of(off) or on.has_refused_unlike(off) }

  // The search is too long through `submit`, so an accepted round is proved on copies.
  var on_accepted = copy on, off_accepted = copy off
  on.submit(output)
  off.submit(output)
  prove identical(on.last_verdict(), off.last_verdict())
  prove if on.last_verdict() is not some(:accepted(_)) { on.is_guarded_twin_of(off) }
  if on.record.rounds.last()?.verdict is some(:accepted(mismatch)) {
    accept_in_twins(edit on_accepted, edit off_accepted, output, mismatch)
    prove identical(on, on_accepted) and identical(off, off_accepted)
  }
}

fn accept_in_twins(edit on: Solver, edit off: Solver, output: [F64], mismatch: F64) {
  proved require on.is_guarded_twin_of(off) and on.can_accept(output, mismatch)
  claim on.is_guarded_twin_of(off) or on.has_refused_unlike(off)

  on.accept(output, mismatch)
  off.accept(output, mismatch)
  prove identical(on.last_accepted, off.last_accepted) and identical(on.best, off.best)
  prove on.whole_steps() == off.whole_steps()
  prove on.last_verdict() is some(:accepted(_))
  prove identical(on.predictor, off.predictor)
    or on.predictor.history.size() == 0 < off.predictor.history.size()
  prove identical(on.state, off.state)
    or on.predictor.history.size() == 0 < off.predictor.history.size()
}

spec fn Solver.can_accept(self, output: [F64], mismatch: F64) -> Bool {
  @state is :waiting(asked)
    and output.size == @scales.size
    and is_finite(output)
    and is_mismatch(mismatch, asked.point, output, @scales.each())
}

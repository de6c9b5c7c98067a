// Decides whether to try a shortcut, and where to.

import ./drift { Drift }
import ./evaluation { Evaluation }
import ./history { Change, History }
import /options { Options }
import /patience { Patience }
import /reach { Reach }
import ./vectors { add_multiple, largest_scaled }

pub type Predictor {
  pub readonly history: History,
  reach: Reach = Reach.new(),
  patience: Patience = Patience.new(),
  last_drift: Drift? = none,
}

pub fn Predictor.new(entries: Size, options: Options, carried: [Change]) -> Predictor {
  Predictor { history: History.new(entries, options, carried) }
}

// Learns from an accepted round. If that was a shortcut, `origin` is the point that it set out
// from.
pub fn Predictor.note_accepted(
  edit self,
  round: Frozen<Evaluation>,
  origin: Frozen<Evaluation>?,
  scales: [F64],
) {
  require round.point.size == @history.entries, scales.size == @history.entries
  require origin is not some(from) or from.point.size == @history.entries

  if origin is some(from) {
    if round.has_overshot(from, scales) { @reach.narrow() } else { @reach.widen() }
  }

  @patience.note_accepted(round.mismatch, is_shortcut: origin is not none)
  @history.add(round, if origin is none { none } else { @last_drift }, scales)
}

// A shortcut in round 2 came from carried changes alone, so it leaves no mark on the limit, and
// those changes mustn't shape any later proposal.
pub fn Predictor.note_abandoned(edit self, round_number: Int, options: Options) {
  is_last = round_number == options.max_rounds
  if not options.keep_history or (round_number == 2 and not is_last) { @history.forget() }
  if round_number == 2 {
    @reach = Reach.new()
    if not is_last { @history.restart_seeds() }
  } else {
    @reach.narrow()
  }
}

// Returns none if there's no prediction that's worth a round.
pub fn Predictor.shortcut(
  edit self,
  from: Evaluation,
  scales: [F64],
  options: Options,
) -> List<F64>? {
  require from.point.size == @history.entries, scales.size == @history.entries

  if @history.size() == 0 or @patience.is_paused() { return none }

  weights = @history.weights(from, scales)
  correction = @history.correction(weights)
  length = try largest_scaled(correction, scales)
  share = @reach.allow(length, from.mismatch)
  is_reversed =
    (options.forward_only or share < 0.1) and from.is_backward(options.mixing, correction, scales)
  factor = if is_reversed { -share } else { share }

  drift = @history.drift_of(weights.map(weight => factor * weight), share * length)
  if options.keep_totals and drift.is_too_large() {
    @history.forget()
    return none
  }

  @last_drift = drift
  var point = from.damped_step(options.mixing)
  add_multiple(edit point, factor, correction)
  if point.all(x => x.is_finite()) and point != from.point { point } else { none }
}

// Decides whether to try a shortcut, and where to. Nothing here is trusted: the solver judges each
// shortcut by what the caller makes of it.

import ./evaluation { Evaluation }
import ./history { Change, History }
import /options { Options }
import /patience { Patience }
import /reach { Reach }
import ./vectors { add_multiple, largest_scaled }

pub type Predictor {
  pub readonly history: History,
  reach: Reach = Reach.new(),
  patience: Patience = Patience.new(),
}

pub fn Predictor.new(entries: Size, options: Options, carried: [Change]) -> Predictor {
  Predictor { history: History.new(entries, options, carried) }
}

// Learns from an accepted round. If that was a shortcut, `origin` is the point that it set out
// from.
pub fn Predictor.note_accepted(
  edit self,
  round: Frozen<Evaluation>,
  origin: Frozen<Evaluation>?,
  scales: [F64],
) {
  require round.point.size == @history.entries, scales.size == @history.entries
  require origin is not some(from) or from.point.size == @history.entries

  if origin is some(from) {
    if round.has_overshot(from, scales) { @reach.narrow() } else { @reach.widen() }
  }

  @patience.note_accepted(round.mismatch, is_shortcut: origin is not none)
  @history.add(round, scales)
}

// A shortcut in round 2 came from carried changes alone, so it leaves no mark on the limit, and
// those changes mustn't shape any later proposal.
pub fn Predictor.note_abandoned(edit self, round_number: Int, options: Options) {
  is_last = round_number == options.max_rounds
  if not options.keep_history or (round_number == 2 and not is_last) { @history.forget() }
  if round_number == 2 { @reach = Reach.new() } else { @reach.narrow() }
}

// Returns none if there's no prediction that's worth a round.
pub fn Predictor.shortcut(
  edit self,
  from: Evaluation,
  scales: [F64],
  options: Options,
) -> List<F64>? {
  require from.point.size == @history.entries, scales.size == @history.entries

  if @history.size() == 0 or @patience.is_paused() { return none }

  correction = @history.correction(from, scales)
  share = @reach.allow(try largest_scaled(correction, scales), from.mismatch)
  is_reversed = options.forward_only and from.is_backward(options.mixing, correction, scales)
  var point = from.damped_step(options.mixing)
  add_multiple(edit point, if is_reversed { -share } else { share }, correction)
  if point.all(x => x.is_finite()) and point != from.point { point } else { none }
}

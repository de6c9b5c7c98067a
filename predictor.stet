// Decides whether to try a shortcut, and where to. The solver judges each shortcut by what the
// caller makes of it. That can't show whether one moved a conserved total, so the guard in
// totals_guard.stet is asked first.

import ./evaluation { Evaluation }
import ./heading { has_overshot, is_backward }
import ./history { History }
import ./options { Options }
import ./patience { Patience }
import ./reach { Reach }
import ./record { Step }
import ./scales { Scales }
import ./snapshot { Change, are_whole }

// A prediction that's cut to less than this share comes from a model that's nearly flat there. It
// says little about where the answer is, so it isn't followed against the model's own movement.
const least_trusted_share = 0.1

pub type Predictor {
  pub readonly history: History,
  reach: Reach = Reach.new(),
  patience: Patience = Patience.new(),
}

pub fn Predictor.new(scales: Scales, options: Options, carried: [Change]) -> Predictor {
  proved require are_whole(carried, scales.size)
  claim result.history.depth == options.depth and result.history.entries == scales.size

  Predictor { history: History.new(scales, options, carried) }
}

// Returns the predictor of a run that had no snapshot, and has just accepted its start.
pub fn Predictor.after_start(
  start: Frozen<Evaluation>,
  scales: Scales,
  options: Options,
) -> Predictor {
  require start.point.size == scales.size
  claim result.history.depth == options.depth and result.history.entries == scales.size

  var predictor = Predictor.new(scales, options, carried: [])
  predictor.note_accepted(start, origin: none, scales: scales)
  predictor
}

// Learns from an accepted round. If that was a shortcut, `origin` is the point that it set out
// from.
pub fn Predictor.note_accepted(
  edit self,
  round: Frozen<Evaluation>,
  origin: Frozen<Evaluation>?,
  scales: Scales,
) {
  require round.point.size == @history.entries, scales.size == @history.entries
  require origin is not some(from) or from.point.size == @history.entries

  @patience.note_accepted(round.mismatch, is_shortcut: origin is not none)
  if origin is some(from) {
    if has_overshot(round, from, scales) { @reach.narrow() } else { @reach.widen() }
    @history.note_accepted_shortcut()
  }

  @history.add(round, scales)
}

pub fn Predictor.note_abandoned(edit self, keep_history: Bool) {
  if not keep_history { @history.forget() }
  @reach.narrow()
}

// Returns how many carried changes are behind the step that's waiting for its answer.
pub fn Predictor.carried_behind(self, step: Step) -> Size {
  if step is :shortcut(_) { @history.carried() } else { 0 }
}

pub fn Predictor.recycle(edit self, take round: Frozen<Evaluation>) { @history.recycle(round) }

// Returns none if there's no prediction that's worth a round. If that's because the guard on totals
// refuses it, this also clears the history.
pub fn Predictor.shortcut_or_clear(
  edit self,
  from: Evaluation,
  scales: Scales,
  options: Options,
) -> List<F64>? {
  require from.point.size == @history.entries, scales.size == @history.entries
  claim if result is some(point) { point.size == scales.size and point.all(x => x.is_finite()) }
  claim if not options.keep_totals { @history.size() == old @history.size() }

  if @history.size() == 0 or @patience.is_paused() { return none }

  length = @history.correct(scales)
  if not length.is_finite() { return none }

  share = @reach.allow(length, from.mismatch)
  is_reversed = (options.forward_only or share < least_trusted_share)
    and is_backward(from, options.mixing, @history.correction(), scales)
  signed_share = if is_reversed { -share } else { share }

  @history.estimate_shortcut(signed_share, length)
  if @history.guard.refuses_shortcut(options.keep_totals) {
    @history.forget()
    return none
  }

  point = try @history.shortcut(signed_share, from, scales)
  if point != from.point { point } else { none }
}

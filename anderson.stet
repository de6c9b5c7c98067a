// Finds a vector that a model leaves unchanged, in far fewer rounds than feeding the model its own
// output would take. It predicts where recent rounds are heading (Anderson mixing), and falls back
// to a damped step when such a shortcut goes wrong.

pub module

import ./evaluation { mismatch_of }
import ./history { History }
import ./options as settings
import ./patience { Patience }
import ./reach { Reach }
import ./record as records
import ./vectors { add_multiple, largest_scaled }

pub type Options = settings.Options
pub type Block = settings.Block
pub type Fraction = settings.Fraction
pub type RoundLimit = settings.RoundLimit
pub type Safeguard = settings.Safeguard
pub type Scale = settings.Scale
pub type Tolerance = settings.Tolerance
pub type Evaluation = evaluation.Evaluation
pub type Record = records.Record
pub type Round = records.Round
pub type Step = records.Step
pub type Verdict = records.Verdict

pub data Solution {
  // The settled vector, exactly as the caller evaluated it.
  point: List<F64>,

  // What the model gave for it.
  output: List<F64>,
  mismatch: F64,
  record: Record,
}

pub type Reason = unfinished | bad_start | stalled | out_of_rounds

// The failure of a run that has no solution. `best` is the accepted point with the least mismatch.
pub data Unsettled { reason: Reason, best: Evaluation?, record: Record }

Unsettled is Shown {
  fn text(self) -> Text {
    why = match @reason {
      :unfinished => "a proposal is still waiting for its answer"
      :bad_start => "the start was rejected, or its output wasn't finite"
      :stalled => "the damped step is too short to change any entry"
      :out_of_rounds => "it reached max_rounds"
    }

    closest = if @best is some(best) { " (the least mismatch was {best.mismatch})" } else { "" }
    "not settled after {@record.rounds.size.with_noun("round", "rounds")}: {why}{closest}"
  }
}

// A call that was refused, and so changed nothing.
pub type Misuse =
  // It holds the entry's index.
  | start_not_finite(Int)
  | blocks_dont_fit
  // It holds the size that was expected, and the output's.
  | wrong_size(Int, Int)
  | finished

Misuse is Shown {
  fn text(self) -> Text {
    match self {
      :start_not_finite(index) => "entry {index} of the start isn't finite"
      :blocks_dont_fit => "the sizes of the blocks don't add up to the size of the start"
      :wrong_size(expected, found) => "the output has size {found}, but the start has {expected}"
      :finished => "the solver has finished, so there's no proposal to answer"
    }
  }
}

// Calls `model` until it leaves a point unchanged, to within the tolerance. The model returns none
// to reject a point. If it fails, then so does this call.
pub fn solve<E>(
  start: [F64],
  model: fn([F64]) -> List<F64>? fails E,
  options: Options = Options {},
) -> Solution fails Unsettled | Misuse | E {
  var solver = Solver.new(start, options)
  while solver.proposal() is some(point) {
    if model(point) is some(output) { solver.submit(output) } else { solver.reject() }
  }

  solver.solution()
}

type Status = running | settled | gave_up(Reason)

// A run that the caller drives: ask for `proposal`, answer with `submit` or `reject`, and when
// there are no more proposals, ask for `solution`.
pub type Solver {
  options: Options,
  scales: List<F64>,
  status: Status = :running,

  // The point that's waiting for an answer, and how it was made.
  pending: List<F64>,
  step: Step = :start,

  // These two are often the same point, which they then share.
  last_accepted: Frozen<Evaluation>? = none,
  best: Frozen<Evaluation>? = none,
  history: History,
  reach: Reach = Reach.new(),
  patience: Patience = Patience.new(),
  pub readonly record: Record = Record {},
}

pub fn Solver.new(start: [F64], options: Options = Options {}) -> Solver fails Misuse {
  if start.find_where(x => not x.is_finite()) is some(index) { fail :start_not_finite(index) }
  scales = settings.entry_scales(options.blocks, start.size) else fail :blocks_dont_fit
  Solver { options, scales, pending: copy start, history: History.new(options) }
}

// Returns the point to evaluate next, or none if the run is over.
pub fn Solver.proposal(self) -> [F64]? {
  if @status is :running { @pending[..] } else { none }
}

// Hands over the model's output for the proposal. One that isn't finite is treated as a rejection.
pub fn Solver.submit(edit self, take output: List<F64>) fails Misuse {
  if @status is not :running { fail :finished }
  if output.size != @pending.size { fail :wrong_size(@pending.size, output.size) }

  mismatch = mismatch_of(@pending, output, @scales) else return @retreat(:not_finite)
  if @is_beyond_safeguard(mismatch) {
    @retreat(:worsened(mismatch))
  } else {
    @accept(output, mismatch)
  }
}

// Says that the proposal is invalid, and has no output.
pub fn Solver.reject(edit self) fails Misuse {
  if @status is not :running { fail :finished }
  @retreat(:rejected)
}

pub fn Solver.solution(self) -> Solution fails Unsettled {
  reason: Reason = match @status {
    :running => :unfinished
    :gave_up(why) => why
    :settled => {
      last = @last_accepted else panic("a settled run has accepted its solution")
      return Solution {
        point: last.point,
        output: last.output,
        mismatch: last.mismatch,
        record: @record,
      }
    }
  }

  fail Unsettled { reason, best: @best.map(best => best.value), record: @record }
}

// A damped step is exempt, since a run's mismatch may have to rise before it falls. So is a
// shortcut that settles, which a safeguard below 1 could otherwise abandon.
fn Solver.is_beyond_safeguard(self, mismatch: F64) -> Bool {
  @step is :shortcut(_)
    and mismatch > @options.tolerance
    and @last_accepted is some(last)
    and mismatch > @options.safeguard * last.mismatch
}

fn Solver.accept(edit self, take output: List<F64>, mismatch: F64) {
  @record.rounds.push(Round { step: @step, verdict: :accepted(mismatch) })
  accepted = Frozen.of(Evaluation { point: replace(edit @pending, []), output, mismatch })
  if @step is :shortcut(_) and @last_accepted is some(last) {
    if accepted.has_overshot(last, @scales) { @reach.narrow() } else { @reach.widen() }
  }

  @last_accepted = accepted
  if @best is not some(best) or mismatch < best.mismatch { @best = accepted }

  if mismatch <= @options.tolerance {
    @status = :settled
    return
  }

  @patience.note_accepted(mismatch, @step is :shortcut(_))
  @history.add(accepted, @scales)
  if @shortcut_from(accepted) is some(point) {
    @propose(point, :shortcut(@history.size()))
  } else {
    @propose_damped(@options.damping)
  }
}

// Returns none if there's no prediction that's worth a round.
fn Solver.shortcut_from(edit self, from: Evaluation) -> List<F64>? {
  if @history.size() == 0 or @patience.is_paused() { return none }

  correction = @history.correction(from, @scales)
  share = @reach.allow(try largest_scaled(correction, @scales), from.mismatch)
  is_reversed = @options.forward_only and from.is_backward(@options.mixing, correction, @scales)
  var point = from.damped_step(@options.mixing)
  add_multiple(edit point, if is_reversed { -share } else { share }, correction)
  if point.all(x => x.is_finite()) and point != from.point { point } else { none }
}

// Gives up on the proposal, and goes back to the last accepted point.
fn Solver.retreat(edit self, verdict: Verdict) {
  @record.rounds.push(Round { step: @step, verdict })
  match @step {
    :start => @status = :gave_up(:bad_start)
    :damped(fraction) => @propose_damped(fraction / 2.0)
    :shortcut(_) => {
      @history.forget()
      @reach.narrow()
      @propose_damped(@options.damping)
    }
  }
}

fn Solver.propose_damped(edit self, fraction: F64) {
  from = @last_accepted else panic("only the start comes before the first accepted point")
  point = from.damped_step(fraction)
  if point == from.point {
    @status = :gave_up(:stalled)
  } else {
    @propose(point, :damped(fraction))
  }
}

fn Solver.propose(edit self, take point: List<F64>, step: Step) {
  if @record.rounds.size >= @options.max_rounds {
    @status = :gave_up(:out_of_rounds)
  } else {
    @pending = point
    @step = step
  }
}

// This folder holds a plain version of the solver, with all of today's rules and none of the
// tuning. The package has to give the same answers, to the last bit. To change what the package
// does, change this version first.

import anderson {
  Block, Misuse, Options, Reason, Record, Round, Solution, Step, Unsettled, Verdict,
}
import ./evaluation { Evaluation, mismatch_of }
import ./history { Change }
import ./predictor { Predictor }

// A point that's waiting for an answer, and how it was made.
data Proposal { point: List<F64>, step: Step }

type State = waiting(Proposal) | settled(Frozen<Evaluation>) | gave_up(Reason)

// The newest change is first.
pub data Snapshot { changes: List<Change> = [], scales: List<F64> = [], mixing: F64 = 1.0 }

// A run that the caller drives: ask for `proposal`, answer with `submit` or `reject`, and when
// there are no more proposals, ask for `solution`.
pub type Solver {
  options: Options,
  scales: List<F64>,
  state: State,

  // These two are often the same point, which they then share.
  last_accepted: Frozen<Evaluation>? = none,
  best: Frozen<Evaluation>? = none,
  predictor: Predictor,
  lengthened_steps: Int = 0,
  pub readonly record: Record = Record {},
}

pub fn Solver.new(
  start: [F64],
  options: Options = Options {},
  snapshot: Snapshot = Snapshot {},
) -> Solver fails Misuse {
  if start.find_where(x => not x.is_finite()) is some(index) { fail :start_not_finite(index) }
  scales = entry_scales(options.blocks, start.size)
  if scales.size != start.size { fail :blocks_dont_fit }
  if not snapshot.changes.is_empty() {
    if snapshot.scales.size != start.size { fail :snapshot_doesnt_fit(:size) }
    if snapshot.scales != scales { fail :snapshot_doesnt_fit(:scale) }
    if snapshot.mixing != options.mixing { fail :snapshot_doesnt_fit(:mixing) }
  }

  state: State = :waiting(Proposal { point: copy start, step: :start })
  Solver { options, scales, state, predictor: Predictor.new(start.size, options, snapshot.changes) }
}

// Returns the point to evaluate next, or none if the run is over.
pub fn Solver.proposal(self) -> [F64]? {
  if @state is :waiting(proposal) { proposal.point[..] } else { none }
}

// Hands over the model's output for the proposal. One that isn't finite is treated as a rejection.
pub fn Solver.submit(edit self, take output: List<F64>) fails Misuse {
  :waiting(Proposal { point, step }) = @state else fail :finished
  if output.size != point.size { fail :wrong_size(point.size, output.size) }

  mismatch = mismatch_of(point, output, @scales) else return @retreat(step, :not_finite)
  if step is :shortcut(_) and @is_beyond_safeguard(mismatch) {
    @retreat(step, :worsened(mismatch))
  } else {
    @accept(step, Frozen.of(Evaluation { point, output, mismatch }))
  }
}

// Says that the proposal is invalid, and has no output.
pub fn Solver.reject(edit self) fails Misuse {
  :waiting(Proposal { step, .. }) = @state else fail :finished
  @retreat(step, :rejected)
}

pub fn Solver.solution(self) -> Solution fails Unsettled {
  reason: Reason = match @state {
    :waiting(_) => :unfinished
    :gave_up(why) => why
    :settled(last) => return Solution {
      point: last.point,
      output: last.output,
      mismatch: last.mismatch,
      record: @record,
    }
  }

  best = @best.map(seen => anderson.Evaluation {
    point: seen.point,
    output: seen.output,
    mismatch: seen.mismatch,
  })

  fail Unsettled { reason, best, record: @record }
}

pub fn Solver.snapshot(self) -> Snapshot {
  Snapshot { changes: @predictor.history.changes, scales: @scales, mixing: @options.mixing }
}

// A mismatch that settles is exempt, since a safeguard below 1 could otherwise abandon the answer.
fn Solver.is_beyond_safeguard(self, mismatch: F64) -> Bool {
  mismatch > @options.tolerance
    and @last_accepted is some(last)
    and mismatch > @options.safeguard * last.mismatch
}

// Makes the proposal the point that later steps set out from.
fn Solver.accept(edit self, step: Step, take round: Frozen<Evaluation>) {
  @record_round(step, :accepted(round.mismatch))
  previous = replace(edit @last_accepted, round)
  if @best is not some(best) or round.mismatch < best.mismatch { @best = round }

  if round.mismatch <= @options.tolerance {
    @state = :settled(round)
  } else if @record.rounds.size >= @options.max_rounds {
    @state = :gave_up(:out_of_rounds)
  } else {
    @predictor.note_accepted(
      round,
      origin: if step is :shortcut(_) { previous } else { none },
      scales: @scales,
    )
    @state = match @predictor.shortcut(round, @scales, @options) {
      some(point) => :waiting(Proposal { point, step: :shortcut(@predictor.history.size()) })
      none => @propose_fresh_step(round)
    }
  }
}

// Gives up on the proposal, and goes back to the last accepted point.
fn Solver.retreat(edit self, step: Step, verdict: Verdict) {
  @record_round(step, verdict)
  if step is :shortcut(_) { @predictor.note_abandoned(@record.rounds.size, @options) }

  @state = match @last_accepted {
    none => :gave_up(:bad_start)
    some(_) if @record.rounds.size >= @options.max_rounds => :gave_up(:out_of_rounds)
    some(from) if step is :damped(failed) => propose_damped(from, failed / 2.0)
    some(from) => @propose_fresh_step(copy from)
  }
}

fn Solver.record_round(edit self, step: Step, verdict: Verdict) {
  carried = @predictor.history.changes.count(change => step is :shortcut(_) and change.is_carried)
  @record.rounds.push(Round { step, verdict, carried })
}

// A step of `damping` that would change no entry is lengthened, up to 30 times in a run.
fn Solver.propose_fresh_step(edit self, from: Frozen<Evaluation>) -> State {
  if from.damped_step(@options.damping) == from.point and @lengthened_steps < 30 {
    @lengthened_steps += 1
    propose_damped(from, 1.0)
  } else {
    propose_damped(from, @options.damping)
  }
}

fn propose_damped(from: Evaluation, fraction: F64) -> State {
  point = from.damped_step(fraction)
  if point == from.point {
    :gave_up(:stalled)
  } else {
    :waiting(Proposal { point, step: :damped(fraction) })
  }
}

fn entry_scales(blocks: [Block], size: Size) -> List<F64> {
  if blocks.is_empty() { return List.filled(size, 1.0) }
  blocks.flat_map(block => List.filled(block.size, F64(block.scale)))
}

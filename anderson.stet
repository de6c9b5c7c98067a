// Finds a vector that a model leaves unchanged, in far fewer rounds than feeding the model its own
// output would take. It predicts where recent rounds are heading (Anderson mixing), and falls back
// to a damped step when such a shortcut goes wrong.

pub module

must only panic explicitly

part proofs/two_runs

import ./evaluation { is_mismatch, is_within, mismatch_of }
import ./options as settings
import ./predictor { Predictor }
import ./record as records
import ./scales { Scales }
import ./snapshot as snapshots

pub type Options = settings.Options
pub type Block = settings.Block
pub type Fraction = settings.Fraction
pub type RoundLimit = settings.RoundLimit
pub type Safeguard = settings.Safeguard
pub type Scale = settings.Scale
pub type Tolerance = settings.Tolerance
pub type Evaluation = evaluation.Evaluation
pub type Record = records.Record
pub type Round = records.Round
pub type Step = records.Step
pub type Verdict = records.Verdict
pub type Snapshot = snapshots.Snapshot
pub type Misfit = snapshots.Misfit

pub data Solution {
  // The settled vector, exactly as the caller evaluated it.
  point: List<F64>,

  // What the model gave for it.
  output: List<F64>,
  mismatch: F64,
  record: Record,
}

pub type Reason = unfinished | bad_start | stalled | out_of_rounds

// The failure of a run that has no solution. `best` is the accepted point with the least mismatch.
pub data Unsettled { reason: Reason, best: Evaluation?, record: Record }

Unsettled is Shown {
  fn text(self) -> Text {
    why = match @reason {
      :unfinished => "a proposal is still waiting for its answer"
      :bad_start => "the start was rejected, its output wasn't finite, or its mismatch overflowed"
      :stalled => "the damped step is too short to change any entry"
      :out_of_rounds => "it reached max_rounds"
    }

    closest = if @best is some(best) { " (the least mismatch was {best.mismatch})" } else { "" }
    "not settled after {@record.rounds.size.with_noun("round", "rounds")}: {why}{closest}"
  }
}

// A call that was refused, and so changed nothing.
pub type Misuse =
  // It holds the entry's index.
  | start_not_finite(Int)
  | blocks_dont_fit
  // It holds the size that was expected, and the output's.
  | wrong_size(Int, Int)
  | finished
  | snapshot_doesnt_fit(Misfit)

Misuse is Shown {
  fn text(self) -> Text {
    match self {
      :start_not_finite(index) => "entry {index} of the start isn't finite"
      :blocks_dont_fit => "the sizes of the blocks don't add up to the size of the start"
      :wrong_size(expected, found) => "the output has size {found}, but the start has {expected}"
      :finished => "the solver has finished, so there's no proposal to answer"
      :snapshot_doesnt_fit(:size) => "the snapshot is from a run of a different size"
      :snapshot_doesnt_fit(:scale) =>
        "the snapshot is from a run that gave an entry a different scale"
      :snapshot_doesnt_fit(:mixing) => "the snapshot is from a run with a different mixing"
    }
  }
}

// Calls `model` until it leaves a point unchanged, to within the tolerance. The model returns none
// to reject a point. If it fails, then so does this call. The run begins with the snapshot's
// changes as its history.
pub fn solve<E>(
  start: [F64],
  model: fn([F64]) -> List<F64>? fails E,
  options: Options = Options {},
  snapshot: Snapshot = Snapshot.empty(),
) -> Solution fails Unsettled | Misuse | E {
  var solver = Solver.new(start, options, snapshot)
  solver.run(model)
}

// A point that's waiting for an answer, and how it was made.
data Proposal { point: List<F64>, step: Step }

type State = waiting(Proposal) | settled(Frozen<Evaluation>) | gave_up(Reason)

// A run that the caller drives: ask for `proposal`, answer with `submit` or `reject`, and when
// there are no more proposals, ask for `solution`.
pub type Solver {
  options: Options,
  scales: Scales,
  state: State,

  // These two are often the same point, which they then share.
  last_accepted: Frozen<Evaluation>? = none,
  best: Frozen<Evaluation>? = none,
  predictor: Predictor,
  pub readonly record: Record = Record {},
}
  // SPEC.md's first rule: the stored history never exceeds the chosen depth.
  claim @predictor.history.size() <= @predictor.history.depth == @options.depth
  claim if @state is :waiting(proposal) and proposal.step is :shortcut(used) {
    1 <= used == @predictor.history.size()
  }

  claim every round in @record.rounds {
    if round.step is :shortcut(used) {
      round.carried <= used <= @options.depth
    } else {
      round.carried == 0
    }
  }

  // SPEC.md's second rule: an abandoned shortcut is followed by a damped step from the last
  // accepted point. That's so all through the record, and now after a failed step of any kind. The
  // run only ends instead if it has no round left, or no damped step to take.
  claim every i in 1..@record.rounds.size {
    if @record.rounds[i - 1].is_abandoned_shortcut() {
      @record.rounds[i].step == :damped(@options.damping) or @record.rounds[i].step == :damped(1.0)
    }
  }

  claim if @state is :waiting(proposal)
      and @record.rounds.last() is some(round)
      and round.verdict is not :accepted(_) {
        proposal.step is :damped(_)
      }

  claim if @has_just_abandoned() and @record.rounds.size < @options.max_rounds {
    @last_accepted is some(last)
      and (@state is :waiting(_))
        == (last.is_moved_by(@options.damping) or @lengthened_steps() < 30)
  }

  // Every damped step sets out from the last accepted point, has the length that's due, and changes
  // an entry. It never goes past the output, and only past `damping` if that would change no entry.
  claim if @state is :waiting(proposal) and proposal.step is :damped(fraction) {
    @last_accepted is some(last)
      and last.is_damped_step(proposal.point, fraction)
      and identical(fraction, @due_fraction(last))
      and last.is_moved_by(fraction)
      and 0.0 <= fraction <= 1.0
      and (fraction <= @options.damping or not last.is_moved_by(@options.damping))
  }

  // At most 30 of them are lengthened, counting one that's waiting for its answer.
  claim @lengthened_steps() <= 30
  claim if @state is :waiting(proposal) and proposal.step.is_lengthened(@options.damping) {
    @lengthened_steps() < 30
  }

  // SPEC.md's third rule: convergence is declared only at a point that the caller evaluated. It's
  // the last round's, and has its true mismatch, which is within the tolerance. `submit` claims
  // that the point and its output are the caller's own.
  claim if @state is :settled(found) {
    @is_measured(found)
      and found.mismatch <= @options.tolerance
      and @last_verdict() is some(:accepted(mismatch))
      and identical(mismatch, found.mismatch)
  }

  // How a run begins: the first round is the start, and there's a point to go on from exactly if
  // that was accepted.
  claim if @state is :waiting(proposal) { (proposal.step is :start) == @record.rounds.is_empty() }
  claim if @state is :waiting(proposal) { (proposal.step is :start) == (@last_accepted is none) }
  claim (@last_accepted is not none) == @record.has_accepted_start()

  // How a run ends: it settles once it accepts a point within the tolerance, makes no proposal
  // beyond the limit on rounds, and only gives up for a reason that's true.
  claim if @best is some(best) and best.mismatch <= @options.tolerance { @state is :settled(_) }
  claim @record.rounds.size + Int(@state is :waiting(_)) <= @options.max_rounds
  claim if @state is :gave_up(reason) { @is_true_reason(reason) }

  // The best point: it has its true mismatch, which is the least of any accepted round.
  claim (@best is none) == (@last_accepted is none)
  claim if @best is some(best) { @is_measured(best) and @record.has_accepted(best.mismatch) }
  claim every round in @record.rounds {
    if round.verdict is :accepted(mismatch) { @best is some(best) and best.mismatch <= mismatch }
  }

  // The vectors: each has the size of the start, and none holds a NaN or an infinity.
  claim @predictor.history.entries == @scales.size
  claim if @state is :waiting(proposal) { proposal.point.size == @scales.size }
  claim if @last_accepted is some(last) { last.point.size == @scales.size }
  claim if @state is :waiting(proposal) { is_finite(proposal.point) }
  claim if @last_accepted is some(last) { is_finite(last.point) and is_finite(last.output) }

pub fn Solver.new(
  start: [F64],
  options: Options = Options {},
  snapshot: Snapshot = Snapshot.empty(),
) -> Solver fails Misuse {
  claim if succeeds {
    result.state is :waiting(first)
      and identical(first.point[..], start)
      and identical(result.options, options)
      and result.record.rounds.is_empty()
  }

  claim succeeds
    == (is_finite(start)
      and settings.entry_scales(options.blocks, start.size) is some(each)
      and snapshot.fits(each, options.mixing))
  claim if fails :start_not_finite(index) { start.get(index) is some(x) and not x.is_finite() }
  claim if fails :snapshot_doesnt_fit(misfit) {
    is_finite(start)
      and settings.entry_scales(options.blocks, start.size) is some(each)
      and snapshot.first_differs_in(misfit, each, options.mixing)
  }

  if start.find_where(x => not x.is_finite()) is some(index) { fail :start_not_finite(index) }
  scales = Scales.of(settings.entry_scales(options.blocks, start.size) else fail :blocks_dont_fit)
  if snapshot.misfit(scales, options.mixing) is some(misfit) { fail :snapshot_doesnt_fit(misfit) }

  state: State = :waiting(Proposal { point: copy start, step: :start })
  predictor = Predictor.new(scales, options, snapshot.changes)
  Solver { options, scales, state, predictor }
}

// Returns the point to evaluate next, or none if the run is over.
pub fn Solver.proposal(self) -> [F64]? {
  claim (result is not none) == (@state is :waiting(_))
  claim if result is some(point) and @state is :waiting(asked) { identical(point, asked.point[..]) }

  if @state is :waiting(proposal) { proposal.point[..] } else { none }
}

// Hands over the model's output for the proposal. One that isn't finite is treated as a rejection.
pub fn Solver.submit(edit self, take output: List<F64>) fails Misuse {
  claim succeeds == (old @state is :waiting(asked) and asked.point.size == old output.size)
  claim if fails { identical(self, old self) }
  claim if succeeds and old @state is :waiting(asked) {
    @has_recorded(old self, asked.step) and @has_judged(old self, asked, old output)
  }

  // The run settles exactly when this output is within the tolerance, and then at this point.
  claim if succeeds and old @state is :waiting(asked) {
    (@state is :settled(_))
      == is_within(asked.point, old output, @scales.each(), @options.tolerance)
  }

  claim if succeeds and old @state is :waiting(asked) and @state is :settled(found) {
    identical(found.point, asked.point) and identical(found.output, old output)
  }

  // The best point only gives way to an accepted one that's better.
  claim if succeeds {
    is_better = @last_verdict() is some(:accepted(mismatch))
      and (old @best is not some(best) or mismatch < best.mismatch)
    identical(@best, if is_better { @last_accepted } else { old @best })
  }

  claim if succeeds and @has_just_abandoned() { @has_kept_or_cleared(old self) }

  :waiting(Proposal { point, step }) = @state else fail :finished
  if output.size != point.size { fail :wrong_size(point.size, output.size) }

  mismatch = mismatch_of(point, output, @scales) else return @retreat(step, :not_finite)
  if step is :shortcut(_) and @is_beyond_safeguard(mismatch) {
    @retreat(step, :worsened(mismatch))
  } else {
    @accept(output, mismatch)
  }
}

// Says that the proposal is invalid, and has no output.
pub fn Solver.reject(edit self) fails Misuse {
  claim succeeds == (old @state is :waiting(_))
  claim if fails { identical(self, old self) }
  claim if succeeds and old @state is :waiting(asked) {
    @has_recorded(old self, asked.step)
      and @last_verdict() is some(:rejected)
      and identical(@last_accepted, old @last_accepted)
      and identical(@best, old @best)
      and @state is not :settled(_)
  }

  claim if succeeds and @has_just_abandoned() { @has_kept_or_cleared(old self) }

  :waiting(Proposal { step, .. }) = @state else fail :finished
  @retreat(step, :rejected)
}

// Has `model` answer every proposal that's left, as `solve` does. The solver is still there
// afterward, however the run ends.
pub fn Solver.run<E>(edit self, model: fn([F64]) -> List<F64>? fails E) -> Solution
    fails Unsettled | Misuse | E {
  while @proposal() is some(point) {
    decreases @options.max_rounds - @record.rounds.size

    if model(point) is some(output) { @submit(output) } else { @reject() }

    // Leaving from here lets the prover see that a solution comes from the model's last call.
    if @proposal() is none { break }
  }

  @solution()
}

pub fn Solver.solution(self) -> Solution fails Unsettled {
  claim succeeds == (@state is :settled(_))
  claim if succeeds and @state is :settled(found) {
    identical(result.point, found.point)
      and identical(result.output, found.output)
      and identical(result.mismatch, found.mismatch)
      and identical(result.record, @record)
  }

  claim if fails Unsettled { reason, best, record } {
    @is_true_reason(reason)
      and identical(best, @best.map(kept => kept.value))
      and identical(record, @record)
  }

  reason: Reason = match @state {
    :waiting(_) => :unfinished
    :gave_up(why) => why
    :settled(last) => return Solution {
      point: last.point,
      output: last.output,
      mismatch: last.mismatch,
      record: @record,
    }
  }

  fail Unsettled { reason, best: @best.map(best => best.value), record: @record }
}

// Returns a copy of the changes that are stored now, for other runs to start from.
pub fn Solver.snapshot(self) -> Snapshot {
  claim result.size() == @predictor.history.size() <= @options.depth
  claim result.is_from(@scales, @options.mixing)

  Snapshot.of(@predictor.history.changes(), @scales, @options.mixing)
}

// A mismatch that settles is exempt, since a safeguard below 1 could otherwise abandon the answer.
fn Solver.is_beyond_safeguard(self, mismatch: F64) -> Bool {
  mismatch > @options.tolerance
    and @last_accepted is some(last)
    and mismatch > @options.safeguard * last.mismatch
}

// Makes the proposal the point that later steps set out from.
fn Solver.accept(edit self, take output: List<F64>, mismatch: F64) {
  proved require @state is :waiting(_) and output.size == @scales.size and is_finite(output)
  proved require @state is :waiting(asked)
    and is_mismatch(mismatch, asked.point, output, @scales.each())

  // The point is moved out of the state, which every path below sets again.
  :waiting(Proposal { point, step }) = replace(edit @state, :gave_up(:unfinished)) else never
  round = Frozen.of(Evaluation { point, output, mismatch })
  @record.rounds.push(Round {
    step,
    verdict: :accepted(round.mismatch),
    carried: @predictor.carried_behind(step),
  })

  previous = replace(edit @last_accepted, round)
  if @best is not some(best) or round.mismatch < best.mismatch { @best = round }

  if round.mismatch <= @options.tolerance {
    @state = :settled(round)
  } else if @record.rounds.size >= @options.max_rounds {
    @state = :gave_up(:out_of_rounds)
  } else {
    @predictor.note_accepted(
      round,
      origin: if step is :shortcut(_) { previous } else { none },
      scales: @scales,
    )
    @state = match @predictor.shortcut_or_clear(round, @scales, @options) {
      some(next) => :waiting(Proposal { point: next, step: :shortcut(@predictor.history.size()) })
      none => propose_fresh_step(round, @options.damping, @record)
    }

    // The best round is still needed, so recycling that one would copy it.
    if take previous is some(spent) and @best is some(best) and spent.mismatch > best.mismatch {
      @predictor.recycle(spent)
    }
  }
}

// Gives up on the proposal, and goes back to the last accepted point.
fn Solver.retreat(edit self, step: Step, verdict: Verdict) {
  proved require @state is :waiting(proposal) and identical(proposal.step, step)
  proved require verdict is not :accepted(_)

  @record.rounds.push(Round { step, verdict, carried: @predictor.carried_behind(step) })
  if step is :shortcut(_) {
    // In round 2, only the snapshot can be at fault, so the run goes on as if it had had none.
    // That outranks `keep_history`, unless no round is left to go on with.
    if @record.rounds.size == 2 and @options.max_rounds > 2 and @last_accepted is some(start) {
      @predictor = Predictor.after_start(start, @scales, @options)
    } else {
      @predictor.note_abandoned(@options.keep_history)
    }
  }

  prove if step is :damped(failed) { 0.0 <= failed / 2.0 <= failed }

  @state = match @last_accepted {
    none => :gave_up(:bad_start)
    some(_) if @record.rounds.size >= @options.max_rounds => :gave_up(:out_of_rounds)
    some(from) if step is :damped(failed) => propose_damped(from, failed / 2.0)
    some(from) => propose_fresh_step(from, @options.damping, @record)
  }
}

// Rounds are costly, so a run that only moves by lengthened steps has to end early.
const max_lengthened_steps = 30

// Proposes a step of `damping`, or a whole step if rounding would undo that one.
fn propose_fresh_step(from: Evaluation, damping: Fraction, record: Record) -> State {
  state = propose_damped(from, damping)
  if state is :waiting(_) { return state }

  whole_steps = record.rounds.count(round => round.step == :damped(1.0))
  if damping < 1.0 and whole_steps >= max_lengthened_steps { return :gave_up(:stalled) }

  // Some entry differs from its output. If the two are within a factor of 2 then their difference
  // is exact, and otherwise it's too large to round away. The prover can't follow that.
  :waiting(whole) = propose_damped(from, 1.0) else panic("a whole step always changes an entry")
  :waiting(whole)
}

fn propose_damped(from: Evaluation, fraction: F64) -> State {
  point = from.damped_step(fraction)
  if point == from.point {
    :gave_up(:stalled)
  } else {
    :waiting(Proposal { point, step: :damped(fraction) })
  }
}

// The claims are written in terms of these definitions.

spec fn is_finite(xs: [F64]) -> Bool {
  every x in xs { x.is_finite() }
}

spec fn Solver.last_verdict(self) -> Verdict? { @record.rounds.last()?.verdict }

spec fn Solver.is_measured(self, round: Evaluation) -> Bool {
  is_mismatch(round.mismatch, round.point, round.output, @scales.each())
}

// At most one reason is true at a time.
spec fn Solver.is_true_reason(self, reason: Reason) -> Bool {
  is_over = @state is not :waiting(_)
  count = @record.rounds.size
  match reason {
    :unfinished => not is_over
    :bad_start => is_over and count == 1 and not @record.has_accepted_start()
    :out_of_rounds => is_over and count == @options.max_rounds and @record.has_accepted_start()
    :stalled => is_over
      and count < @options.max_rounds
      and @last_accepted is some(last)
      and match @record.halved_fraction() {
        some(halved) => not last.is_moved_by(halved)
        none => not last.is_moved_by(@options.damping) and @lengthened_steps() == 30
      }
  }
}

// How far a damped step from this point would go now: half as far as one that has just failed, or
// else `damping`, or the whole way if that would change no entry.
spec fn Solver.due_fraction(self, from: Evaluation) -> F64 {
  @record.halved_fraction()
    else if from.is_moved_by(@options.damping) { @options.damping } else { 1.0 }
}

spec fn Solver.lengthened_steps(self) -> Int {
  @record.rounds.count(round => round.step.is_lengthened(@options.damping))
}

// The record has gained one round, for this step, and the settings are as they were.
spec fn Solver.has_recorded(self, before: Solver, step: Step) -> Bool {
  count = before.record.rounds.size
  @record.rounds.size == count + 1
    and identical(@record.rounds[..count], before.record.rounds[..])
    and identical(@record.rounds[count].step, step)
    and identical(@options, before.options)
    and identical(@scales, before.scales)
}

// The newest verdict is the right one for this output, and only an accepted point is kept.
spec fn Solver.has_judged(self, before: Solver, asked: Proposal, output: [F64]) -> Bool {
  match @last_verdict() {
    some(:accepted(mismatch)) => is_mismatch(mismatch, asked.point, output, @scales.each())
      and not before.must_abandon(asked.step, mismatch)
      and @last_accepted is some(last)
      and identical(last.point, asked.point)
      and identical(last.output[..], output)
      and identical(last.mismatch, mismatch)
    some(:worsened(mismatch)) => is_mismatch(mismatch, asked.point, output, @scales.each())
      and before.must_abandon(asked.step, mismatch)
      and identical(@last_accepted, before.last_accepted)
    some(:not_finite) => not is_within(asked.point, output, @scales.each(), F64.max_value())
      and identical(@last_accepted, before.last_accepted)
    some(:rejected) | none => false
  }
}

spec fn Solver.has_just_abandoned(self) -> Bool {
  @record.rounds.last() is some(round) and round.is_abandoned_shortcut()
}

// The history is just as it was if `keep_history` is on, unless the run goes on from round 2.
// Otherwise it's empty.
spec fn Solver.has_kept_or_cleared(self, before: Solver) -> Bool {
  if @options.keep_history and not (@record.rounds.size == 2 and @state is :waiting(_)) {
    identical(@predictor.history, before.predictor.history)
  } else {
    @predictor.history.size() == 0
  }
}

spec fn Solver.must_abandon(self, step: Step, mismatch: F64) -> Bool {
  step is :shortcut(_)
    and @last_accepted is some(last)
    and mismatch > @options.safeguard * last.mismatch
    and mismatch > @options.tolerance
}

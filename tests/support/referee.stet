// Checks a run against the rules in NOTES.md, from outside and at any size. It shares no arithmetic
// with the package. It fails in place of using `expect`, so that a built program can use it too.

import anderson {
  Block, Evaluation, Options, Reason, Record, Round, Snapshot, Solution, Solver, Step, Unsettled,
  Verdict,
}

pub data Broken { rule: Text, rounds_answered: Size }

// Runs a model to the end, and checks each round. The model is also given the round's number.
pub fn check_run(start: [F64], options: Options, model: fn([F64], Size) -> List<F64>?) -> Record {
  check_run_from(Snapshot.empty(), start, options, model).record
}

// Returns the solver as it is at the end of the run.
pub fn check_run_from(
  snapshot: Snapshot,
  start: [F64],
  options: Options,
  model: fn([F64], Size) -> List<F64>?,
) -> Solver {
  var referee = Referee.new(start, options, snapshot)
  while referee.solver.proposal() is some(point) {
    referee.answer(model(point, referee.rounds.size))
  }

  referee.solver
}

pub type Referee {
  pub readonly solver: Solver,
  start: List<F64>,
  options: Options,
  scales: List<F64>,

  // These are the referee's own account of the run.
  rounds: List<Round> = [],
  last_accepted: Evaluation? = none,
  best: Evaluation? = none,
  lengthened: Int = 0,

  // At most this many carried changes are left.
  carried: Size,
}

pub fn Referee.new(
  start: [F64],
  options: Options,
  snapshot: Snapshot = Snapshot.empty(),
) -> Referee {
  scales = scales_of(options.blocks, start.size)
  solver = Solver.new(start, options, snapshot)
  referee = Referee { solver, start, options, scales, carried: snapshot.size() }
  referee.check_outcome()
  referee
}

pub fn scales_of(blocks: [Block], size: Size) -> List<F64> {
  if blocks.is_empty() { return List.filled(size, 1.0) }
  blocks.flat_map(block => List.filled(block.size, F64(block.scale)))
}

// Gives the solver an output, or none to reject its proposal, and checks what it makes of that.
pub fn Referee.answer(edit self, answer: List<F64>?) {
  point = copy (@solver.proposal() else panic("the run is over"))
  if answer is some(output) { @solver.submit(output) } else { @solver.reject() }
  @check(@solver.record.rounds.size == @rounds.size + 1, "each answer adds one round")

  Round { step, carried, .. } = copy @solver.record.rounds[@rounds.size]
  @check(point.all(x => x.is_finite()), "a proposal is finite")
  @check(@is_allowed(step, point), "a proposal is a step that the rules allow")
  @check(@could_have_carried(step, carried), "a step's changes are carried, or the run's own")

  if step is :damped(_) and @failed_step() is not some(:damped(_)) and @must_lengthen() {
    @lengthened += 1
  }

  verdict = @verdict_on(step, point, answer)
  @rounds.push(Round { step, verdict, carried })
  if step is :shortcut(_) {
    @carried = if @clears_history(@rounds.size - 1) { 0 } else { carried }
  }

  if verdict is :accepted(mismatch) and answer is some(output) {
    @last_accepted = Evaluation { point, output, mismatch }
    if @best is not some(best) or mismatch < best.mismatch { @best = @last_accepted }
  }

  @check_outcome()
}

fn Referee.is_allowed(self, step: Step, point: [F64]) -> Bool {
  from = @last_accepted else return step == :start and point == @start
  point != from.point and match step {
    :start => false
    :damped(fraction) => fraction == @due_fraction() and is_damped_step(point, from, fraction)
    :shortcut(used) => @failed_step() is none and 1 <= used <= @options.depth
  }
}

fn Referee.could_have_carried(self, step: Step, carried: Size) -> Bool {
  :shortcut(used) = step else return carried == 0
  carried <= min(used, @carried) and used - carried <= @changes_seen()
}

fn is_damped_step(point: [F64], from: Evaluation, fraction: F64) -> Bool {
  every i in 0..from.point.size {
    (point[i] - moved(from, i, fraction)).abs()
      <= 1e-15 * max(from.point[i].abs(), from.output[i].abs())
  }
}

fn moved(from: Evaluation, index: Size, fraction: F64) -> F64 {
  from.point[index] + fraction * (from.output[index] - from.point[index])
}

// Returns the last round's step, if it wasn't accepted.
fn Referee.failed_step(self) -> Step? {
  round = try @rounds.last()
  if round.verdict is :accepted(_) { none } else { round.step }
}

fn Referee.due_fraction(self) -> F64 {
  if @failed_step() is some(:damped(fraction)) { return fraction / 2.0 }
  if @must_lengthen() { 1.0 } else { @options.damping }
}

// Whether a step of `damping` would change no entry, with fewer than 30 lengthened so far.
fn Referee.must_lengthen(self) -> Bool { not @can_move(@options.damping) and @lengthened < 30 }

fn Referee.can_move(self, fraction: F64) -> Bool {
  @last_accepted is some(last)
    and any i in 0..last.point.size { moved(last, i, fraction) != last.point[i] }
}

// Counts the accepted rounds since the start, or since the history was last cleared.
fn Referee.changes_seen(self) -> Int {
  var count = 0
  for i in 1..@rounds.size {
    if @rounds[i].verdict is :accepted(_) { count += 1 } else if @clears_history(i) { count = 0 }
  }

  count
}

// Whether no later proposal may use the changes from before the round with this index.
fn Referee.clears_history(self, index: Size) -> Bool {
  @rounds[index].is_abandoned_shortcut() and (not @options.keep_history or index == 1)
}

// Says what should become of a round, going by the spec's words.
fn Referee.verdict_on(self, step: Step, point: [F64], answer: List<F64>?) -> Verdict {
  output = answer else return :rejected
  var mismatch = 0.0
  for i, scale in @scales {
    change = (output[i] - point[i]).abs() / scale
    if not change.is_finite() { return :not_finite }
    if change > mismatch { mismatch = change }
  }

  is_worse = step is :shortcut(_)
    and @last_accepted is some(last)
    and mismatch > max(@options.safeguard * last.mismatch, @options.tolerance)
  if is_worse { :worsened(mismatch) } else { :accepted(mismatch) }
}

// Says why the run should have no solution now, or returns none if it should have one.
fn Referee.reason(self) -> Reason? {
  if @rounds.is_empty() { return :unfinished }
  last = @last_accepted else return :bad_start
  if last.mismatch <= @options.tolerance { return none }
  if @rounds.size == @options.max_rounds { return :out_of_rounds }

  if @can_move(@due_fraction()) or @has_shortcut_to_try() { :unfinished } else { :stalled }
}

// No rule says when there's a shortcut, except that none follows a failed round.
fn Referee.has_shortcut_to_try(self) -> Bool {
  @failed_step() is none and @solver.proposal() is not none
}

fn Referee.check_outcome(self) {
  record = Record { rounds: @rounds }
  reason = @reason()
  @check(@solver.record == record, "the record says what became of each round")
  @check((@solver.proposal() is not none) == (reason == :unfinished), "a run goes on while it can")

  solution = @solver.solution() catch Unsettled(failure) {
    @check(failure.reason == reason, "a failure gives the true reason")
    @check(failure.best == @best and failure.record == record, "a failure reports the run")
    return
  }

  @check(reason is none, "a run only settles within the tolerance")
  Evaluation { point, output, mismatch } = @last_accepted else panic("it has just settled")
  @check(solution == Solution { point, output, mismatch, record }, "a solution is the last round")
}

fn Referee.check(self, holds: Bool, rule: Str) {
  if not holds { fail Broken { rule, rounds_answered: @rounds.size } }
}

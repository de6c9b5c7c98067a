// The rules in NOTES.md, checked from outside against callers who answer anything at all.

import anderson { Block, Fraction, Options, Round, Snapshot, Solver, Unsettled, solve }
import math
import random
import ./support/callers { Caller, ordinary_chain, pick }
import ./support/referee { Referee, check_run, check_run_from }

type Answer =
  | reject
  // The output is the proposal, moved by these quarters of each scale.
  | nudge(i8, i8)
  // The output is that of a contraction, which lets a useful history build up.
  | contract
  | anything(F64, F64)

const scales = [1.0, 64.0]

fn output_for(answer: Answer, x: [F64]) -> List<F64>? {
  match answer {
    :reject => none
    :nudge(a, b) => [x[0] + F64(a) / 4.0 * scales[0], x[1] + F64(b) / 4.0 * scales[1]]
    :contract => [0.9 * x[0] + x[1].sin() / 64.0, 0.5 * x[1] + x[0] + 64.0]
    :anything(a, b) => [a, b]
  }
}

fn check_answers(answers: [Answer], options: Options) {
  var referee = Referee.new([1.0, -2.0], options)
  for answer in answers {
    point = referee.solver.proposal() else break
    referee.answer(output_for(answer, point))
  }
}

fn options_with(depth: u8, safeguard: F64, damping: Fraction) -> Options {
  blocks = [Block { size: 1, scale: scales[0] }, Block { size: 1, scale: scales[1] }]
  Options { depth: depth % 4, safeguard, damping, blocks, max_rounds: 60 }
}

test "the rules hold whatever the caller answers" (
  answers: List<Answer>,
  depth: u8,
  damping: Fraction,
) {
  options = Options {
    ..options_with(depth, each(0.5, 2.0), damping),
    keep_history: each(false, true),
  }

  expect check_answers(answers, options) succeeds
}

// Generated lists are short and end early, so this one draws long runs that are mostly sensible.
test "the rules hold through a long run" (seed: u64, depth: u8, forward_only: Bool) {
  var rng = random.new(seed)
  answers = List.filled_by(70, _ => match rng.below(20) {
    0 | 1 => Answer.reject
    2 | 3 | 4 => :nudge(i8(rng.between(1, 9)), i8(rng.between(-9, 9)))
    5 => :anything(10.0.powi(rng.between(-320, 320)), -(10.0.powi(rng.between(-320, 320))))
    else => :contract
  })

  options = Options {
    ..options_with(depth, each(0.5, 2.0), 0.5),
    forward_only,
    keep_history: each(false, true),
  }

  expect check_answers(answers, options) succeeds
}

// The runs above seldom stall, since that takes some fifty failures in a row.
test "the rules hold until a run stalls, or is out of rounds at about that time" {
  answers = List.filled(each(1..=4), Answer.contract)
    + List.filled(70, each(Answer.reject, :anything(0.0, F64.nan())))
  options = Options { ..options_with(2, 2.0, each(1.0, 1e-3, 1e-30)), max_rounds: each(40..70) }
  expect check_answers(answers, options) succeeds
}

// Every output is a few rounding steps from its proposal, so a damped step often changes no entry.
test "the rules hold for a caller who stays within rounding of each proposal" (
  seed: u64,
  damping: Fraction,
) {
  var rng = random.new(seed)
  start = List.filled_by(1 + rng.below(3), _ => pick(edit rng, [1.0, -3e8, 1e-300, 7e300]))
  options = Options { tolerance: 0.0, damping, depth: each(0, 3), max_rounds: 150 }
  expect check_run(start, options, (point, _) => match rng.below(12) {
    0 | 1 => none
    2 => point.map(x => x * (1.0 + 100.0 * F64.epsilon()))
    else => point.map(x => x * (1.0 + pick(edit rng, [-1.0, 1.0, 2.0]) * F64.epsilon()))
  }) succeeds
}

test "damped steps alone reach the answer, even if the tolerance is finer than rounding" {
  var referee = Referee.new([0.0], Options { depth: 0, damping: 0.25, tolerance: 0.0 })
  while referee.solver.proposal() is not none { referee.answer([1.0]) }
  expect referee.solver.solution().point == [1.0]
}

test "of two points with the same mismatch, the earlier is the best" {
  var referee = Referee.new([0.0], Options {})
  referee.answer([2.0])
  referee.answer([3.0])
  expect referee.solver.solution() fails Unsettled { best: some(best), .. } and best.point == [0.0]
}

fn check_random_run(seed: u64, size: Size, depth: Size) {
  var caller = Caller.new(seed, size, max_rounds: 50)
  options = Options { ..caller.options, depth }
  _ = check_run(List.filled(size, 0.0), options, (point, _) => caller.answer(point))
}

// The store for large histories takes over at 64 entries, or at a depth of 13.
test "the rules hold for a random caller, in either store" (seed: u64, size: u16, depth: u8) {
  entries = each(1 + size % 63, 64 + size % 300)
  expect check_random_run(seed, entries, each(depth % 13, 13 + depth % 30)) succeeds
}

test "the rules hold for runs that each start from the last one's snapshot" (seed: u64, size: u16) {
  start = List.filled(each(1 + size % 63, 64 + size % 300), 0.0)
  var caller = Caller.new(seed, start.size, max_rounds: 20), snapshot = Snapshot.empty()
  for _ in 0..3 {
    options = copy caller.options
    snapshot =
      check_run_from(snapshot, start, options, (point, _) => caller.answer(point)).snapshot()
    expect snapshot.size() <= options.depth
    caller.move_on()
  }
}

// Returns the snapshot of one of the caller's runs, and moves the caller on to the next.
fn earlier_snapshot(edit caller: Caller, start: [F64]) -> Snapshot {
  var earlier = Solver.new(start, Options { ..caller.options, depth: 30, redundancy: 1e-6 })
  _ = earlier.run(point => caller.answer(point)) catch Unsettled(_) {}
  caller.move_on()
  earlier.snapshot()
}

test "an abandoned second round costs just that round" (seed: u64, size: u8) {
  start = List.filled(1 + size % 100, 0.0)
  var caller = Caller.new(seed, start.size, max_rounds: 30)
  snapshot = earlier_snapshot(edit caller, start)
  var fresh = Solver.new(start, Options { ..caller.options, max_rounds: 30 })
  var stale = Solver.new(start, Options { ..caller.options, max_rounds: 31 }, snapshot)
  while fresh.proposal() is some(point) {
    if stale.record.rounds.size == 1 {
      if each(true, false) { stale.reject() } else { stale.submit(point.map(_ => F64.nan())) }
      if not stale.record.rounds[1].is_abandoned_shortcut() { return }
    }

    expect stale.proposal()?.map(x => x.bits()) == point.map(x => x.bits())
    if caller.answer(point) is some(output) {
      fresh.submit(output)
      stale.submit(output)
    } else {
      fresh.reject()
      stale.reject()
    }
  }

  expect stale.proposal() is none
}

fn Solver.answer(edit self, answer: List<F64>?) {
  if answer is some(output) { @submit(output) } else { @reject() }
}

fn Solver.proposed_bits(self) -> List<u64>? { @proposal()?.map(x => x.bits()) }

fn Solver.last_was_abandoned(self) -> Bool {
  @record.rounds.last() is some(round) and round.is_abandoned_shortcut()
}

test "keep_history changes no proposal until a shortcut is abandoned" (seed: u64, size: u8) {
  start = List.filled(1 + size % 100, 0.0)
  var caller = Caller.new(seed, start.size, max_rounds: 30)
  snapshot = if each(true, false) { earlier_snapshot(edit caller, start) } else { Snapshot.empty() }
  var on = Solver.new(start, Options { ..caller.options, keep_history: true }, snapshot)
  var off = Solver.new(start, Options { ..caller.options, keep_history: false }, snapshot)
  while not off.last_was_abandoned() and off.proposal() is some(point) {
    answer = caller.answer(point)
    on.answer(answer)
    off.answer(answer)
    expect on.proposed_bits() == off.proposed_bits()
  }
}

test "keep_totals changes no proposal until a shortcut is refused for a total" (
  seed: u64,
  size: u8,
) {
  start = List.filled(1 + size % 100, 0.0)
  var caller = Caller.new(seed, start.size, max_rounds: 30)
  snapshot = if each(true, false) { earlier_snapshot(edit caller, start) } else { Snapshot.empty() }
  var on = Solver.new(start, Options { ..caller.options, keep_totals: true }, snapshot)
  var off = Solver.new(start, Options { ..caller.options, keep_totals: false }, snapshot)
  while off.proposal() is some(point) {
    answer = caller.answer(point)
    on.answer(answer)
    off.answer(answer)

    // A refusal shows as a history that only one of them has cleared.
    if on.snapshot().size() == 0 and off.snapshot().size() > 0 { return }
    expect on.proposed_bits() == off.proposed_bits() and on.snapshot() == off.snapshot()
  }
}

test "an abandoned shortcut's output makes no difference, and kept changes stay as they were" (
  seed: u64,
  size: u8,
) {
  start = List.filled(1 + size % 100, 0.0)
  var caller = Caller.new(seed, start.size, max_rounds: 30)
  snapshot = if each(true, false) { earlier_snapshot(edit caller, start) } else { Snapshot.empty() }
  var told = Solver.new(start, caller.options, snapshot), untold = copy told
  while told.proposal() is some(point) {
    (answer, before) = (caller.answer(point), told.snapshot())
    told.answer(answer)
    untold.answer(if told.last_was_abandoned() { none } else { answer })
    expect told.proposed_bits() == untold.proposed_bits()
    if told.last_was_abandoned() {
      starts_over = told.record.rounds.size == 2 and told.proposal() is not none
      is_kept = caller.options.keep_history and not starts_over
      expect if is_kept { told.snapshot() == before } else { told.snapshot().size() == 0 }
    }
  }
}

test "solve makes the run that the referee checked, whatever the options" (seed: u64, size: u8) {
  start = List.filled_by(1 + size % 20, i => F64(i))
  caller = Caller.new(seed, start.size, max_rounds: 30)
  var first = copy caller, second = copy caller
  checked = check_run(start, caller.options, (point, _) => first.answer(point))
  solution = solve(start, point => second.answer(point), caller.options) catch Unsettled(failure) {
    expect failure.record == checked
    return
  }

  expect solution.record == checked
}

test "a history fills to its depth and no further, and again after an abandoned shortcut" {
  (size, depth) = (each(63, 64, 200), each(1, 12, 13, 25))
  chain = ordinary_chain(List.filled(size, 1.0))
  rejected = depth + 8
  options = Options { depth, tolerance: 0.0, safeguard: F64.infinity(), max_rounds: 2 * rejected }
  record = check_run(List.filled(size, 0.0), options, (point, round) => if round == rejected {
    none
  } else {
    chain.round(point)
  })

  expect record.rounds[rejected] == Round { step: :shortcut(depth), verdict: :rejected }
  expect record.rounds[rejected + 1..].any(round => round.step == :shortcut(depth))
}

// Value iteration for a random decision process. It has kinks, and exactly one fixed point.
test "a contraction always settles, and sooner than by damped steps alone" (seed: u64, size: u8) {
  var rng = random.new(seed)
  states = 1 + Int(size) % 12
  rewards = List.filled_by(2 * states, _ => rng.normal())
  chances = List.filled_by(2 * states, _ => {
    weights = List.filled_by(states, _ => rng.float().powi(8) + 1e-9)
    weights.map(weight => weight / math.sum(weights))
  })

  start = List.filled(states, 0.0)
  fast = solve(start, values => improved(values, rewards, chances))
  slow = solve(start, values => improved(values, rewards, chances), Options { depth: 0 })
  expect every i in 0..states { (fast.point[i] - slow.point[i]).abs() <= 2.0 * 1e-8 / 0.05 }
  expect fast.record.rounds.size * 3 < slow.record.rounds.size
}

fn improved(values: [F64], rewards: [F64], chances: [List<F64>]) -> List<F64> {
  worths = List.filled_by(rewards.size, i => rewards[i] + 0.95 * math.dot(chances[i], values))
  List.filled_by(values.size, i => max(worths[2 * i], worths[2 * i + 1]))
}

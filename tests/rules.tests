// The rules in NOTES.md, checked from outside against callers who answer anything at all.

import anderson { Block, Fraction, Options, Round, Solver, Unsettled, Verdict, solve }
import math
import random

type Answer =
  | reject
  // The output is the proposal, moved by these quarters of each scale.
  | nudge(i8, i8)
  // The output is that of a contraction, which lets a useful history build up.
  | contract
  | anything(F64, F64)

data Seen { point: List<F64>, output: List<F64>, mismatch: F64 }

const scales = [1.0, 64.0]

fn output_for(answer: Answer, x: [F64]) -> List<F64>? {
  match answer {
    :reject => none
    :nudge(a, b) => [x[0] + F64(a) / 4.0 * scales[0], x[1] + F64(b) / 4.0 * scales[1]]
    :contract => [0.9 * x[0] + x[1].sin() / 64.0, 0.5 * x[1] + x[0] + 64.0]
    :anything(a, b) => [a, b]
  }
}

// Says what should become of a round, going by the spec's words.
fn expected_verdict(point: [F64], answer: List<F64>?, allowed: F64) -> Verdict {
  output = answer else return :rejected
  changes = [(output[0] - point[0]).abs() / scales[0], (output[1] - point[1]).abs() / scales[1]]
  if changes.any(change => not change.is_finite()) { return :not_finite }

  mismatch = max(changes[0], changes[1])
  if mismatch > allowed { :worsened(mismatch) } else { :accepted(mismatch) }
}

fn is_damped_step(point: [F64], from: Seen, fraction: F64) -> Bool {
  every i in 0..2 {
    (point[i] - (from.point[i] + fraction * (from.output[i] - from.point[i]))).abs()
      <= 1e-15 * max(from.point[i].abs(), from.output[i].abs())
  }
}

fn check_run(answers: [Answer], options: Options) {
  var solver = Solver.new([1.0, -2.0], options), accepted = List<Seen>()

  // This is set while the next step has to be damped.
  var owed_fraction: F64? = none
  for index, answer in answers {
    proposal = solver.proposal() else break
    point = copy proposal
    expect index < options.max_rounds and point.all(x => x.is_finite())

    output = output_for(answer, point)
    if output is some(given) { solver.submit(given) } else { solver.reject() }
    expect solver.record.rounds.size == index + 1
    Round { step, verdict } = copy solver.record.rounds[index]
    if owed_fraction is some(fraction) { expect step == :damped(fraction) }

    var allowed = F64.infinity()
    match step {
      :start => expect index == 0 and point == [1.0, -2.0]
      :damped(fraction) =>
        expect accepted.last() is some(from) and is_damped_step(point, from, fraction)
      :shortcut(used) => {
        expect 1 <= used <= options.depth
        allowed = max(options.safeguard * accepted[accepted.size - 1].mismatch, options.tolerance)
      }
    }

    expect verdict == expected_verdict(point, output, allowed)
    if verdict is :accepted(mismatch) and output is some(given) {
      accepted.push(Seen { point, output: given, mismatch })
      owed_fraction = none
    } else {
      owed_fraction = if step is :damped(fraction) { fraction / 2.0 } else { options.damping }
    }
  }

  check_ending(solver, accepted, options)
}

fn check_ending(solver: Solver, accepted: [Seen], options: Options) {
  settled = accepted.first_where(seen => seen.mismatch <= options.tolerance)
  solution = solver.solution() catch Unsettled(failure) {
    expect settled is none
    expect (failure.reason == :unfinished) == (solver.proposal() is not none)
    expect failure.best?.point == accepted.min_by(seen => seen.mismatch)?.point
    if failure.reason == :out_of_rounds { expect failure.record.rounds.size == options.max_rounds }
    return
  }

  expect settled is some(seen) and solution.point == seen.point and solution.output == seen.output
}

fn options_with(depth: u8, safeguard: F64, damping: Fraction) -> Options {
  blocks = [Block { size: 1, scale: scales[0] }, Block { size: 1, scale: scales[1] }]
  Options { depth: depth % 4, safeguard, damping, blocks, max_rounds: 60 }
}

test "the rules hold whatever the caller answers" (
  answers: List<Answer>,
  depth: u8,
  damping: Fraction,
) {
  check_run(answers, options_with(depth, each(0.5, 2.0), damping))
}

// Generated lists are short and end early, so this one draws long runs that are mostly sensible.
test "the rules hold through a long run" (seed: u64, depth: u8, forward_only: Bool) {
  var rng = random.new(seed)
  answers = List.filled_by(70, _ => match rng.below(20) {
    0 | 1 => Answer.reject
    2 | 3 | 4 => :nudge(i8(rng.between(1, 9)), i8(rng.between(-9, 9)))
    5 => :anything(10.0.powi(rng.between(-320, 320)), -(10.0.powi(rng.between(-320, 320))))
    else => :contract
  })

  check_run(answers, Options { ..options_with(depth, each(0.5, 2.0), 0.5), forward_only })
}

// Value iteration for a random decision process. It has kinks, and exactly one fixed point.
test "a contraction always settles, and sooner than by damped steps alone" (seed: u64, size: u8) {
  var rng = random.new(seed)
  states = 1 + Int(size) % 12
  rewards = List.filled_by(2 * states, _ => rng.normal())
  chances = List.filled_by(2 * states, _ => {
    weights = List.filled_by(states, _ => rng.float().powi(8) + 1e-9)
    weights.map(weight => weight / math.sum(weights))
  })

  start = List.filled(states, 0.0)
  fast = solve(start, values => improved(values, rewards, chances))
  slow = solve(start, values => improved(values, rewards, chances), Options { depth: 0 })
  expect every i in 0..states { (fast.point[i] - slow.point[i]).abs() <= 2.0 * 1e-8 / 0.05 }
  expect fast.record.rounds.size * 3 < slow.record.rounds.size
}

fn improved(values: [F64], rewards: [F64], chances: [List<F64>]) -> List<F64> {
  worths = List.filled_by(rewards.size, i => rewards[i] + 0.95 * math.dot(chances[i], values))
  List.filled_by(values.size, i => max(worths[2 * i], worths[2 * i + 1]))
}

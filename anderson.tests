fn Solver.next_step(self) -> Step? {
  if @state is :waiting(proposal) { proposal.step } else { none }
}

fn expect_proposal(solver: Solver, expected: [F64]) {
  expect solver.proposal() is some(point) and point == expected
}

test "the start is evaluated first, and a damped step follows" {
  var solver = Solver.new([0.0, 8.0], Options { damping: 0.25 })
  expect_proposal(solver, [0.0, 8.0])
  solver.submit([4.0, 0.0])
  expect_proposal(solver, [1.0, 6.0])
  expect solver.record.rounds == [Round { step: :start, verdict: :accepted(8.0) }]
  expect solver.solution() fails Unsettled { reason: :unfinished, .. }
}

test "the solution is the point that was evaluated, and not its output" {
  var solver = Solver.new([1.0], Options { tolerance: 0.25 })
  solver.submit([1.25])
  expect solver.proposal() is none
  solution = solver.solution()
  expect solution.point == [1.0] and solution.output == [1.25] and solution.mismatch == 0.25
}

test "an empty vector settles once it has been evaluated" {
  var solver = Solver.new([])
  expect solver.solution() fails Unsettled { reason: :unfinished, .. }
  solver.submit([])
  expect solver.solution().point.is_empty()
}

test "a damped step that fails is halved, until one is accepted" {
  var solver = Solver.new([0.0])
  solver.submit([8.0])
  solver.reject()
  expect_proposal(solver, [2.0])
  solver.submit([each(F64.nan(), F64.infinity(), -F64.infinity())])
  expect_proposal(solver, [1.0])
  solver.submit([21.0])
  expect solver.record.rounds[1..] == [
    Round { step: :damped(0.5), verdict: :rejected },
    Round { step: :damped(0.25), verdict: :not_finite },
    Round { step: :damped(0.125), verdict: :accepted(20.0) },
  ]
}

test "rounding doesn't carry a damped step past the output" {
  var solver = Solver.new([1.0], Options { damping: 1.0 })
  solver.submit([1e-30])
  expect_proposal(solver, [1e-30])
}

test "a rejected start ends the run" {
  var solver = Solver.new([1.0], Options { max_rounds: each(1, 10_000) })
  if each(true, false) { solver.reject() } else { solver.submit([F64.nan()]) }
  expect solver.proposal() is none
  expect solver.solution() fails Unsettled { reason: :bad_start, best: none, .. }
}

test "a run whose every step is rejected stalls" {
  var solver = Solver.new([1.0])
  solver.submit([2.0])
  while solver.proposal() is not none { solver.reject() }
  expect solver.solution() fails Unsettled { reason: :stalled, .. }
  expect solver.record.rounds.size == 53
  expect every i in 1..53 { solver.record.rounds[i].step == :damped(0.5.powi(i)) }
}

test "a run that's out of rounds reports its best point" {
  var solver = Solver.new([0.0], Options { max_rounds: 2 })
  solver.submit([2.0])
  solver.submit([9.0])
  expect solver.proposal() is none
  _ = solver.solution() catch failure {
    expect failure.best == Evaluation { point: [0.0], output: [2.0], mismatch: 2.0 }
    expect "{failure}"
      == "not settled after 2 rounds: it reached max_rounds (the least mismatch was 2)"
    return
  }

  panic("it settled")
}

test "the last round that's allowed can settle" {
  var solver = Solver.new([3.0], Options { max_rounds: 1, tolerance: 0.0 })
  solver.submit([3.0])
  expect solver.solution().point == [3.0]
}

test "a misuse is refused, and changes nothing" {
  expect Solver.new([0.0, F64.nan()]) fails :start_not_finite(1)

  var solver = Solver.new([1.0, 2.0])
  expect solver.submit([1.0]) fails :wrong_size(2, 1)
  solver.submit([1.0, 2.0])
  expect solver.submit([5.0, 5.0]) fails :finished
  expect solver.reject() fails :finished
  expect solver.solution().record.rounds.size == 1
}

test "a solution that's asked for too soon is refused in words, and so is a late answer" {
  waiting = "a proposal is still waiting for its answer"
  var solver = Solver.new([1.0])
  expect solver.solution() fails Unsettled(at_once)
    and "{at_once}" == "not settled after 0 rounds: {waiting}"

  solver.submit([3.0])
  expect solver.solution() fails Unsettled(later)
    and "{later}" == "not settled after 1 round: {waiting} (the least mismatch was 2)"

  expect_proposal(solver, [2.0])
  solver.submit([2.0])
  expect solver.reject() fails Misuse(misuse)
    and "{misuse}" == "the solver has finished, so there's no proposal to answer"
  expect solver.solution().point == [2.0] and solver.solution().record.rounds.size == 2
}

test "a start that's refused is told its first bad entry, or that its blocks don't fit" {
  expect Solver.new([1.0, F64.infinity(), F64.nan()]) fails Misuse(entry)
    and "{entry}" == "entry 1 of the start isn't finite"

  options = Options { blocks: [Block { size: 2, scale: 1.0 }] }
  expect Solver.new([1.0, 2.0, 3.0], options) fails Misuse(blocks)
    and "{blocks}" == "the sizes of the blocks don't add up to the size of the start"
}

test "a computed scale can be tested before it's used" {
  expect (Scale.of(each(0.0, -1.0, F64.infinity())) else 1.0) == 1.0
  expect (Scale.of(300.0) else 1.0) == 300.0
}

test "README.md's first example gives what it shows" {
  solution = solve(
    [1.0, 1.0],
    x => if x[0] < 0.0 { none } else { [x[0] + 0.01 * (x[1] - x[0].sqrt()), 0.99 * x[1] + 0.03] },
    Options { tolerance: 1e-10 },
  )

  expect solution.point.map(x => x.to_fixed(4)) == ["9.0000", "3.0000"]
  expect "{solution.record}" == "9 rounds, 7 shortcuts accepted and 0 abandoned"
}

test "solve finds the number that is its own cosine" {
  solution = solve([1.0], x => [x[0].cos()], Options { tolerance: 1e-13 })
  expect solution.point[0].is_near(0.7390851332151607, 1e-12)
}

test "solve takes none as a rejection" {
  solution = solve([0.0], x => if x[0] > 1.5 { none } else { [4.0 - 3.0 * x[0]] })
  expect solution.point == [1.0]
  expect solution.record.rounds[1].verdict == :rejected
}

test "solve gives up on a model with no fixed point" {
  expect solve([0.0], x => [x[0] + 1.0]) fails Unsettled { reason: :out_of_rounds, .. }
}

data Broken {}

test "a model's own failure passes through solve" {
  expect solve([0.0], x => if x[0] > 0.0 { fail Broken {} } else { [1.0] }) fails Broken {}
}

test "a solver can be handed a model, and goes on from where that model failed" {
  var solver = Solver.new([0.0])
  expect solver.run(x => if x[0] > 0.0 { fail Broken {} } else { [4.0] }) fails Broken {}
  expect_proposal(solver, [2.0])
  expect solver.run(x => [x[0] / 2.0 + 4.0]) == solve([0.0], x => [x[0] / 2.0 + 4.0])
  expect solver.run(_ => panic("the run is over")).point == [8.0]
}

test "each entry's change is measured in its own block's scale" {
  blocks = [
    Block { size: 2, scale: 1000.0 },
    Block { size: 0, scale: 7.0 },
    Block { size: 1, scale: 0.25 },
  ]
  var solver = Solver.new([0.0, 0.0, 0.0], Options { blocks })
  solver.submit([1000.0, -3000.0, 0.5])
  expect solver.record.rounds[0].verdict == :accepted(3.0)
}

test "a block of tiny numbers isn't taken as settled just because it's tiny" {
  blocks = [Block { size: 1, scale: 1e9 }, Block { size: 1, scale: 1e-12 }]
  solution = solve([2e9, 0.0], x => [x[0] / 2.0 + 1e9, x[1] / 2.0 + 1e-12], Options { blocks })
  expect (solution.point[1] / 2e-12).is_near(1.0, 1e-7)
}

test "blocks have to cover the vector exactly" {
  blocks = [Block { size: 1, scale: 1.0 }, Block { size: each(0, 2, 1 << 56), scale: 1.0 }]
  expect Solver.new([0.0, 0.0], Options { blocks }) fails :blocks_dont_fit
}

// Returns a solver for x / 2 + 4. Its last accepted point is 2, with a mismatch of 3, and it's
// proposing a shortcut to 8.
fn at_first_shortcut(options: Options = Options {}) -> Solver {
  var solver = Solver.new([0.0], options)
  solver.submit([4.0])
  solver.submit([5.0])
  expect_proposal(solver, [8.0])
  solver
}

test "a straight line is solved by its first shortcut" {
  var solver = at_first_shortcut(Options { mixing: each(1.0, 0.25) })
  solver.submit([8.0])
  record = solver.solution().record
  expect record.rounds[2] == Round { step: :shortcut(1), verdict: :accepted(0.0) }
  expect "{record}" == "3 rounds, 1 shortcut accepted and 0 abandoned"
}

test "a shortcut that goes wrong is followed by a damped step from the last accepted point" {
  var solver = at_first_shortcut()
  verdict = each(Verdict.rejected, :not_finite, :worsened(6.5))
  match verdict {
    :worsened(mismatch) => solver.submit([8.0 + mismatch])
    :not_finite => solver.submit([F64.nan()])
    else => solver.reject()
  }

  expect_proposal(solver, [3.5])
  expect solver.record.rounds[2] == Round { step: :shortcut(1), verdict }
  expect solver.record.accepted_shortcuts() == 0 and solver.record.abandoned_shortcuts() == 1
  expect solver.predictor.history.size() == 0
}

test "an abandoned shortcut only ends the run if it took the last round" {
  var solver = at_first_shortcut(Options { max_rounds: 4 })
  solver.reject()
  expect_proposal(solver, [3.5])

  solver = at_first_shortcut(Options { max_rounds: 3 })
  solver.reject()
  expect solver.solution() fails Unsettled { reason: :out_of_rounds, .. }
}

test "a shortcut that's exactly at the safeguard is accepted" {
  var solver = at_first_shortcut()
  solver.submit([14.0])
  expect solver.record.rounds[2].verdict == :accepted(6.0)
}

test "a strict safeguard doesn't abandon a shortcut that settles" {
  var solver = at_first_shortcut(Options { safeguard: 0.01, tolerance: 1.0 })
  solver.submit([8.5])
  expect solver.solution().point == [8.0]
}

test "with a depth of 0, every step is damped" {
  record = solve([0.0], x => [x[0] / 2.0 + 4.0], Options { depth: 0 }).record
  expect record.rounds[1..].all(round => round.step == :damped(0.5))
}

test "a shortcut that overflows isn't proposed" {
  var solver = Solver.new([0.0])
  solver.submit([1e305])
  solver.submit([1.49999e305])
  expect solver.next_step() == :damped(0.5)
}

test "a finite correction that leads past the largest number isn't proposed" {
  size = each(1, 100, 20_000)
  var solver = Solver.new(List.filled(size, 1.79e308))
  solver.submit(List.filled(size, 1.792e308))
  solver.submit(List.filled(size, 1.7929e308))
  expect solver.predictor.history.size() == 1 and solver.next_step() == :damped(0.5)
}

test "a shortcut back to the last accepted point isn't proposed" {
  // The second residual is at right angles to its change, so the blend has weight 0. The step of
  // `mixing` that's left is too short to change an entry.
  var solver = Solver.new([1.0, 1.0], Options { mixing: 1e-20 })
  solver.submit([3.0, 3.0])
  solver.submit([4.0, 2.0])
  expect_proposal(solver, [3.0, 2.0])
}

test "ten shortcuts without progress are followed by a damped step" {
  var solver = Solver.new([0.0])
  for round in 0..13 {
    point = solver.proposal() else panic("it ended")
    solver.submit([point[0] + 1.0 - 0.001 * F64(round)])
  }

  expect solver.record.rounds[2..12].all(round => round.is_accepted_shortcut())
  expect solver.record.rounds[12].step == :damped(0.5) and solver.next_step() is some(:shortcut(_))
}

test "pauses double up to 16 damped steps, and then stay that long" {
  var solver = Solver.new([0.0, 0.0, 0.0], Options { max_rounds: 135 })
  while solver.proposal() is some(point) {
    var output = copy point
    output[solver.record.rounds.size % 3] += 1.0
    solver.submit(output)
  }

  is_shortcut =
    [1, 2, 4, 8, 16, 16, 16].flat_map(pause => List.filled(10, true) + List.filled(pause, false))
  rounds = solver.record.rounds
  expect rounds.all(round => round.verdict is :accepted(_))
  expect rounds.map(round => round.step is :shortcut(_)) == [false, false] + is_shortcut
  expect solver.solution() fails Unsettled { reason: :out_of_rounds, .. }
}

test "each failure says what went wrong" {
  failure = Unsettled { reason: :bad_start, best: none, record: Record {} }
  expect "{failure}".ends_with(
    ": the start was rejected, its output wasn't finite, or its mismatch overflowed"
  )
  expect "{Unsettled { ..failure, reason: :stalled }}".ends_with("too short to change any entry")
  expect "{Misuse.wrong_size(2, 1)}" == "the output has size 1, but the start has 2"
}

test "a start whose mismatch overflows isn't blamed on its output, which is finite" {
  options = Options { blocks: [Block { size: 1, scale: 1e-300 }] }
  expect solve([0.0], _ => [1e10], options) fails Unsettled(failure)
    and "{failure}".contains("its mismatch overflowed")
}

test "a bad start's message names what really happened" (start: F64, answer: F64?, scale: Scale) {
  point = if start.is_finite() { start } else { 0.0 }
  var solver = Solver.new([point], Options { blocks: [Block { size: 1, scale }] })
  if answer is some(output) { solver.submit([output]) } else { solver.reject() }

  cause = match answer {
    none => "was rejected"
    some(output) if not output.is_finite() => "output wasn't finite"
    some(output) if not ((output - point) / scale).is_finite() => "mismatch overflowed"
    else => return
  }

  expect solver.solution() fails Unsettled(failure) and "{failure}".contains(cause)
}

// Keeping the history when a shortcut is abandoned. Rounds are numbered from 1.

import anderson { Options, Round, Snapshot, Solver, Step, Unsettled, solve }
import ./support/samples { empty_loop, snapshot_of_loop, tank_loop }

const keeping = Options { keep_history: true }

// How the caller spoils a round.
type Fault = rejection | first_entry(F64)

// The bits of each proposal, and the snapshot from after each round.
data Run { solver: Solver, proposals: List<List<u64>> = [], snapshots: List<Snapshot> = [] }

fn run_spoiled(
  options: Options,
  spoiled: [Int],
  fault: Fault = :rejection,
  feed: F64 = 1.0,
  snapshot: Snapshot = Snapshot.empty(),
) -> Run {
  var run = Run { solver: Solver.new(empty_loop, options, snapshot) }
  while run.solver.proposal() is some(point) {
    run.proposals.push(point.map(x => x.bits()))
    output = tank_loop(point, feed)
    match fault {
      _ if not spoiled.has(run.proposals.size) => run.solver.submit(output)
      :rejection => run.solver.reject()
      :first_entry(value) => run.solver.submit([value] + output[1..])
    }

    run.snapshots.push(run.solver.snapshot())
  }

  run
}

fn Run.round(self, number: Int) -> Round { @solver.record.rounds[number - 1] }

fn Run.steps(self, first: Int, last: Int) -> List<Step> {
  @solver.record.rounds[first - 1..last].map(round => round.step)
}

fn Run.snapshot_after(self, number: Int) -> Snapshot { @snapshots[number - 1] }

test "the option changes nothing in a run that abandons no shortcut" {
  run = run_spoiled(keeping, spoiled: [])
  expect run.solver.solution().record.rounds.size == 10
  expect run.proposals == run_spoiled(Options {}, spoiled: []).proposals
  expect snapshot_of_loop(keeping).size() == 8
}

test "the shortcut after a rejected one is from the kept changes too, but not by default" {
  kept = run_spoiled(keeping, spoiled: [5])
  cleared = run_spoiled(Options {}, spoiled: [5])
  expect kept.steps(5, 7) == [:shortcut(3), :damped(0.5), :shortcut(4)]
  expect cleared.steps(5, 7) == [:shortcut(3), :damped(0.5), :shortcut(1)]
  for run in [kept, cleared] {
    expect run.solver.solution().point.all(level => (level - 10.0).abs() <= 1e-6)
  }
}

test "a model that's handed over keeps its history too" {
  var calls = 0
  solution = solve(empty_loop, x => {
    calls += 1
    if calls == 5 { none } else { tank_loop(x) }
  }, keeping)

  expect solution == run_spoiled(keeping, spoiled: [5]).solver.solution()
}

test "it makes no difference why a shortcut was abandoned" {
  rejected = run_spoiled(keeping, spoiled: [5])
  not_finite = run_spoiled(keeping, spoiled: [5], fault: :first_entry(F64.nan()))
  worsened = run_spoiled(keeping, spoiled: [5], fault: :first_entry(1000.0))
  expect not_finite.round(5).verdict is :not_finite and worsened.round(5).verdict is :worsened(_)
  expect not_finite.proposals == rejected.proposals and worsened.proposals == rejected.proposals
}

test "kept changes outlast a damped step that fails too" {
  expect run_spoiled(keeping, spoiled: [5, 6]).steps(7, 8) == [:damped(0.25), :shortcut(4)]
}

test "kept changes count toward the depth" {
  expect run_spoiled(Options { ..keeping, depth: 3 }, spoiled: [5]).round(7).step == :shortcut(3)
}

test "a snapshot holds the kept changes, even after the last round allowed" {
  options = Options { max_rounds: each(5, 10_000), keep_history: each(true, false) }
  run = run_spoiled(options, spoiled: [5])
  expect run.snapshot_after(5).size() == if options.keep_history { 3 } else { 0 }
  if options.keep_history { expect run.snapshot_after(5) == run.snapshot_after(4) }
  if options.max_rounds == 5 {
    expect run.solver.solution() fails Unsettled { reason: :out_of_rounds, .. }
  }
}

test "a carried change that's kept still counts as carried, and a snapshot fits either way" {
  snapshot = snapshot_of_loop(keeping)
  kept = run_spoiled(Options { ..keeping, depth: 3 }, spoiled: [3], feed: 2.0, snapshot: snapshot)
  expect kept.round(3) == Round { step: :shortcut(3), verdict: :rejected, carried: 2 }
  expect kept.steps(4, 5) == [:damped(0.5), :shortcut(3)] and kept.round(5).carried == 1

  cleared = run_spoiled(Options { depth: 3 }, spoiled: [3], feed: 2.0, snapshot: snapshot)
  expect cleared.round(5).step == :shortcut(1) and cleared.round(5).carried == 0
}

test "a snapshot whose shortcut is abandoned in round 2 still costs just that round" {
  fault = each(Fault.rejection, :first_entry(F64.nan()), :first_entry(1000.0))
  stale = run_spoiled(keeping, spoiled: [2], fault: fault, snapshot: snapshot_of_loop(keeping))
  expect stale.round(2).is_abandoned_shortcut() and stale.snapshot_after(2).size() == 0
  expect stale.proposals[2..] == run_spoiled(keeping, spoiled: []).proposals[1..]
}

test "a snapshot's changes are kept if round 2 is the last allowed" {
  snapshot = snapshot_of_loop(keeping)
  run = run_spoiled(Options { ..keeping, max_rounds: 2 }, spoiled: [2], snapshot: snapshot)
  expect run.round(2).is_abandoned_shortcut() and run.solver.snapshot() == snapshot
}

// The line's one change predicts its fixed point, 100, which is 98.505 past the target.
test "an abandoned shortcut still lowers the limit to a quarter of its length" {
  var solver = Solver.new([0.0], keeping)
  for round in 1..=4 {
    point = solver.proposal() else panic("it ended")
    if round == 3 { solver.reject() } else { solver.submit([0.99 * point[0] + 1.0]) }
  }

  expect solver.proposal() is some([x]) and x.is_near(0.99 * 0.9975 + 1.0 + 98.505 / 4.0, 1e-6)
}

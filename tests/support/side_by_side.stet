// Runs the package and its plain version side by side. Every proposal has to have the same bits.

import /anderson { Options, Snapshot, Solution, Solver, Unsettled }
import /tests/plain/solver as plain

// The first two hold the number of the round.
pub type Difference = proposal(Size) | round(Size) | ending | snapshot

type Ending = settled(Solution) | unsettled(Unsettled)

// Each version's snapshot of the same run.
pub data Snapshots { fast: Snapshot = Snapshot.empty(), slow: plain.Snapshot = plain.Snapshot {} }

// The model is also given the round's number.
pub fn compare_run(start: [F64], options: Options, model: fn([F64], Size) -> List<F64>?) {
  _ = compare_run_from(Snapshots {}, start, options, model)
}

// Returns the snapshots from the end of the run.
pub fn compare_run_from(
  given: Snapshots,
  start: [F64],
  options: Options,
  model: fn([F64], Size) -> List<F64>?,
) -> Snapshots {
  var fast = Solver.new(start, options, given.fast)
  var slow = plain.Solver.new(start, options, given.slow)
  while slow.proposal() is some(point) {
    number = slow.record.rounds.size
    if fast.proposal() is not some(other) or bits_of(other) != bits_of(point) {
      fail Difference.proposal(number)
    }

    if model(point, number) is some(output) {
      fast.submit(output)
      slow.submit(output)
    } else {
      fast.reject()
      slow.reject()
    }

    if fast.record.rounds.last() != slow.record.rounds.last() { fail Difference.round(number) }
  }

  found = Ending.settled(fast.solution()) catch failure { :unsettled(failure) }
  expected = Ending.settled(slow.solution()) catch failure { :unsettled(failure) }
  if found != expected { fail Difference.ending }

  taken = Snapshots { fast: fast.snapshot(), slow: slow.snapshot() }
  if not are_alike(taken.fast, taken.slow) { fail Difference.snapshot }
  taken
}

// The plain version's changes go from the newest, and each has its cosines with the newer ones.
fn are_alike(fast: Snapshot, slow: plain.Snapshot) -> Bool {
  expected = slow.changes.reversed()
  fast.size() == expected.size and every i, change in fast.changes {
    bits_of(change.direction) == bits_of(expected[i].direction)
      and bits_of(change.target_change) == bits_of(expected[i].target_change)
      and change.length == expected[i].length
      and bits_of(change.drift.errors) == bits_of(expected[i].drift.errors)
      and change.drift.distance == expected[i].drift.distance
      and change.drift.magnitude == expected[i].drift.magnitude
      and change.drift.seed == expected[i].drift.seed
      and change.cosines == expected[..i].map(older => older.cosines[expected.size - 1 - i])
  }
}

fn bits_of(point: [F64]) -> List<u64> { point.map(x => x.bits()) }

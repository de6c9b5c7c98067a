// Runs the package and its plain version side by side. Every proposal has to have the same bits.

import anderson { Options, Solution, Solver, Unsettled }
import /tests/plain/solver as plain

// The first two hold the number of the round.
pub type Difference = proposal(Size) | round(Size) | ending

type Ending = settled(Solution) | unsettled(Unsettled)

// The model is also given the round's number.
pub fn compare_run(start: [F64], options: Options, model: fn([F64], Size) -> List<F64>?) {
  var fast = Solver.new(start, options), slow = plain.Solver.new(start, options)
  while slow.proposal() is some(point) {
    number = slow.record.rounds.size
    if fast.proposal() is not some(other) or bits_of(other) != bits_of(point) {
      fail Difference.proposal(number)
    }

    if model(point, number) is some(output) {
      fast.submit(output)
      slow.submit(output)
    } else {
      fast.reject()
      slow.reject()
    }

    if fast.record.rounds.last() != slow.record.rounds.last() { fail Difference.round(number) }
  }

  found = Ending.settled(fast.solution()) catch failure { :unsettled(failure) }
  expected = Ending.settled(slow.solution()) catch failure { :unsettled(failure) }
  if found != expected { fail Difference.ending }
}

fn bits_of(point: [F64]) -> List<u64> { point.map(x => x.bits()) }

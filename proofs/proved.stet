// The proofs about a whole run. Stet starts proving from any file with this name. It has no
// "pub module" line, so the package's users can't import it.

import ../anderson {
  Misuse, Options, Record, Snapshot, Solution, Solver, Unsettled, Verdict, solve,
}
import ../evaluation { is_mismatch, is_within }
import ../options as settings

// It stands for any model at all, even one that answers differently each time.
pub port Model {
  evaluate(point: [F64]) -> List<F64>?
}

// These functions all make the same call. One proof of all their claims is too long a search.

pub fn solve_any_model(start: [F64], options: Options, snapshot: Snapshot) -> Solution {
  // The solution is the last point that the model was given, with the output that it gave.
  claim if succeeds {
    last Model.evaluate(point) returned some(output)
      and identical(point, result.point[..])
      and identical(output, result.output)
  }

  claim if succeeds {
    settings.entry_scales(options.blocks, start.size) is some(scales)
      and is_within(result.point, result.output, scales, options.tolerance)
      and is_mismatch(result.mismatch, result.point, result.output, scales)
  }

  claim before Model.evaluate(point) {
    point.size == start.size and every x in point { x.is_finite() }
  }

  claim if succeeds {
    Model.evaluate.calls.size == result.record.rounds.size <= options.max_rounds
  }

  claim if fails { Model.evaluate.calls.size <= options.max_rounds }
  claim terminates

  solve(start, point => Model.evaluate(point), options, snapshot)
}

pub fn give_up_on_any_model(start: [F64], options: Options, snapshot: Snapshot) -> Solution {
  // A failure has a round for each call, and a reason that fits them.
  claim if fails Unsettled { reason, best, record } {
    record.rounds.size == Model.evaluate.calls.size and match reason {
      :unfinished => false
      :bad_start => record.rounds.size == 1 and best is none
      :stalled => record.rounds.size < options.max_rounds and best is not none
      :out_of_rounds => record.rounds.size == options.max_rounds and best is not none
    }
  }

  // With a good start and a snapshot that fits, it's only refused if the model gives an output of
  // the wrong size.
  claim if fails Misuse(_)
      and start.all(x => x.is_finite())
      and settings.entry_scales(options.blocks, start.size) is some(scales)
      and snapshot.fits(scales, options.mixing) {
    last Model.evaluate(_) returned some(output) and output.size != start.size
  }

  // A failure's best point is one that the model was given, with the output that it gave.
  claim if fails Unsettled { best: some(best), .. } {
    any Model.evaluate(point) returned some(output) {
      identical(point, best.point[..]) and identical(output, best.output)
    }
  }

  claim if fails Unsettled { best: some(best), record, .. } {
    settings.entry_scales(options.blocks, start.size) is some(scales)
      and is_mismatch(best.mismatch, best.point, best.output, scales)
      and every round in record.rounds {
        if round.verdict is :accepted(mismatch) { best.mismatch <= mismatch }
      }
  }

  solve(start, point => Model.evaluate(point), options, snapshot)
}

pub fn record_any_model(start: [F64], options: Options, snapshot: Snapshot) -> Solution {
  // However the run ends, its record says truly what the model made of each point, in order.
  spec scales = settings.entry_scales(options.blocks, start.size) else []
  claim if succeeds { is_true_record(result.record, Model.evaluate.calls, scales) }
  claim if fails Unsettled { record, .. } { is_true_record(record, Model.evaluate.calls, scales) }

  solve(start, point => Model.evaluate(point), options, snapshot)
}

pub fn begin_any_model(start: [F64], options: Options, snapshot: Snapshot) -> Solution {
  // What's proved of a Solver's start, options and snapshot is then true of the caller's own.
  claim Solver.new.calls.size == 1
  claim before Solver.new(first, chosen, given) {
    identical(first, start) and identical(chosen, options) and identical(given, snapshot)
  }

  solve(start, point => Model.evaluate(point), options, snapshot)
}

spec fn is_true_record(record: Record, calls: [CallOf<Model.evaluate>], scales: [F64]) -> Bool {
  record.rounds.size == calls.size and every i, round in record.rounds {
    calls[i].result is some(answer)
      and is_true_verdict(round.verdict, calls[i].args.point, answer, scales)
  }
}

spec fn is_true_verdict(verdict: Verdict, point: [F64], answer: List<F64>?, scales: [F64]) -> Bool {
  output = answer else return verdict is :rejected
  match verdict {
    :accepted(mismatch) | :worsened(mismatch) => is_mismatch(mismatch, point, output, scales)
    :not_finite => not is_within(point, output, scales, F64.max_value())
    :rejected => false
  }
}

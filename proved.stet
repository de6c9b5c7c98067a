// This file is only here for its proofs, which are about a whole run. It has no "pub module" line,
// so the package's users can't import it.

import ./anderson { Options, Solution, solve }
import ./evaluation { is_within }
import ./options as settings

// It stands for any model at all, even one that answers differently each time.
pub port Model {
  evaluate(point: [F64]) -> List<F64>?
}

pub fn solve_any_model(start: [F64], options: Options) -> Solution {
  // The solution is the last point that the model was given, with the output that it gave.
  claim if succeeds {
    last Model.evaluate(point) returned some(output)
      and identical(point, result.point[..])
      and identical(output, result.output)
  }

  claim if succeeds {
    settings.entry_scales(options.blocks, start.size) is some(scales)
      and is_within(result.point, result.output, scales, options.tolerance)
  }

  claim before Model.evaluate(point) {
    point.size == start.size and every x in point { x.is_finite() }
  }

  claim if succeeds {
    Model.evaluate.calls.size == result.record.rounds.size <= options.max_rounds
  }

  claim if fails { Model.evaluate.calls.size <= options.max_rounds }
  claim terminates

  solve(start, point => Model.evaluate(point), options)
}

// Proofs that the package's arithmetic on a round gives the plain version's answers.

import math
import /dot_order { ordered_dot }
import /evaluation as fast
import /scales { Scales }
import /vectors as fast_vectors
import ./evaluation as plain
import ./vectors as plain_vectors

pub proof fn mismatches_agree(point: [F64], output: [F64], scales: [F64]) {
  require output.size == point.size, scales.size == point.size
  claim fast.mismatch_of(point, output, Scales.of(scales))
    == plain.mismatch_of(point, output, scales)
}

pub proof fn damped_steps_agree(round: fast.Evaluation, fraction: F64) {
  claim identical(round.damped_step(fraction), plain_copy(round).damped_step(fraction))
}

pub proof fn clear_changes_agree(round: fast.Evaluation, base: fast.Evaluation) {
  require base.point.size == round.point.size
  claim (round.first_clear_change(base) is not none)
    == plain_copy(round).differs_clearly(plain_copy(base))
}

pub fn length_of(xs: [F64]) -> F64 {
  claim same as plain_vectors.length_of

  fast_vectors.length_of(xs)
}

// The tuned dot products are proved to equal `ordered_dot`, and the plain ones call `math.dot`.
// That has no claim on its order, and the prover can't follow its loops from 32 entries on.
pub fn dot(a: [F64], b: [F64]) -> F64 {
  require b.size == a.size
  claim if a.size < 32 { identical(result, ordered_dot(a, b)) }
  tested claim identical(result, ordered_dot(a, b))

  math.dot(a, b)
}

fn plain_copy(round: fast.Evaluation) -> plain.Evaluation {
  plain.Evaluation { point: round.point, output: round.output, mismatch: round.mismatch }
}

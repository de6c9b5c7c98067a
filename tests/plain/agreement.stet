// Proofs that the package's arithmetic on a round gives the plain version's answers.

import /evaluation as fast
import /scales { Scales }
import /vectors as fast_vectors
import ./evaluation as plain
import ./vectors as plain_vectors

pub proof fn mismatches_agree(point: [F64], output: [F64], scales: [F64]) {
  require output.size == point.size, scales.size == point.size
  claim fast.mismatch_of(point, output, Scales.of(scales))
    == plain.mismatch_of(point, output, scales)
}

pub proof fn damped_steps_agree(round: fast.Evaluation, fraction: F64) {
  claim identical(round.damped_step(fraction), plain_copy(round).damped_step(fraction))
}

pub proof fn clear_changes_agree(round: fast.Evaluation, base: fast.Evaluation) {
  require base.point.size == round.point.size
  claim (round.first_clear_change(base) is not none)
    == plain_copy(round).differs_clearly(plain_copy(base))
}

pub fn length_of(xs: [F64]) -> F64 {
  claim same as plain_vectors.length_of

  fast_vectors.length_of(xs)
}

fn plain_copy(round: fast.Evaluation) -> plain.Evaluation {
  plain.Evaluation { point: round.point, output: round.output, mismatch: round.mismatch }
}

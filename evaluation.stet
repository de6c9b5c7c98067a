// A point that the caller evaluated, and the arithmetic on one such point.

import parallel
import cpu/simd512
import ./scales { Piece, Scales, is_worth_sharing, piece_size, vector_of }
import ./vectors { largest_magnitude }

pub data Evaluation {
  point: List<F64>,

  // What the model gave for the point.
  output: List<F64>,

  // The largest change that the model made to an entry, divided by that entry's scale.
  mismatch: F64,
} where point.size == output.size

// Returns none if any entry's change isn't a finite number.
pub fn mismatch_of(point: [F64], output: [F64], scales: Scales) -> F64? {
  require output.size == point.size, scales.size == point.size
  claim (result is not none) == is_within(point, output, scales.each(), F64.max_value())
  claim if result is some(mismatch) { is_mismatch(mismatch, point, output, scales.each()) }

  largest = if is_worth_sharing(scales.size) {
    parts = parallel.map(scales.pieces, piece => largest_change(point, output, piece))
    largest_magnitude(parts.size, number => parts[number])
  } else {
    largest_magnitude(
      scales.pieces.size,
      number => largest_change(point, output, scales.pieces[number]),
    )
  }

  prove every i in 0..scales.size {
    piece = scales.pieces[i / piece_size]
    identical(
      change_in(piece, i % piece_size, point, output),
      scaled_change(point[i], output[i], scales.each()[i]),
    )
  }

  prove every piece in scales.pieces {
    every i in 0..piece.size {
      at = piece.start + i
      identical(
        change_in(piece, i, point, output),
        scaled_change(point[at], output[at], scales.each()[at]),
      )
    }
  }

  if largest.is_finite() { largest } else { none }
}

simd fn largest_change(point: [F64], output: [F64], piece: Piece) -> F64 {
  require piece.end() <= point.size, output.size == point.size
  claim not result < 0.0
  claim result.is_nan() or every i in 0..piece.size { change_in(piece, i, point, output) <= result }
  claim result == 0.0 or any i in 0..piece.size {
    change = change_in(piece, i, point, output)
    change == result or (change.is_nan() and result.is_nan())
  }

  simd512.enable()
  piece.largest_scaled(i => output[piece.start + i] - point[piece.start + i])
}

// Returns the point that's a fraction of the way from this one to its output.
internal simd fn Evaluation.damped_step(self, fraction: F64) -> List<F64> {
  claim @is_damped_step(result, fraction)

  (point, output) = (@point[..], @output[..])
  vector_of(point.size, i => part_way(point[i], output[i], fraction))
}

// Returns one entry of a damped step.
internal fn Evaluation.toward_output(self, index: Size, fraction: F64) -> F64 {
  require index < @point.size

  part_way(@point[index], @output[index], fraction)
}

// Returns how far the model moved one entry.
internal fn Evaluation.residual(self, index: Size) -> F64 {
  require index < @point.size

  @output[index] - @point[index]
}

// Returns the first difference between the two residuals that's more than rounding could explain.
internal fn Evaluation.first_clear_change(self, other: Evaluation) -> F64? {
  require other.point.size == @point.size

  for i in 0..@point.size {
    change = @residual(i) - other.residual(i)
    if change.abs() > @rounding_error(i) + other.rounding_error(i) { return change }
  }

  none
}

// Allows for a model whose output is off in its last few bits.
fn Evaluation.rounding_error(self, index: Size) -> F64 {
  require index < @point.size

  8.0 * F64.epsilon() * max(@point[index].abs(), @output[index].abs())
}

pub inline fn part_way(from: F64, to: F64, fraction: F64) -> F64 {
  claim identical(result, damped_entry(from, to, fraction))

  moved = from + fraction * (to - from)

  // Rounding can carry a whole step past its end, which may be the edge of what the model accepts.
  if from <= moved <= to or to <= moved <= from { moved } else { to }
}

// The claims are written in terms of these definitions.

spec fn scaled_change(from: F64, to: F64, scale: F64) -> F64 { ((to - from) / scale).abs() }

spec fn change_in(piece: Piece, index: Size, point: [F64], output: [F64]) -> F64 {
  require index < piece.size, piece.end() <= point.size, output.size == point.size

  scaled_change(point[piece.start + index], output[piece.start + index], piece.scale_at(index))
}

// The model moved no entry by more than `bound` times its scale. A NaN isn't within any bound.
pub spec fn is_within(point: [F64], output: [F64], scales: [F64], bound: F64) -> Bool {
  point.size == scales.size
    and output.size == scales.size
    and every i in 0..scales.size { scaled_change(point[i], output[i], scales[i]) <= bound }
}

// It's the least bound that the changes are within.
pub spec fn is_mismatch(mismatch: F64, point: [F64], output: [F64], scales: [F64]) -> Bool {
  0.0 <= mismatch <= F64.max_value()
    and is_within(point, output, scales, mismatch)
    and (mismatch == 0.0
      or any i in 0..scales.size { scaled_change(point[i], output[i], scales[i]) == mismatch })
}

internal spec fn Evaluation.is_damped_step(self, next: [F64], fraction: F64) -> Bool {
  next.size == @point.size and every i in 0..next.size {
    identical(next[i], damped_entry(@point[i], @output[i], fraction))
  }
}

// How far one entry's target has moved since the round `base`.
internal spec fn Evaluation.target_shift(self, base: Evaluation, index: Int, mixing: F64) -> F64 {
  require 0 <= index < @point.size, base.point.size == @point.size

  damped_entry(@point[index], @output[index], mixing)
    - damped_entry(base.point[index], base.output[index], mixing)
}

// `part` has the entries from `start` on of a step of `mixing` plus a share of the correction.
internal spec fn Evaluation.is_shortcut(
  self,
  part: [F64],
  start: Int,
  mixing: F64,
  share: F64,
  correction: [F64],
) -> Bool {
  0 <= start <= @point.size - part.size
    and correction.size == part.size
    and every i in 0..part.size {
      target = damped_entry(@point[start + i], @output[start + i], mixing)
      identical(part[i], target + share * correction[i])
    }
}

// A damped step of this length changes some entry.
internal spec fn Evaluation.is_moved_by(self, fraction: F64) -> Bool {
  any i in 0..@point.size { damped_entry(@point[i], @output[i], fraction) != @point[i] }
}

// It's the usual formula's answer if that lies between the two ends, and otherwise the far end.
spec fn damped_entry(from: F64, to: F64, fraction: F64) -> F64 {
  usual = from + fraction * (to - from)
  if from <= usual <= to or from >= usual >= to { usual } else { to }
}

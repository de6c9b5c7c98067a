// The vectors of a large or deep history. What limits it is how fast memory can be read, so it
// makes few passes, works in place, and shares each pass among the cores.

import parallel
import cpu/simd512
import ./equations { Equations }
import ./evaluation { Evaluation, part_way }
import ./scales { Piece, Scales, piece_size }
import ./striped { Striped }

pub type Large {
  mixing: F64,
  directions: Striped,

  // Each slot's change in the target.
  targets: List<List<F64>> = [],

  // This one list is the base's point, then the change in the residual, then the correction, and
  // then the shortcut.
  pub readonly correction: List<F64> = [],
}

pub fn Large.new(scales: Scales, mixing: F64) -> Large {
  Large { mixing, directions: Striped.new(scales.is_parallel()) }
}

// Stores the change between two rounds in `slots[0]`, and returns its length.
pub fn Large.add(
  edit self,
  take base: Evaluation,
  round: Evaluation,
  scales: Scales,
  slots: [Size],
  edit equations: Equations,
) -> F64 {
  slot = slots[0]
  if slot == @targets.size { @targets.push(List.filled(scales.size, 0.0)) }

  Evaluation { point, output, .. } = take base
  var change = point, residual = output
  measure(edit change, edit residual, edit @targets[slot], round, scales, @mixing)
  length = @directions.add(slots, change, residual)
  @directions.report(slots, residual, edit equations)
  @correction = change
  length
}

// Measures the stored changes against a round that brought no change of its own.
pub fn Large.compare(
  edit self,
  round: Evaluation,
  scales: Scales,
  slots: [Size],
  edit equations: Equations,
) {
  residual = scales.divide(i => round.residual(i))
  @directions.compare(slots, residual)
  @directions.report(slots, residual, edit equations)
  @correction = residual
}

// Blends the changes into a correction, and returns its length.
pub fn Large.correct(edit self, scales: Scales, slots: [Size], weights: [F64]) -> F64 {
  @correction.grow_to(scales.size, 0.0)
  targets = @targets[..]
  scales.edit_pieces(
    edit @correction,
    (piece, edit part) => blend(edit part, piece, targets, slots, weights),
  )
}

// Returns the point that a share of the correction leads to, if it's finite.
pub fn Large.shortcut(edit self, share: F64, round: Evaluation, scales: Scales) -> List<F64>? {
  var point = @correction.take()
  largest = scales.edit_pieces(edit point, (piece, edit part) => {
    add_to_target(edit part, share, piece.of(round.point), piece.of(round.output), @mixing)
  })

  if largest.is_finite() { point } else { none }
}

// Turns an earlier round's point into the change in the residual, and its output into the new
// residual, and writes the change in the target.
fn measure(
  edit point: [F64],
  edit output: [F64],
  edit target: [F64],
  to: Evaluation,
  scales: Scales,
  mixing: F64,
) {
  require point.size == scales.size, output.size == scales.size, target.size == scales.size
  require to.point.size == scales.size

  if scales.is_parallel() {
    parallel.each_index(
      scales.pieces.size,
      k => measure_piece(
        edit point.chunk_up_to(k, piece_size),
        edit output.chunk_up_to(k, piece_size),
        edit target.chunk_up_to(k, piece_size),
        to,
        scales.pieces[k],
        mixing,
      ),
    )
  } else {
    for piece in scales.pieces {
      (start, end) = (piece.start, piece.end())
      measure_piece(
        edit point[start..end],
        edit output[start..end],
        edit target[start..end],
        to,
        piece,
        mixing,
      )
    }
  }
}

simd fn measure_piece(
  edit point: [F64],
  edit output: [F64],
  edit target: [F64],
  to: Evaluation,
  piece: Piece,
  mixing: F64,
) {
  require point.size == piece.size, output.size == piece.size, target.size == piece.size
  require piece.end() <= to.point.size

  simd512.enable()
  (new_point, new_output) = (piece.of(to.point), piece.of(to.output))
  piece.each_scale((i, scale) => {
    residual = new_output[i] - new_point[i]
    target[i] =
      part_way(new_point[i], new_output[i], mixing) - part_way(point[i], output[i], mixing)
    point[i] = (residual - (output[i] - point[i])) / scale
    output[i] = residual / scale
  })
}

// Writes one piece of the blend of the targets' changes, and returns that piece's length.
simd fn blend(
  edit part: [F64],
  piece: Piece,
  targets: [List<F64>],
  slots: [Size],
  weights: [F64],
) -> F64 {
  require part.size == piece.size, weights.size == slots.size

  simd512.enable()
  if part.size >= 32 {
    blend_by<32>(edit part, piece.start, targets, slots, weights)
  } else if part.size >= 8 {
    blend_by<8>(edit part, piece.start, targets, slots, weights)
  } else {
    blend_by<1>(edit part, piece.start, targets, slots, weights)
  }

  piece.largest_scaled(i => part[i])
}

// Works on `width` entries at a time. The last of those groups may overlap the one before.
inline fn blend_by<width>(
  edit part: [F64],
  start: Size,
  targets: [List<F64>],
  slots: [Size],
  weights: [F64],
) {
  for group in 0..part.size.ceil_div(width) {
    at = min(group * width, part.size - width)
    var sums = [0.0; width]
    for age, slot in slots {
      target = targets[slot][start + at..start + at + width]
      for i in 0..width { sums[i] += weights[age] * target[i] }
    }

    for i in 0..width { part[at + i] = sums[i] }
  }
}

// Turns a correction into the point that a share of it leads to. Returns that point's largest
// magnitude, or a NaN.
simd fn add_to_target(
  edit correction: [F64],
  share: F64,
  point: [F64],
  output: [F64],
  mixing: F64,
) -> F64 {
  require point.size == correction.size, output.size == correction.size

  simd512.enable()
  var largest = 0.0
  for i in 0..correction.size {
    entry = part_way(point[i], output[i], mixing) + share * correction[i]
    correction[i] = entry
    largest = max(largest, entry.abs())
  }

  largest
}

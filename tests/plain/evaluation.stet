// A point that the caller evaluated, and the arithmetic on one such point.

import /evaluation as tuned { is_mismatch, is_within }

pub data Evaluation {
  point: List<F64>,

  // What the model gave for the point.
  output: List<F64>,

  // The largest change that the model made to an entry, divided by that entry's scale.
  mismatch: F64,
} where point.size == output.size

// Returns none if any entry's change isn't a finite number.
pub fn mismatch_of(point: [F64], output: [F64], scales: [F64]) -> F64? {
  require output.size == point.size, scales.size == point.size
  claim (result is not none) == is_within(point, output, scales, F64.max_value())
  claim if result is some(mismatch) { is_mismatch(mismatch, point, output, scales) }

  var largest = 0.0
  for i in 0..point.size {
    change = ((output[i] - point[i]) / scales[i]).abs()
    if not change.is_finite() { return none }
    if change > largest { largest = change }
  }

  largest
}

// Returns the point that's a fraction of the way from this one to its output.
pub fn Evaluation.damped_step(self, fraction: F64) -> List<F64> {
  List.filled_by(@point.size, i => @toward_output(i, fraction))
}

// Returns one entry of a damped step.
pub fn Evaluation.toward_output(self, index: Size, fraction: F64) -> F64 {
  require index < @point.size

  part_way(@point[index], @output[index], fraction)
}

// Returns how far the model moved one entry.
pub fn Evaluation.residual(self, index: Size) -> F64 {
  require index < @point.size

  @output[index] - @point[index]
}

// Whether some entry's residual differs from the other's by more than rounding could explain.
pub fn Evaluation.differs_clearly(self, other: Evaluation) -> Bool {
  require other.point.size == @point.size

  any i in 0..@point.size {
    (@residual(i) - other.residual(i)).abs() > @rounding_error(i) + other.rounding_error(i)
  }
}

// Whether the model points back the way that this point came from `earlier`, with little gained.
pub fn Evaluation.has_overshot(self, earlier: Evaluation, scales: [F64]) -> Bool {
  require earlier.point.size == @point.size, scales.size == @point.size

  @mismatch >= 0.9 * earlier.mismatch and @is_against(i => @point[i] - earlier.point[i], scales)
}

// Whether a step of `mixing` and then this correction would go against the model's own movement.
pub fn Evaluation.is_backward(self, mixing: F64, correction: [F64], scales: [F64]) -> Bool {
  require correction.size == @point.size, scales.size == @point.size

  @is_against(i => mixing * @residual(i) + correction[i], scales)
}

// Whether a movement, given entry by entry, is at more than a right angle to the residual.
inline fn Evaluation.is_against(self, movement: fn(Size) -> F64, scales: [F64]) -> Bool {
  require scales.size == @point.size

  var agreement = 0.0
  for i, scale in scales {
    // Dividing by the mismatch keeps the products from overflowing or vanishing.
    agreement += @residual(i) / scale / @mismatch * (movement(i) / scale)
  }

  agreement < 0.0
}

// Allows for a model whose output is off in its last few bits.
fn Evaluation.rounding_error(self, index: Size) -> F64 {
  require index < @point.size

  8.0 * F64.epsilon() * max(@point[index].abs(), @output[index].abs())
}

fn part_way(from: F64, to: F64, fraction: F64) -> F64 {
  moved = from + fraction * (to - from)

  // Rounding can carry a whole step past its end, which may be the edge of what the model accepts.
  if from <= moved <= to or to <= moved <= from { moved } else { to }
}

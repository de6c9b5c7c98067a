// Whether a movement goes against the model's own, which is the residual.
//
// That's the sign of a sum, which is slow to add up in order. So it's estimated in whatever order
// is fastest, and only added up in order if it's so near to 0 that rounding could decide.

import cpu/simd512
import ./evaluation { Evaluation }
import ./scales { Piece, Scales }

// Whether the model points back the way that this round came from `earlier`, with little gained.
pub fn has_overshot(round: Evaluation, earlier: Evaluation, scales: Scales) -> Bool {
  require round.point.size == scales.size, earlier.point.size == scales.size

  round.mismatch >= 0.9 * earlier.mismatch and is_against(round, :from, earlier.point, scales)
}

// Whether a step of `mixing` and then this correction would go against the model's own movement.
pub fn is_backward(round: Evaluation, mixing: F64, correction: [F64], scales: Scales) -> Bool {
  require round.point.size == scales.size, correction.size == scales.size

  is_against(round, :after_step(mixing), correction, scales)
}

// How a vector describes a movement: as where it came from, or as what follows a damped step.
type Movement = from | after_step(F64)

inline fn Movement.along(self, given: F64, point: F64, residual: F64) -> F64 {
  match self {
    :from => point - given
    :after_step(mixing) => mixing * residual + given
  }
}

fn is_against(round: Evaluation, movement: Movement, given: [F64], scales: Scales) -> Bool {
  require round.point.size == scales.size, given.size == scales.size

  Estimate { agreement, distance } = scales.fold(
    Estimate {},
    piece => estimate(round, movement, given, piece),
    (a, b) => Estimate { agreement: a.agreement + b.agreement, distance: a.distance + b.distance },
  )

  // Each sum is off by at most an epsilon of the distance for each entry, and a few more.
  doubt = 4.0 * F64.epsilon() * (F64(scales.size) + 8.0) * distance
  if is_moderate(distance) and is_moderate(round.mismatch) and agreement.abs() > doubt {
    agreement < 0.0
  } else {
    var total = Estimate {}
    for piece in scales.pieces { total = add_in_order(total, round, movement, given, piece) }
    total.agreement < 0.0
  }
}

// The distance adds up the magnitudes of the scaled movement. No term of the agreement is larger
// than its term of the distance, since no scaled residual is larger than the mismatch.
data Estimate { agreement: F64 = 0.0, distance: F64 = 0.0 }

// Products and quotients of four such numbers are far from overflowing or vanishing.
fn is_moderate(x: F64) -> Bool { 1e-50 <= x <= 1e50 }

fn add_in_order(
  before: Estimate,
  round: Evaluation,
  movement: Movement,
  given: [F64],
  piece: Piece,
) -> Estimate {
  require piece.end() <= round.point.size, given.size == round.point.size

  var total = before
  piece.each_scale((offset, scale) => {
    i = piece.start + offset
    moved = movement.along(given[i], round.point[i], round.residual(i)) / scale

    // Dividing by the mismatch keeps the products from overflowing or vanishing.
    total.agreement += round.residual(i) / scale / round.mismatch * moved
    total.distance += moved.abs()
  })

  total
}

const lanes = 8

simd fn estimate(round: Evaluation, movement: Movement, given: [F64], piece: Piece) -> Estimate {
  require piece.end() <= round.point.size, given.size == round.point.size

  simd512.enable()
  if piece.common_scale() is not some(scale) or not is_moderate(scale) {
    return add_in_order(Estimate {}, round, movement, given, piece)
  }

  var products = [0.0; lanes], distances = [0.0; lanes], at = piece.start
  while at + lanes <= piece.end() {
    for lane in 0..lanes {
      residual = round.residual(at + lane)
      moved = movement.along(given[at + lane], round.point[at + lane], residual)
      products[lane] += residual * moved
      distances[lane] += moved.abs()
    }

    at += lanes
  }

  var product = products.sum(), distance = distances.sum()
  for i in at..piece.end() {
    moved = movement.along(given[i], round.point[i], round.residual(i))
    product += round.residual(i) * moved
    distance += moved.abs()
  }

  Estimate { agreement: product / (scale * scale * round.mismatch), distance: distance / scale }
}

// The least squares of a shallow history, with a copy of the code for each size and every loop
// unrolled. Each number comes from the same operations as in `Equations.solve_by_rows`. But the
// Cholesky factor is built a column at a time, so that few divisions have to wait for each other.

import ./slots { are_below }

pub const max_changes = 12

// A change that's `redundant` is given by its age.
pub type Outcome = solved | redundant(Size) | too_close_to_call

// `cosines` has a row of `max_changes` for each slot.
pub simd fn solve(
  cosines: [F64],
  overlaps: [F64],
  lengths: [F64],
  slots: [Size],
  redundancy: F64,
  edit weights: [F64],
) -> Outcome {
  require cosines.size == max_changes * max_changes, overlaps.size == max_changes
  require slots.size <= max_changes, lengths.size == max_changes, weights.size == max_changes
  proved require are_below(slots, max_changes)
  claim if result is :redundant(age) { age < slots.size }

  match slots.size {
    1 => solve_for<1>(cosines, overlaps, lengths, slots, redundancy, edit weights)
    2 => solve_for<2>(cosines, overlaps, lengths, slots, redundancy, edit weights)
    3 => solve_for<3>(cosines, overlaps, lengths, slots, redundancy, edit weights)
    4 => solve_for<4>(cosines, overlaps, lengths, slots, redundancy, edit weights)
    5 => solve_for<5>(cosines, overlaps, lengths, slots, redundancy, edit weights)
    6 => solve_for<6>(cosines, overlaps, lengths, slots, redundancy, edit weights)
    7 => solve_for<7>(cosines, overlaps, lengths, slots, redundancy, edit weights)
    8 => solve_for<8>(cosines, overlaps, lengths, slots, redundancy, edit weights)
    9 => solve_for<9>(cosines, overlaps, lengths, slots, redundancy, edit weights)
    10 => solve_for<10>(cosines, overlaps, lengths, slots, redundancy, edit weights)
    11 => solve_for<11>(cosines, overlaps, lengths, slots, redundancy, edit weights)
    12 => solve_for<12>(cosines, overlaps, lengths, slots, redundancy, edit weights)
    else => :solved
  }
}

inline fn solve_for<size>(
  cosines: [F64],
  overlaps: [F64],
  lengths: [F64],
  slots: [Size],
  redundancy: F64,
  edit weights: [F64],
) -> Outcome {
  threshold = redundancy * redundancy

  var factor = [[0.0; size]; size], rests = [0.0; size], growths = [0.0; size]
  for age in 0..size {
    novelty = 1.0 - sum_below<size>(age, k => factor[age][k] * factor[age][k])
    bound = sum_below<size>(age, k => factor[age][k].abs() * growths[k])
    if not is_surely_novel(novelty, bound, threshold) {
      return if novelty > threshold { :too_close_to_call } else { :redundant(age) }
    }

    diagonal = novelty.sqrt()
    factor[age][age] = diagonal
    for older in 0..size {
      if older > age {
        explained = sum_below<size>(age, k => factor[older][k] * factor[age][k])
        factor[older][age] =
          (cosines[slots[age] * max_changes + slots[older]] - explained) / diagonal
      }
    }

    canceled = sum_below<size>(age, k => factor[age][k] * rests[k])
    rests[age] = (overlaps[slots[age]] - canceled) / diagonal
    growths[age] = (1.0 + bound) / diagonal
  }

  for age in reverse 0..size {
    weight = rests[age] / factor[age][age]
    weights[age] = -weight / lengths[slots[age]]
    for newer in reverse 0..size {
      if newer < age { rests[newer] -= weight * factor[age][newer] }
    }
  }

  :solved
}

// Adds up the first `count` terms. The loop has a fixed length so that it's unrolled, and adding to
// -0.0 changes nothing, so that takes no instruction.
inline fn sum_below<size>(count: Int, term: fn(Int) -> F64) -> F64 {
  var total = -0.0
  for k in 0..size {
    if k < count { total += term(k) }
  }

  total
}

// Whether a change is sure not to be redundant, given a bound on the length of the blend of newer
// ones that explains it. The bound comes from substituting with every sign at its worst, which is
// much cheaper than finding the blend. The 1.001 is ample for rounding.
pub fn is_surely_novel(novelty: F64, bound: F64, threshold: F64) -> Bool {
  novelty > threshold * (1.0 + 1.001 * bound * bound)
}

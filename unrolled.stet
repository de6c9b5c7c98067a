// The least squares of a shallow history, with a copy of the code for each size and every loop
// unrolled. Each number comes from the same operations as in `Equations.solve_by_rows`. But the
// Cholesky factor is built a column at a time, so that few divisions have to wait for each other.

import cpu/simd512

pub const max_changes = 12

// A change that's `redundant` is given by its age.
pub type Outcome = solved | redundant(Size) | too_close_to_call

// `cosines` has a row of `max_changes` for each slot.
pub simd fn solve(
  cosines: [F64],
  overlaps: [F64],
  lengths: [F64],
  slots: [Size],
  redundancy: F64,
  edit weights: [F64],
) -> Outcome {
  require cosines.size == max_changes * max_changes, overlaps.size == max_changes
  require slots.size <= max_changes, lengths.size == max_changes, weights.size == max_changes

  simd512.enable()
  match slots.size {
    1 => solve_for<1>(cosines, overlaps, lengths, slots, redundancy, edit weights)
    2 => solve_for<2>(cosines, overlaps, lengths, slots, redundancy, edit weights)
    3 => solve_for<3>(cosines, overlaps, lengths, slots, redundancy, edit weights)
    4 => solve_for<4>(cosines, overlaps, lengths, slots, redundancy, edit weights)
    5 => solve_for<5>(cosines, overlaps, lengths, slots, redundancy, edit weights)
    6 => solve_for<6>(cosines, overlaps, lengths, slots, redundancy, edit weights)
    7 => solve_for<7>(cosines, overlaps, lengths, slots, redundancy, edit weights)
    8 => solve_for<8>(cosines, overlaps, lengths, slots, redundancy, edit weights)
    9 => solve_for<9>(cosines, overlaps, lengths, slots, redundancy, edit weights)
    10 => solve_for<10>(cosines, overlaps, lengths, slots, redundancy, edit weights)
    11 => solve_for<11>(cosines, overlaps, lengths, slots, redundancy, edit weights)
    12 => solve_for<12>(cosines, overlaps, lengths, slots, redundancy, edit weights)
    else => :solved
  }
}

inline fn solve_for<size>(
  cosines: [F64],
  overlaps: [F64],
  lengths: [F64],
  slots: [Size],
  redundancy: F64,
  edit weights: [F64],
) -> Outcome {
  threshold = redundancy * redundancy

  // Until its column is reached, a place in these two has the sum that's to be subtracted there.
  var factor = [[0.0; size]; size], rests = [0.0; size]
  var bounds = [0.0; size]
  for age in 0..size {
    novelty = 1.0 - factor[age][age]
    if not is_surely_novel(novelty, bounds[age], threshold) {
      return if novelty > threshold { :too_close_to_call } else { :redundant(age) }
    }

    diagonal = novelty.sqrt()
    factor[age][age] = diagonal
    for older in 0..size {
      if older > age {
        cosine = cosines[slots[age] * max_changes + slots[older]]
        factor[older][age] = (cosine - factor[older][age]) / diagonal
        for other in 0..size {
          if age < other <= older {
            factor[older][other] += factor[older][age] * factor[other][age]
          }
        }
      }
    }

    rests[age] = (overlaps[slots[age]] - rests[age]) / diagonal
    growth = (1.0 + bounds[age]) / diagonal
    for older in 0..size {
      if older > age {
        rests[older] += factor[older][age] * rests[age]
        bounds[older] += factor[older][age].abs() * growth
      }
    }
  }

  for age in reverse 0..size {
    weight = rests[age] / factor[age][age]
    weights[age] = -weight / lengths[slots[age]]
    for newer in reverse 0..size {
      if newer < age { rests[newer] -= weight * factor[age][newer] }
    }
  }

  :solved
}

// Whether a change is sure not to be redundant, given a bound on the length of the blend of newer
// ones that explains it. The bound comes from substituting with every sign at its worst, which is
// much cheaper than finding the blend. The 1.001 is ample for rounding.
pub fn is_surely_novel(novelty: F64, bound: F64, threshold: F64) -> Bool {
  novelty > threshold * (1.0 + 1.001 * bound * bound)
}

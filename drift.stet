// How far rounding may have moved a total that the model conserves.
//
// No change between rounds would move such a total, but for its rounding. A shortcut is a blend of
// those changes, so it multiplies their errors, and hands the result on to the next change. The
// model never undoes that, so it can grow with every round until the total is lost.
//
// The totals aren't known, so their errors can't be measured. But they all grow in the same way,
// whatever their weights. So some made-up errors are put through the same blends in their place.

import ./evaluation { Evaluation }
import ./scales { Scales }
import ./slots { are_below }

// One error could cancel by chance, but hardly all of these at once.
const samples = 8

// Each is in units of one rounding of the total.
type Errors = [F64; samples]

// A shortcut may move a total by this many roundings, which is about 1 part in 1e8. That leaves
// room for a long loop of runs to add up.
const max_roundings = 1e8

// What rounding may have done in a movement, which is a change between rounds or a shortcut. Both
// sizes are estimates of a largest entry, in units of the scales.
pub data Drift {
  errors: Errors = [0.0; samples],
  distance: F64 = 0.0,

  // The size of the run's points, which is what rounding goes by. It's the size of the start, or
  // the longest distance since.
  magnitude: F64 = 0.0,

  // It picks the errors that the movement adds. Two changes mustn't share one, or those would
  // cancel, so it counts the changes, and goes on counting from one run to the next.
  seed: u64 = 0,
}

// Takes the magnitude from a run's start.
pub fn Drift.start_at(edit self, start: Evaluation, scales: Scales) {
  require start.point.size == scales.size

  @magnitude = scales.fold(
    start.mismatch,
    piece => piece.largest_scaled(i => start.point[piece.start + i]),
    (a, b) => max(a, b),
  )
}

// Returns the drift from the end of this movement on, which is none yet.
pub fn Drift.following(self) -> Drift { Drift { magnitude: @magnitude, seed: @seed +% 1 } }

// Returns the drift of a shortcut from here, which goes `distance` by a share of the blend of the
// changes in these slots.
pub simd fn Drift.of_shortcut(
  self,
  distance: F64,
  share: F64,
  changes: [Drift],
  slots: [Size],
  weights: [F64],
) -> Drift {
  require weights.size == slots.size
  proved require are_below(slots, changes.size)

  magnitude = max(@magnitude, distance)
  var errors = [0.0; samples], squares = 0.0
  for age, slot in slots {
    (change, weight) = (changes[slot], share * weights[age])

    // A change that's carried from a run with larger points was rounded more coarsely.
    coarseness = if change.magnitude > magnitude { change.magnitude / magnitude } else { 1.0 }
    for k in 0..samples { errors[k] += weight * coarseness * change.errors[k] }

    term = weight * (change.distance / magnitude)
    squares += term * term
  }

  // Adding up the blend rounds each of its terms, which may be far larger than their sum.
  own = made_up_errors(@seed)
  for k in 0..samples { errors[k] += squares.sqrt() * own[k] }
  Drift { errors, distance, magnitude }
}

// Whether a shortcut with this drift would keep the totals. A NaN isn't harmless.
pub fn Drift.is_harmless(self) -> Bool {
  var squares = 0.0
  for error in @errors { squares += error * error }
  squares <= F64(samples) * max_roundings * max_roundings
}

// Adds a shortcut that was accepted.
pub fn Drift.extend(edit self, shortcut: Drift) {
  for k in 0..samples { @errors[k] += shortcut.errors[k] }
  @distance += shortcut.distance
}

// Returns the drift of the change between two rounds, which is this movement and the model's own.
pub fn Drift.of_change(self, base: Evaluation, round: Evaluation) -> Drift {
  var errors = made_up_errors(@seed)
  for k in 0..samples {
    // With `keep_totals` off, these can overflow. A NaN would make a snapshot unequal to itself.
    errors[k] += if @errors[k].is_nan() { F64.infinity() } else { @errors[k] }
  }

  distance = @distance + max(base.mismatch, round.mismatch)
  Drift { errors, distance, magnitude: max(@magnitude, distance), seed: @seed }
}

// Returns errors with a mean of 0 and a spread of 1, from the bytes of a hash.
fn made_up_errors(seed: u64) -> Errors {
  var hash = (seed +% 1) *% 0x9e3779b97f4a7c15
  hash = (hash ^ (hash >> 32)) *% 0xbf58476d1ce4e5b9
  bytes = (hash ^ (hash >> 29)).le_bytes()
  var errors = [0.0; samples]
  for k in 0..samples { errors[k] = (F64(bytes[k]) - 127.5) * (1.0 / 74.0) }
  errors
}

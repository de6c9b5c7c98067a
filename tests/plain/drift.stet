// Made-up rounding errors, which go through the same blends as those of a conserved total would.

import ./vectors { add_multiple }

// What rounding may have done in a movement. The errors are in roundings of a point of this
// magnitude.
pub data Drift {
  errors: List<F64> = List.filled(8, 0.0),
  distance: F64 = 0.0,
  magnitude: F64 = 0.0,
  seed: u64 = 0,
}

// Adds the errors of a new rounding, which is this many times the usual.
pub fn Drift.add_rounding(edit self, size: F64) {
  var hash = (@seed +% 1) *% 0x9e3779b97f4a7c15
  hash = (hash ^ (hash >> 32)) *% 0xbf58476d1ce4e5b9
  hash = hash ^ (hash >> 29)
  errors = List.filled_by(8, k => (F64((hash >> (8 * k)) & 255) - 127.5) * (1.0 / 74.0))
  add_multiple(edit @errors, size, errors)
}

// Whether the errors' root mean square is over 1e8.
pub fn Drift.is_too_large(self) -> Bool {
  var squares = 0.0
  for error in @errors { squares += error * error }
  squares.is_nan() or squares > 8.0 * 1e16
}

// How far a shortcut may go. A prediction that has just overshot is likely to overshoot again, as
// when the answer is near the edge of what the model accepts. So the next ones are cut short, and
// get their length back as they succeed.
//
// A length is the largest entry of a shortcut's correction, in units of the scales.

// Where the mismatch is nearly flat, a prediction is very long and the safeguard sees nothing wrong
// with it. So the limit starts at this many times the mismatch.
const first_stretch = 1000.0

// No shortcut is longer than this many times the mismatch. At 1e16 times, the model's step would be
// lost in rounding, and the point would seem to have settled. An entry whose own step is far below
// the mismatch can still be carried that far.
const max_stretch = 1e9

pub type Reach { limit: F64?, last_length: F64, was_cut: Bool }

pub fn Reach.new() -> Reach { Reach { limit: none, last_length: 0.0, was_cut: false } }

// Returns the share of a correction to take. One that's no longer than the mismatch is always
// allowed, so that the limit can't shrink to nothing.
pub fn Reach.allow(edit self, length: F64, mismatch: F64) -> F64 {
  limit = @limit else (first_stretch * mismatch)
  allowed = min(max(limit, mismatch), max_stretch * mismatch)
  @limit = limit
  @was_cut = length > allowed
  @last_length = if @was_cut { allowed } else { length }
  if @was_cut { allowed / length } else { 1.0 }
}

// The last shortcut was accepted, and didn't overshoot. The limit grows slowly enough that the way
// back from an overshoot ends with a shorter step. Doubling would repeat the overshoot forever.
pub fn Reach.widen(edit self) {
  if @was_cut { @limit = @last_length * 1.5 }
}

// The last shortcut was abandoned, or overshot.
pub fn Reach.narrow(edit self) { @limit = @last_length / 4.0 }

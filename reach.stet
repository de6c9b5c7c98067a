// How far a shortcut may go. A prediction that has just overshot is likely to overshoot again, as
// when the answer is near the edge of what the model accepts. So the next ones are cut short, and
// get their length back as they succeed.
//
// A length is the largest entry of a shortcut's correction, in units of the scales.

pub type Reach { limit: F64, last_length: F64, was_cut: Bool }

pub fn Reach.new() -> Reach {
  Reach { limit: F64.infinity(), last_length: 0.0, was_cut: false }
}

// Returns the share of a correction to take. One that's no longer than the mismatch is always
// allowed, so that the limit can't shrink to nothing.
pub fn Reach.allow(edit self, length: F64, mismatch: F64) -> F64 {
  allowed = max(@limit, mismatch)
  @was_cut = length > allowed
  @last_length = if @was_cut { allowed } else { length }
  if @was_cut { allowed / length } else { 1.0 }
}

pub fn Reach.note_accepted(edit self) {
  if @was_cut { @limit = @last_length * 2.0 }
}

pub fn Reach.note_abandoned(edit self) { @limit = @last_length / 4.0 }

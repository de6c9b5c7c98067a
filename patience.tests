// Returns the indexes of the mismatches that are followed by a paused round.
fn pauses(mismatches: [F64]) -> List<Int> {
  var patience = Patience.new(), paused = List<Int>()
  for index, mismatch in mismatches {
    patience.note_accepted(mismatch, is_shortcut: not patience.is_paused())
    if patience.is_paused() { paused.push(index) }
  }

  paused
}

test "pauses double while there's no progress" {
  expect pauses(List.filled(40, 1.0)) == [10, 21, 22, 33, 34, 35, 36]
}

test "slow but steady progress needs no pause" {
  expect pauses(List.filled_by(100, i => 0.98.powi(i))).is_empty()
}

test "progress ends a pause, and the next one is short again" {
  expect pauses(List.filled(22, 1.0) + List.filled(15, 0.5)) == [10, 21, 32]
}

test "damped steps that make no progress don't bring on a pause" {
  var patience = Patience.new()
  for _ in 0..100 {
    patience.note_accepted(1.0, is_shortcut: false)
    expect not patience.is_paused()
  }
}

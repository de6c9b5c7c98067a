// The changes that a run had stored, for another run to start from. They're laid out plainly, since
// the other run's depth may call for the other kind of store.

import ./scales { Scales }

// The difference between two rounds.
internal data Change {
  // The change in the residual is `length` times this unit vector.
  direction: List<F64>,
  length: F64,
  target: List<F64>,

  // The dot product of `direction` with that of each older change, from the oldest.
  cosines: List<F64>,
}

pub type Snapshot {
  // The changes were measured with these two, and mean nothing with any others.
  scales: Scales,
  mixing: F64,

  // The oldest is first.
  internal readonly changes: List<Change>,
}
  claim every i, change in @changes {
    change.direction.size == @scales.size
      and change.target.size == @scales.size
      and change.cosines.size == i
  }

// Returns a snapshot with no changes. It fits any run, and is the same as giving none.
pub fn Snapshot.empty() -> Snapshot { Snapshot { scales: Scales.of([]), mixing: 1.0, changes: [] } }

internal fn Snapshot.of(take changes: List<Change>, scales: Scales, mixing: F64) -> Snapshot {
  proved require every i, change in changes {
    change.direction.size == scales.size
      and change.target.size == scales.size
      and change.cosines.size == i
  }

  Snapshot { scales, mixing, changes }
}

// Returns the number of changes that it holds.
pub fn Snapshot.size(self) -> Size { @changes.size }

// The changes that a run had stored, for another run to start from. They're laid out plainly, since
// the other run's depth may call for the other kind of store.

import ./scales { Scales }
import ./totals_guard { Drift }

// The difference between two rounds.
internal data Change {
  // The change in the residual is `length` times this unit vector.
  direction: List<F64>,
  length: F64,
  target_change: List<F64>,
  drift: Drift,

  // The dot product of `direction` with that of each older change, from the oldest.
  cosines: List<F64>,
}

// What differs between a run and the one that a snapshot came from.
pub type Misfit = size | scale | mixing

pub type Snapshot {
  // The changes were measured with these two, and mean nothing with any others.
  scales: Scales,
  mixing: F64,

  // The oldest is first.
  internal readonly changes: List<Change>,
}
  claim are_whole(@changes, @scales.size)

// Returns a snapshot with no changes. It fits any run, and is the same as giving none.
pub fn Snapshot.empty() -> Snapshot { Snapshot { scales: Scales.of([]), mixing: 1.0, changes: [] } }

internal fn Snapshot.of(take changes: List<Change>, scales: Scales, mixing: F64) -> Snapshot {
  proved require are_whole(changes, scales.size)

  Snapshot { scales, mixing, changes }
}

// Returns the number of changes that it holds.
pub fn Snapshot.size(self) -> Size { @changes.size }

// Returns the first thing that keeps it from fitting a run with these settings.
internal fn Snapshot.misfit(self, scales: Scales, mixing: F64) -> Misfit? {
  claim (result is none) == @fits(scales.each(), mixing)
  claim if result is some(misfit) { @first_differs_in(misfit, scales.each(), mixing) }

  if @changes.is_empty() { return none }
  if scales.size != @scales.size { return :size }
  if any i in 0..scales.size { scales.at(i) != @scales.at(i) } { return :scale }
  if mixing != @mixing { :mixing } else { none }
}

// The claims are written in terms of these definitions.

// Each change has this many entries, and a cosine for each older one.
internal spec fn are_whole(changes: [Change], entries: Size) -> Bool {
  every i, change in changes {
    change.direction.size == entries
      and change.target_change.size == entries
      and change.cosines.size == i
  }
}

internal spec fn Snapshot.fits(self, scales: [F64], mixing: F64) -> Bool {
  @size() == 0 or (@has_scales(scales) and @mixing == mixing)
}

internal spec fn Snapshot.first_differs_in(
  self,
  misfit: Misfit,
  scales: [F64],
  mixing: F64,
) -> Bool {
  match misfit {
    :size => @scales.size != scales.size
    :scale => @scales.size == scales.size and not @has_scales(scales)
    :mixing => @has_scales(scales) and @mixing != mixing
  }
}

internal spec fn Snapshot.is_from(self, scales: Scales, mixing: F64) -> Bool {
  identical(@scales, scales) and identical(@mixing, mixing)
}

spec fn Snapshot.has_scales(self, scales: [F64]) -> Bool {
  scales.size == @scales.size and every i in 0..scales.size { scales[i] == @scales.at(i) }
}

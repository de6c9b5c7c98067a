// Recent rounds, and the prediction of where they're heading (Anderson mixing, type II).
//
// A point's residual is its output less the point, in units of each entry's scale. Its target is
// where a step of `mixing` toward its output would land. The history holds how both changed from
// one round to the next. It finds the blend of those changes that best cancels the newest residual,
// by least squares, and applies the same blend to the newest target. A change in the residual is
// kept as a length and a unit vector, which is its direction.

import ./equations { Equations }
import ./evaluation { Evaluation }
import ./large { Large }
import ./options { Options }
import ./scales { Scales }
import ./slots { Slots }
import ./small { Small }
import ./snapshot { Change, are_whole }
import ./totals_guard { TotalsGuard }
import ./vectors { length_of }

// The two give the same answers, and differ only in how they lay out the changes.
type Store = small(Box<Small>) | large(Large)

pub type History {
  pub readonly entries: Size,
  pub readonly depth: Size,

  // The round that the next change will be measured from.
  base: Frozen<Evaluation>? = none,
  slots: Slots = Slots.new(),
  store: Store,
  equations: Equations,
  pub readonly guard: TotalsGuard,
}
  // A dropped change's memory is kept for the next one, so that counts toward the depth too.
  claim @slots.size <= @slots.limit() <= @depth
  claim @slots.limit() <= @equations.width and @slots.limit() == @guard.drifts.size
  claim match @store {
    :small(store) => store.entries == @entries and small.fits(@entries, @depth)
    :large(store) => store.entries == @entries and store.target_changes.size == @slots.limit()
  }

  claim if @base is some(base) { base.point.size == @entries }

// It begins with the changes that are carried from another run, given from the oldest, less those
// that are too old or redundant for this one.
pub fn History.new(scales: Scales, options: Options, carried: [Change] = []) -> History {
  proved require are_whole(carried, scales.size)
  claim result.depth == options.depth and result.entries == scales.size
  claim if carried.is_empty() { result.is_blank() }

  store: Store = if small.fits(scales.size, options.depth) {
    :small(Small.new(scales, options.mixing))
  } else {
    :large(Large.new(scales.size, options.mixing))
  }

  var history = History {
    entries: scales.size,
    depth: options.depth,
    store,
    equations: Equations.new(options.redundancy),
    guard: TotalsGuard.new(scales.size),
  }

  for change in carried.last_items(options.depth) { history.carry(change) }
  history.slots.mark_all_carried()
  if history.size() > 0 { history.equations.solve(edit history.slots) }
  history
}

// Returns the number of changes that are stored.
pub fn History.size(self) -> Size { @slots.size }

// Returns how many of those were carried from another run.
pub fn History.carried(self) -> Size { @slots.carried }

// Returns a copy of the stored changes, from the oldest.
pub fn History.changes(self) -> List<Change> {
  slots = @slots.in_use().reversed()
  List.filled_by(slots.size, i => {
    slot = slots[i]
    (direction, target_change) = match @store {
      :small(store) => (store.direction_in(slot), store.target_change_in(slot))
      :large(store) => (store.direction_in(slot), copy store.target_changes[slot])
    }

    cosines = @equations.cosines_of(slot, slots[..i])
    drift = @guard.drifts[slot]
    Change { direction, length: @equations.lengths[slot], target_change, drift, cosines }
  })
}

// Drops every change. The next one is still measured from the newest round.
pub fn History.forget(edit self) { @slots.clear() }

// Learns from a round, drops what that makes too old or redundant, and finds the round's blend.
pub fn History.add(edit self, take round: Frozen<Evaluation>, scales: Scales) {
  require round.point.size == @entries, scales.size == @entries
  claim if (old self).is_blank() { @size() == 0 }

  if @depth == 0 { return }

  // The first round brings no change, since carried ones may come from a different model.
  base = replace(edit @base, round) else {
    @guard.note_start(round, scales)
    if @size() > 0 {
      @compare(round, scales)
      @equations.solve(edit @slots)
    }

    return
  }

  match round.first_clear_change(base) {
    some(sample) if has_length(base, round, sample, scales) => @add_change(base, round, scales)
    some(_) => @compare(round, scales)
    // A change that's lost in rounding would predict anything. The base stays where it was, so that
    // such changes add up until they can be measured.
    none => {
      @base = base
      @compare(round, scales)
    }
  }

  @equations.solve(edit @slots)
  @guard.note_span(@entries, @slots, @equations)
}

// Works out the correction for the round that was added last. That's what to add to its target, to
// reach the predicted fixed point. Returns its largest entry in units of the scales, or a NaN.
pub fn History.correct(edit self, scales: Scales) -> F64 {
  require scales.size == @entries
  claim @correction().size == @entries

  weights = @equations.weights[..@slots.size]
  match edit @store {
    :small(store) => store.correct(@slots.in_use(), weights)
    :large(store) => store.correct(scales, @slots.in_use(), weights)
  }
}

// Returns what `correct` worked out.
pub fn History.correction(self) -> [F64] {
  match @store {
    :small(store) => store.correction[..@entries]
    :large(store) => store.correction[..]
  }
}

// Has the guard estimate the shortcut that a share of the correction leads to, given its length.
pub fn History.estimate_shortcut(edit self, share: F64, length: F64) {
  @guard.estimate_shortcut(share, length, @slots.in_use(), @equations.weights[..@slots.size])
}

// Notes that the next round to be added is that shortcut.
pub fn History.note_accepted_shortcut(edit self) { @guard.note_accepted_shortcut() }

// Uses up the correction, and returns the point that a share of it leads to, if that's finite.
pub fn History.shortcut(edit self, share: F64, round: Evaluation, scales: Scales) -> List<F64>? {
  require round.point.size == @entries, scales.size == @entries
  proved require @correction().size == @entries

  match edit @store {
    :small(store) => store.shortcut(share)
    :large(store) => store.shortcut(share, round, scales)
  }
}

// Offers the memory of a round that nothing else needs.
pub fn History.recycle(edit self, take round: Frozen<Evaluation>) {
  if edit @store is :large(store) { store.recycle(round) }
}

// Whether the length of the residual's change is finite and above 0. `sample` is one entry's
// change, which isn't 0.
fn has_length(from: Evaluation, to: Evaluation, sample: F64, scales: Scales) -> Bool {
  require from.point.size == scales.size, to.point.size == scales.size

  could_overflow = (from.mismatch + to.mismatch) * (1.0 + scales.largest) > 1e200
  could_vanish = sample.abs() < 1e-200 * scales.largest
  if not could_overflow and not could_vanish { return true }

  length = length_of(scales.divide(i => to.residual(i) - from.residual(i)))
  length > 0.0 and length.is_finite()
}

// Stores a carried change as the newest. Nothing has been dropped yet, so the slots go by age.
fn History.carry(edit self, change: Change) {
  proved require change.direction.size == @entries and change.target_change.size == @entries
  proved require @slots.limit() == @size() < @depth and @size() <= change.cosines.size

  slot = @slots.add(@depth)
  match edit @store {
    :small(store) => store.carry(slot, change)
    :large(store) => store.carry(change)
  }

  @equations.set_cosines(slot, change.cosines.last_items(slot))
  @equations.set_length(slot, change.length)
  @guard.note_carried(change.drift)
}

inline fn History.add_change(edit self, base: Evaluation, round: Evaluation, scales: Scales) {
  require base.point.size == @entries, round.point.size == @entries
  require scales.size == @entries, @depth > 0

  slot = @slots.add(@depth)
  length = match edit @store {
    :small(store) => store.add(base, round, slot, edit @equations)
    :large(store) => store.add(base, round, scales, @slots.in_use(), edit @equations)
  }

  @equations.set_length(slot, length)
  @guard.note_change(slot, base, round)
}

// Measures the stored changes against a round that brought no change of its own.
fn History.compare(edit self, round: Evaluation, scales: Scales) {
  require round.point.size == @entries, scales.size == @entries

  newest_slot = @slots.in_use().first() else return
  match edit @store {
    :small(store) => store.compare(round, newest_slot, edit @equations)
    :large(store) => store.compare(round, scales, @slots.in_use(), edit @equations)
  }
}

// It has no change, and no round to measure one from.
pub spec fn History.is_blank(self) -> Bool { @size() == 0 and @base is none }

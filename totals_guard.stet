// Keeps shortcuts from moving a total that the model conserves.
//
// No change between rounds would move such a total, but for its rounding. A shortcut is a blend of
// those changes, so it multiplies their errors, and hands the result on to the next change. The
// model never undoes that, so it can grow with every round until the total is lost.
//
// The totals aren't known, so their errors can't be measured. But they all grow in the same way,
// whatever their weights. So some made-up errors are put through the same blends in their place:
//
// 1. `note_change` gives each stored change a `Drift`, which has its errors.
// 2. `estimate_shortcut` blends those as a shortcut blends the changes.
// 3. `refuses_shortcut` says whether the result is too large. If so, the history is cleared, since
//    the errors are in the stored changes, and later shortcuts from those would be no better.
// 4. Otherwise the shortcut is proposed, and if it's accepted, `note_accepted_shortcut` saves its
//    errors for the next change.
//
// The estimates are made even with `keep_totals` off, since a run with it on may get the changes
// from a snapshot. They only stop once `note_span` finds that no total can be conserved.

import ./equations { Equations }
import ./evaluation { Evaluation }
import ./options { default_redundancy }
import ./scales { Scales }
import ./slots { Slots, are_below }

// One error could cancel by chance, but hardly all of these at once.
const samples = 8

// Each is in units of one rounding of the total.
type Errors = [F64; samples]

// A shortcut may move a total by this many roundings, which is about 1 part in 1e8. That leaves
// room for a long loop of runs to add up.
const max_roundings = 1e8

// A direction only rules out a total if the run has moved along it by over this many roundings. A
// model's output is allowed to be off by 8, so a change between two rounds by 16, and this leaves a
// margin over that. Too low a figure would take rounding for a direction, and drop the guard.
const clear_roundings = 100.0

// What rounding may have done in a stored change. It goes with the change into a snapshot.
pub data Drift {
  errors: Errors,

  // How far the change goes. Like each size here, it's an estimate of a largest entry, in units of
  // the scales.
  distance: F64,

  // These are what the guard had when it noted the change.
  magnitude: F64,
  seed: u64,
}

// What rounding may have done in one shortcut, or in several in a row.
data Movement { errors: Errors = [0.0; samples], distance: F64 = 0.0 }

pub type TotalsGuard {
  // The drift of each slot's change.
  pub readonly drifts: List<Drift> = [],

  // The last shortcut that was estimated.
  shortcut: Movement = Movement {},

  // The shortcuts that have been accepted since the run last stored a change.
  since_change: Movement = Movement {},

  // The size of the run's points, which is what rounding goes by. It's the size of the start, or
  // the longest change since.
  magnitude: F64 = 0.0,

  // It picks the errors that the next change adds. Two changes mustn't share one, or those would
  // cancel, so it counts the changes, and goes on counting from one run to the next.
  seed: u64 = 0,

  // This is false once it's clear that the model conserves no total.
  may_conserve: Bool,
}

// A single entry that was conserved would have settled at its start.
pub fn TotalsGuard.new(entries: Size) -> TotalsGuard { TotalsGuard { may_conserve: entries > 1 } }

// Takes in the drift of a change from another run, which is in a new slot.
pub fn TotalsGuard.note_carried(edit self, drift: Drift) {
  @drifts.push(drift)
  @seed = drift.seed +% 1
}

pub fn TotalsGuard.note_start(edit self, start: Evaluation, scales: Scales) {
  require start.point.size == scales.size

  @magnitude = scales.fold(
    start.mismatch,
    piece => piece.largest_scaled(i => start.point[piece.start + i]),
    (a, b) => max(a, b),
  )
}

// Works out the drift of the change between two rounds, which has been stored in this slot. It
// comes from the shortcuts between them and the model's own step.
pub fn TotalsGuard.note_change(edit self, slot: Size, base: Evaluation, round: Evaluation) {
  proved require slot <= @drifts.size
  claim @drifts.size == max(old @drifts.size, slot + 1)

  var errors = made_up_errors(@seed)
  for k, error in @since_change.errors {
    // With `keep_totals` off, these can overflow. A NaN would make a snapshot unequal to itself.
    errors[k] += if error.is_nan() { F64.infinity() } else { error }
  }

  distance = @since_change.distance + max(base.mismatch, round.mismatch)
  @magnitude = max(@magnitude, distance)
  drift = Drift { errors, distance, magnitude: @magnitude, seed: @seed }
  if slot == @drifts.size { @drifts.push(drift) } else { @drifts[slot] = drift }

  @since_change = Movement {}
  @seed = @seed +% 1
}

// Estimates the shortcut that takes a share of a correction with this length. The correction is the
// blend of the changes in these slots.
pub inline fn TotalsGuard.estimate_shortcut(
  edit self,
  share: F64,
  length: F64,
  slots: [Size],
  weights: [F64],
) {
  require weights.size == slots.size
  proved require are_below(slots, @drifts.size)

  distance = share.abs() * length
  errors = if @may_conserve { @blend(share, distance, slots, weights) } else { [0.0; samples] }
  @shortcut = Movement { errors, distance }
}

// Whether the shortcut that was just estimated mustn't be proposed.
pub fn TotalsGuard.refuses_shortcut(self, keep_totals: Bool) -> Bool {
  keep_totals and not @shortcut.is_harmless()
}

pub fn TotalsGuard.note_accepted_shortcut(edit self) {
  for k in 0..samples { @since_change.errors[k] += @shortcut.errors[k] }
  @since_change.distance += @shortcut.distance
}

// The weights of a conserved total are at right angles to every change in the residual. So there's
// no such total if the changes that are left, once the redundant ones have been dropped, span every
// direction. Carried changes may come from a different model, and don't count.
pub inline fn TotalsGuard.note_span(edit self, entries: Size, slots: Slots, equations: Equations) {
  proved require slots.limit() <= equations.width

  if not @may_conserve or slots.size != entries or slots.carried > 0 { return }

  // With a finer `redundancy`, rounding in the least squares could pass for a new direction.
  if equations.redundancy < default_redundancy { return }

  // The other changes leave at least about `redundancy` of each one unexplained.
  rounding = clear_roundings * F64.epsilon() * @magnitude
  if slots.in_use().all(slot => equations.redundancy * equations.lengths[slot] > rounding) {
    @may_conserve = false
  }
}

// Returns the errors of a shortcut that goes `distance`, by a share of the blend of these changes.
simd fn TotalsGuard.blend(
  self,
  share: F64,
  distance: F64,
  slots: [Size],
  weights: [F64],
) -> Errors {
  require weights.size == slots.size
  proved require are_below(slots, @drifts.size)

  magnitude = max(@magnitude, distance)
  var errors = [0.0; samples], squares = 0.0
  for age, slot in slots {
    (change, weight) = (@drifts[slot], share * weights[age])

    // A change that's carried from a run with larger points was rounded more coarsely.
    coarseness = if change.magnitude > magnitude { change.magnitude / magnitude } else { 1.0 }
    for k in 0..samples { errors[k] += weight * coarseness * change.errors[k] }

    term = weight * (change.distance / magnitude)
    squares += term * term
  }

  // Adding up the blend rounds each of its terms, which may be far larger than their sum.
  own = made_up_errors(@seed)
  for k in 0..samples { errors[k] += squares.sqrt() * own[k] }
  errors
}

// Whether it would keep the totals. A NaN isn't harmless.
fn Movement.is_harmless(self) -> Bool {
  var squares = 0.0
  for error in @errors { squares += error * error }
  squares <= F64(samples) * max_roundings * max_roundings
}

// A random byte's mean, and its standard deviation, which is about 256 over the square root of 12.
const byte_mean = 127.5
const byte_spread = 74.0

// Returns errors with a mean of 0 and a spread of 1, from the bytes of a hash.
fn made_up_errors(seed: u64) -> Errors {
  var hash = (seed +% 1) *% 0x9e3779b97f4a7c15
  hash = (hash ^ (hash >> 32)) *% 0xbf58476d1ce4e5b9
  bytes = (hash ^ (hash >> 29)).le_bytes()
  var errors = [0.0; samples]
  for k in 0..samples {
    errors[k] = (F64(bytes[k]) - byte_mean) * (1.0 / byte_spread)
  }

  errors
}

// Recent rounds, and the prediction of where they're heading (Anderson mixing, type II).
//
// A point's residual is its output less the point, in units of each entry's scale. Its target is
// where a step of `mixing` toward its output would land. The history holds how both changed from
// one round to the next. It finds the blend of those changes that best cancels the newest residual,
// by least squares, and applies the same blend to the newest target.
//
// The least squares go by the normal equations, since keeping them up to date only reads the stored
// vectors, where a QR update would rewrite them all. They lose twice as many digits, which is
// harmless once the redundant changes are dropped.

import math
import ./drift { Drift }
import ./evaluation { Evaluation }
import /options { Options }
import ./vectors { Triangle, add_multiple, largest_scaled, length_of }

// The difference between two rounds.
pub data Change {
  // The change in the residual is `length` times this unit vector.
  direction: List<F64>,
  length: F64,
  target_change: List<F64>,
  drift: Drift = Drift {},

  // The dot product of `direction` with that of each newer change, the newest first.
  cosines: List<F64> = [],
  is_carried: Bool = false,
}

pub type History {
  pub readonly entries: Size,
  pub readonly depth: Size,
  mixing: F64,
  redundancy: F64,

  // The round that the next change will be measured from.
  base: Frozen<Evaluation>? = none,

  // The newest is first.
  pub readonly changes: List<Change> = [],

  // The Cholesky factor of the changes' cosines.
  factor: Triangle = Triangle.new(),

  // The drift of the movement since the base.
  moved: Drift = Drift {},
  conserves_nothing: Bool = false,
}

pub fn History.new(entries: Size, options: Options, carried: [Change]) -> History {
  var changes =
    carried.first_items(options.depth).map(change => Change { ..change, is_carried: true })
  moved = Drift { seed: if changes.first() is some(newest) { newest.drift.seed + 1 } else { 0 } }
  factor = drop_redundant(edit changes, options.redundancy)
  Options { depth, mixing, redundancy, .. } = options
  History { entries, depth, mixing, redundancy, changes, factor, moved }
}

// Returns the number of changes that are stored.
pub fn History.size(self) -> Size { @changes.size }

// Drops every change. The next one is still measured from the newest round.
pub fn History.forget(edit self) {
  @changes.clear()
  @factor = Triangle.new()
}

pub fn History.restart_seeds(edit self) { @moved.seed = 0 }

// Learns from a round, and drops what that makes too old or redundant. If the round was a shortcut,
// its drift is given.
pub fn History.add(edit self, take round: Frozen<Evaluation>, shortcut: Drift?, scales: [F64]) {
  require round.point.size == @entries, scales.size == @entries

  if @depth == 0 { return }

  if shortcut is some(drift) {
    add_multiple(edit @moved.errors, 1.0, drift.errors)
    @moved.distance += drift.distance
  }

  base = @base else {
    @moved.magnitude = max(round.mismatch, largest_scaled(round.point, scales) else F64.infinity())
    @base = round
    return
  }

  // A change that's lost in rounding would predict anything. The base stays where it is, so that
  // such changes add up until they can be measured.
  if not round.differs_clearly(base) { return }

  measured = change_between(base, round, scales, @mixing)
  own_step = max(base.mismatch, round.mismatch)
  @base = round
  var change = measured else return

  @moved.add_rounding(1.0)
  @moved.errors = @moved.errors.map(error => if error.is_nan() { F64.infinity() } else { error })
  @moved.distance += own_step
  @moved.magnitude = max(@moved.magnitude, @moved.distance)
  change.drift = @moved
  @moved = Drift { magnitude: @moved.magnitude, seed: @moved.seed + 1 }

  @changes.truncate(@depth - 1)
  add_newest(edit @changes, change)
  @factor = drop_redundant(edit @changes, @redundancy)

  // With a change of its own for each entry, all clear of rounding, no total is left to conserve.
  rounding = 100.0 * F64.epsilon() * @moved.magnitude
  clear = @changes.count(kept => not kept.is_carried and @redundancy * kept.length > rounding)
  if @redundancy >= 1e-6 and clear == @entries == @size() { @conserves_nothing = true }
}

// Returns the multiple of each change that best cancels a round's residual.
pub fn History.weights(self, round: Evaluation, scales: [F64]) -> List<F64> {
  require round.point.size == @entries, scales.size == @entries

  residual = List.filled_by(scales.size, i => round.residual(i) / scales[i])
  overlaps = @changes.map(change => math.dot(change.direction, residual))
  shares = @factor.solve_transposed(@factor.solve(overlaps))
  List.filled_by(shares.size, i => -shares[i] / @changes[i].length)
}

// Returns what to add to that round's target, to reach the predicted fixed point.
pub fn History.correction(self, weights: [F64]) -> List<F64> {
  var correction = List.filled(@entries, 0.0)
  for i, change in @changes {
    add_multiple(edit correction, weights[i], change.target_change)
  }

  correction
}

// Returns the drift of a shortcut that goes this far, by these multiples of the changes.
pub fn History.drift_of(self, weights: [F64], distance: F64) -> Drift {
  if @conserves_nothing or @entries == 1 { return Drift { distance } }

  var drift = Drift { distance, magnitude: max(@moved.magnitude, distance), seed: @moved.seed }
  var squares = 0.0
  for i, change in @changes {
    is_coarser = change.drift.magnitude > drift.magnitude
    factor = if is_coarser { change.drift.magnitude / drift.magnitude } else { 1.0 }
    add_multiple(edit drift.errors, weights[i] * factor, change.drift.errors)
    term = weights[i] * (change.drift.distance / drift.magnitude)
    squares += term * term
  }

  drift.add_rounding(squares.sqrt())
  drift
}

// Returns none if the residual didn't change, or its change overflows.
fn change_between(from: Evaluation, to: Evaluation, scales: [F64], mixing: F64) -> Change? {
  require from.point.size == scales.size, to.point.size == scales.size

  var direction = List.filled_by(scales.size, i => (to.residual(i) - from.residual(i)) / scales[i])
  length = length_of(direction)
  if length == 0.0 or not length.is_finite() { return none }

  for edit entry in direction { entry /= length }
  target_change =
    List.filled_by(scales.size, i => to.toward_output(i, mixing) - from.toward_output(i, mixing))
  Change { direction, length, target_change }
}

// Drops each change that's nearly a blend of newer ones, since a newer one says more about where
// the run is now. Returns the Cholesky factor for those that are left.
fn drop_redundant(edit changes: List<Change>, redundancy: F64) -> Triangle {
  var factor = Triangle.new()
  while factor.size() < changes.size {
    at = factor.size()
    row = factor.solve(changes[at].cosines)

    // This is the squared length of the part that the newer changes leave unexplained. Its rounding
    // error grows with the weights of the blend that explains the rest, so the threshold does too.
    novelty = 1.0 - math.dot(row, row)
    blend = factor.solve_transposed(row)
    if novelty > redundancy * redundancy * (1.0 + math.dot(blend, blend)) {
      factor.add_row(row, novelty.sqrt())
    } else {
      remove_change(edit changes, at)
    }
  }

  factor
}

fn add_newest(edit changes: List<Change>, take newest: Change) {
  for edit older in changes {
    older.cosines.insert(0, math.dot(older.direction, newest.direction))
  }

  changes.insert(0, newest)
}

fn remove_change(edit changes: List<Change>, at: Size) {
  for i in at + 1..changes.size { _ = changes[i].cosines.remove(at) }
  _ = changes.remove(at)
}

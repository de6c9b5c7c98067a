// Recent rounds, and the prediction of where they're heading (Anderson mixing, type II).
//
// A point's residual is its output less the point, in units of each entry's scale. Its target is
// where a step of `mixing` toward its output would land. The history holds how both changed from
// one round to the next. It finds the blend of those changes that best cancels the newest residual,
// by least squares, and applies the same blend to the newest target.

import parallel
import cpu/simd512
import ./equations { Equations }
import ./evaluation { Evaluation, part_way }
import ./interleaved { Interleaved }
import ./options { Options }
import ./scales { Piece, Scales, piece_size }
import ./slots { Slots }
import ./striped { Striped }
import ./vectors { length_of }

// The difference between two rounds. The residual changed by `length` times a unit vector, which is
// the change's direction.
data Change { length: F64, target: List<F64> }

// What to add to a round's target, to reach the predicted fixed point. The length is its largest
// entry, in units of the scales.
pub data Correction { entries: List<F64>, length: F64 }

type Directions = interleaved(Interleaved) | striped(Striped)

pub type History {
  pub readonly entries: Size,
  pub readonly depth: Size,
  mixing: F64,

  // The round that the next change will be measured from.
  base: Frozen<Evaluation>? = none,
  slots: Slots = Slots.new(),

  // These two have a place for each slot.
  changes: List<Change> = [],
  directions: Directions,
  equations: Equations,

  // A vector that's finished with, and saves allocating the next correction.
  spare: List<F64> = [],
}
  claim @slots.size <= @depth
  claim if @base is some(base) { base.point.size == @entries }

pub fn History.new(scales: Scales, options: Options) -> History {
  is_small = scales.size <= interleaved.max_entries and options.depth <= interleaved.lanes
  directions: Directions = if is_small {
    :interleaved(Interleaved.new(scales.size))
  } else {
    :striped(Striped.new(scales.is_parallel()))
  }

  History {
    entries: scales.size,
    depth: options.depth,
    mixing: options.mixing,
    directions,
    equations: Equations.new(options.redundancy),
  }
}

// Returns the number of changes that are stored.
pub fn History.size(self) -> Size { @slots.size }

// Drops every change. The next one is still measured from the newest round.
pub fn History.forget(edit self) { @slots.clear() }

// Learns from a round, drops what that makes too old or redundant, and finds the round's blend.
pub fn History.add(edit self, take round: Frozen<Evaluation>, scales: Scales) {
  require round.point.size == @entries, scales.size == @entries

  if @depth == 0 { return }

  base = replace(edit @base, round) else return
  match round.first_clear_change(base) {
    some(sample) if has_length(base, round, sample, scales) =>
      @store(base.into_owned(), round, scales)
    some(_) => @compare(round, scales)
    // A change that's lost in rounding would predict anything. The base stays where it was, so that
    // such changes add up until they can be measured.
    none => {
      @base = base
      @compare(round, scales)
    }
  }

  @equations.solve(edit @slots)
}

// Returns the correction for the round that was added last.
pub fn History.correction(edit self, scales: Scales) -> Correction {
  require scales.size == @entries
  tested claim result.entries.size == @entries

  var entries = @spare.take()
  entries.grow_to(@entries, 0.0)
  slots = @slots.in_use()
  factors =
    List.filled_by(slots.size, age => -@equations.weights[age] / @changes[slots[age]].length)
  length = scales.edit_pieces(
    edit entries,
    (piece, edit part) => blend(edit part, piece, @changes, slots, factors),
  )
  Correction { entries, length }
}

// Whether the length of the residual's change is finite and above 0. `sample` is one entry's
// change, which isn't 0.
fn has_length(from: Evaluation, to: Evaluation, sample: F64, scales: Scales) -> Bool {
  require from.point.size == scales.size, to.point.size == scales.size

  could_overflow = (from.mismatch + to.mismatch) * (1.0 + scales.largest) > 1e200
  could_vanish = sample.abs() < 1e-200 * scales.largest
  if not could_overflow and not could_vanish { return true }

  length = length_of(scales.divide(i => to.residual(i) - from.residual(i)))
  length > 0.0 and length.is_finite()
}

// Stores the change between two rounds. The earlier one's vectors are used as working space.
fn History.store(edit self, take from: Evaluation, to: Evaluation, scales: Scales) {
  slot = @slots.add(@depth)
  if slot == @changes.size {
    @changes.push(Change { length: 0.0, target: List.filled(@entries, 0.0) })
  }

  Evaluation { point, output, .. } = take from
  var change = point, residual = output
  measure(edit change, edit residual, edit @changes[slot].target, to, scales, @mixing)
  match edit @directions {
    :interleaved(directions) => {
      @changes[slot].length = directions.add(slot, edit change, residual)
      @equations.update(slot, directions.sums.cosines, directions.sums.overlaps)
    }
    :striped(directions) => {
      @changes[slot].length = directions.add(@slots.in_use(), change, residual)
      directions.report(@slots.in_use(), residual, edit @equations)
    }
  }

  @spare = change
}

// Measures the stored changes against a round that brought no change of its own.
fn History.compare(edit self, round: Evaluation, scales: Scales) {
  newest = @slots.in_use().first() else return
  residual = scales.divide(i => round.residual(i))
  match edit @directions {
    :interleaved(directions) => {
      directions.compare(newest, residual)
      @equations.update(newest, directions.sums.cosines, directions.sums.overlaps)
    }
    :striped(directions) => {
      directions.compare(@slots.in_use(), residual)
      directions.report(@slots.in_use(), residual, edit @equations)
    }
  }
}

// Turns an earlier round's point into the change in the residual, and its output into the new
// residual, and writes the change in the target.
fn measure(
  edit point: [F64],
  edit output: [F64],
  edit target: [F64],
  to: Evaluation,
  scales: Scales,
  mixing: F64,
) {
  require point.size == scales.size, output.size == scales.size, target.size == scales.size
  require to.point.size == scales.size

  if scales.is_parallel() {
    parallel.each_index(
      scales.pieces.size,
      k => measure_piece(
        edit point.chunk_up_to(k, piece_size),
        edit output.chunk_up_to(k, piece_size),
        edit target.chunk_up_to(k, piece_size),
        to,
        scales.pieces[k],
        mixing,
      ),
    )
  } else {
    for piece in scales.pieces {
      (start, end) = (piece.start, piece.end())
      measure_piece(
        edit point[start..end],
        edit output[start..end],
        edit target[start..end],
        to,
        piece,
        mixing,
      )
    }
  }
}

simd fn measure_piece(
  edit point: [F64],
  edit output: [F64],
  edit target: [F64],
  to: Evaluation,
  piece: Piece,
  mixing: F64,
) {
  require point.size == piece.size, output.size == piece.size, target.size == piece.size
  require piece.end() <= to.point.size

  simd512.enable()
  (new_point, new_output) = (piece.of(to.point), piece.of(to.output))
  piece.each_scale((i, scale) => {
    residual = new_output[i] - new_point[i]
    target[i] =
      part_way(new_point[i], new_output[i], mixing) - part_way(point[i], output[i], mixing)
    point[i] = (residual - (output[i] - point[i])) / scale
    output[i] = residual / scale
  })
}

// Writes one piece of the blend of the targets' changes, and returns that piece's length.
simd fn blend(
  edit part: [F64],
  piece: Piece,
  changes: [Change],
  slots: [Size],
  factors: [F64],
) -> F64 {
  require part.size == piece.size, factors.size == slots.size

  simd512.enable()
  if part.size >= 32 {
    blend_by<32>(edit part, piece.start, changes, slots, factors)
  } else if part.size >= 8 {
    blend_by<8>(edit part, piece.start, changes, slots, factors)
  } else {
    blend_by<1>(edit part, piece.start, changes, slots, factors)
  }

  piece.largest_scaled(i => part[i])
}

// Works on `width` entries at a time. The last of those groups may overlap the one before.
inline fn blend_by<width>(
  edit part: [F64],
  start: Size,
  changes: [Change],
  slots: [Size],
  factors: [F64],
) {
  for group in 0..part.size.ceil_div(width) {
    at = min(group * width, part.size - width)
    var sums = [0.0; width]
    for age, slot in slots {
      target = changes[slot].target[start + at..start + at + width]
      for i in 0..width { sums[i] += factors[age] * target[i] }
    }

    for i in 0..width { part[at + i] = sums[i] }
  }
}

// The vectors of a large or deep history. What limits it is how fast memory can be read, so it
// makes few passes, works in place, and shares each pass among the cores.

import parallel
import cpu/simd512
import ./equations { Equations }
import ./evaluation { Evaluation }
import ./scales { Piece, Scales, is_worth_sharing, piece_size }
import ./slots { are_below, are_distinct }
import ./snapshot { Change }
import ./striped { Direction, Row, Tile, lanes, running_sums, tile_rows, tile_span, tiles_for }
import ./vectors { extreme_length, is_ordinary_square, weighted_sum }

const entries_fetched_ahead = 128

pub type Large {
  pub readonly entries: Size,
  mixing: F64,

  // Each slot's direction, and its change in the target.
  directions: List<Direction> = [],
  pub readonly target_changes: List<List<F64>> = [],

  // What `correct` worked out. It's empty once its memory has gone to something else.
  pub readonly correction: List<F64> = [],

  // Memory whose contents mean nothing. One vector's worth serves a round's residual, then its
  // correction, and then the next point, so this is empty while `correction` isn't.
  spare: List<F64> = [],
}
  claim @directions.size == @target_changes.size
  claim every direction in @directions { direction.holds(@entries) }
  claim every change in @target_changes { change.size == @entries }

pub fn Large.new(entries: Size, mixing: F64) -> Large { Large { entries, mixing } }

pub fn Large.direction_in(self, slot: Size) -> List<F64> {
  require slot < @target_changes.size

  @directions[slot].to_list(@entries)
}

// Stores a change from another run in a new slot.
pub fn Large.carry(edit self, change: Change) {
  require change.direction.size == @entries, change.target_change.size == @entries

  @directions.push(Direction.of(change.direction))
  @target_changes.push(change.target_change)
}

// Stores the change between two rounds in `slots[0]`, and returns its length.
pub fn Large.add(
  edit self,
  base: Evaluation,
  round: Evaluation,
  scales: Scales,
  slots: [Size],
  edit equations: Equations,
) -> F64 {
  require base.point.size == @entries, round.point.size == @entries, scales.size == @entries
  proved require slots.size > 0 and are_distinct(slots) and slots[0] <= @target_changes.size
  proved require are_below(slots, max(@target_changes.size, slots[0] + 1))
  claim equations.width >= @target_changes.size == max(old @target_changes.size, slots[0] + 1)
  claim every i in 0..@entries {
    identical(@target_changes[slots[0]][i], round.target_shift(base, i, @mixing))
  }

  claim every slot, change in old @target_changes {
    slot == slots[0] or identical(@target_changes[slot], change)
  }

  slot = slots[0]
  if slot == @target_changes.size {
    @directions.push(Direction.new(scales.size))
    @target_changes.push(List.filled(scales.size, 0.0))
  }

  var residual = @take_spare()
  pair = Pair { base, round, mixing: @mixing }
  pair.measure(scales, edit @target_changes[slot], edit residual, edit @directions[slot])
  squares = @directions[slot].sum_of_squares(scales.size)
  length = if is_ordinary_square(squares) {
    squares.sqrt()
  } else {
    extreme_length(scales.divide(i => pair.residual_change(i)))
  }

  striped.multiply(edit @directions, slots, length, residual, edit equations)
  @spare = residual
  length
}

// Measures the stored changes against a round that brought no change of its own.
pub fn Large.compare(
  edit self,
  round: Evaluation,
  scales: Scales,
  slots: [Size],
  edit equations: Equations,
) {
  require round.point.size == @entries, scales.size == @entries
  proved require slots.size > 0 and are_distinct(slots) and are_below(slots, @target_changes.size)
  claim equations.width >= @target_changes.size

  residual = scales.divide(i => round.residual(i))
  striped.multiply(edit @directions, slots, 1.0, residual, edit equations)
  @correction = []
  @spare = residual
}

// Blends the changes into a correction, and returns its length.
pub fn Large.correct(edit self, scales: Scales, slots: [Size], weights: [F64]) -> F64 {
  require scales.size == @entries, weights.size == slots.size
  proved require are_below(slots, @target_changes.size)
  claim @correction.size == @entries
  claim is_blend(@correction, 0, @target_changes, slots, weights)

  @correction = @take_spare()
  target_changes = @target_changes[..]
  scales.edit_pieces(edit @correction, (number, edit part) => {
    invariant is_blend(
      @correction[..min(number * piece_size, @correction.size)],
      0,
      target_changes,
      slots,
      weights,
    )

    blend(edit part, scales.pieces[number], target_changes, slots, weights)
  })
}

// Turns the correction into the point that a share of it leads to, and returns that if it's finite.
pub fn Large.shortcut(edit self, share: F64, round: Evaluation, scales: Scales) -> List<F64>? {
  require @correction.size == scales.size, round.point.size == scales.size
  claim if result is some(point) { point.size == scales.size and point.all(x => x.is_finite()) }
  claim if result is some(point) { round.is_shortcut(point, 0, @mixing, share, old @correction) }

  var point = replace(edit @correction, [])
  if not is_worth_sharing(point.size) {
    return if add_to_target(edit point, 0, share, round, @mixing) { point } else { none }
  }

  var are_finite = List.filled(scales.pieces.size, false)
  parallel.each_index(are_finite.size, k => {
    invariant every i in 0..min(k * piece_size, point.size) {
      point[i].is_finite() or not are_finite[i / piece_size]
    }

    are_finite[k] =
      add_to_target(edit point.chunk_up_to(k, piece_size), k * piece_size, share, round, @mixing)
  })

  if are_finite.has(false) { none } else { point }
}

// Takes a round's point in place of the list that became a shortcut, to save clearing a new one.
pub fn Large.recycle(edit self, take round: Frozen<Evaluation>) {
  if @spare.is_empty() and @correction.is_empty() { @spare = round.into_owned().point }
}

// Returns a vector to be overwritten. It's only new if there's no memory to use again.
fn Large.take_spare(edit self) -> List<F64> {
  claim result.size == @entries

  if @spare.is_empty() { swap(edit @spare, edit @correction) }
  spare = replace(edit @spare, [])
  if spare.size == @entries { spare } else { List.filled(@entries, 0.0) }
}

// The two rounds that a change is between.
data Pair { base: read Evaluation, round: read Evaluation, mixing: F64 }

spec fn Pair.holds(self, entries: Int) -> Bool {
  @base.point.size == entries and @round.point.size == entries
}

// `part` has the change in the target, for the entries from `start` on.
spec fn Pair.is_target_change(self, part: [F64], start: Int) -> Bool {
  0 <= start <= @round.point.size - part.size
    and @holds(@round.point.size)
    and every i in 0..part.size {
      identical(part[i], @round.target_shift(@base, start + i, @mixing))
    }
}

inline fn Pair.residual_change(self, index: Size) -> F64 {
  @round.residual(index) - @base.residual(index)
}

inline fn Pair.target_change(self, index: Size) -> F64 {
  @round.toward_output(index, @mixing) - @base.toward_output(index, @mixing)
}

// Writes the change in the target, the new residual, and the change in the residual.
fn Pair.measure(
  self,
  scales: Scales,
  edit target_change: [F64],
  edit residual: [F64],
  edit residual_change: Direction,
) {
  require target_change.size == scales.size, residual.size == scales.size
  proved require @holds(scales.size) and residual_change.holds(scales.size)
  claim residual_change.holds(scales.size)
  claim @is_target_change(target_change, 0)

  tail_start = scales.size - residual_change.tail.size
  for i in tail_start..scales.size {
    target_change[i] = @target_change(i)
    residual[i] = @round.residual(i) / scales.at(i)
    residual_change.tail[i - tail_start] = @residual_change(i) / scales.at(i)
  }

  edit stripes = residual_change.stripes
  @measure_stripes(
    scales,
    edit target_change,
    edit residual,
    edit stripes[0],
    edit stripes[1],
    edit stripes[2],
    edit stripes[3],
  )
}

// The stripes are separate parameters, since a parallel pass can only edit a chunk of a named list.
fn Pair.measure_stripes(
  self,
  scales: Scales,
  edit target_change: [F64],
  edit residual: [F64],
  edit first: [Tile],
  edit second: [Tile],
  edit third: [Tile],
  edit fourth: [Tile],
) {
  require target_change.size == scales.size, residual.size == scales.size
  require first.size == second.size == third.size == fourth.size == tiles_for(scales.size)
  proved require @holds(scales.size)
  spec tail_start = target_change.size - target_change.size % running_sums
  claim @is_target_change(target_change[..tail_start], 0)
  claim identical(target_change[tail_start..], (old target_change)[tail_start..])

  tiles = piece_size / tile_span
  if is_worth_sharing(scales.size) {
    parallel.each_index(
      scales.pieces.size,
      k => @measure_piece(
        scales.pieces[k],
        edit target_change.chunk_up_to(k, piece_size),
        edit residual.chunk_up_to(k, piece_size),
        edit first.chunk_up_to(k, tiles),
        edit second.chunk_up_to(k, tiles),
        edit third.chunk_up_to(k, tiles),
        edit fourth.chunk_up_to(k, tiles),
      ),
    )
  } else {
    for k in 0..scales.pieces.size {
      @measure_piece(
        scales.pieces[k],
        edit target_change.chunk_up_to(k, piece_size),
        edit residual.chunk_up_to(k, piece_size),
        edit first.chunk_up_to(k, tiles),
        edit second.chunk_up_to(k, tiles),
        edit third.chunk_up_to(k, tiles),
        edit fourth.chunk_up_to(k, tiles),
      )
    }
  }
}

simd fn Pair.measure_piece(
  self,
  piece: Piece,
  edit target_change: [F64],
  edit residual: [F64],
  edit first: [Tile],
  edit second: [Tile],
  edit third: [Tile],
  edit fourth: [Tile],
) {
  require target_change.size == piece.size, residual.size == piece.size
  require first.size == second.size == third.size == fourth.size == tiles_for(piece.size)
  require piece.end() <= @base.point.size == @round.point.size
  spec tail_start = target_change.size - target_change.size % running_sums
  claim @is_target_change(target_change[..tail_start], piece.start)
  claim identical(target_change[tail_start..], (old target_change)[tail_start..])

  simd512.enable()
  for number in 0..piece.size / running_sums {
    (at, tile, row) = (number * running_sums, number / tile_rows, number % tile_rows)
    first[tile][row] = @measure_row(piece, at, edit target_change, edit residual)
    second[tile][row] = @measure_row(piece, at + lanes, edit target_change, edit residual)
    third[tile][row] = @measure_row(piece, at + 2 * lanes, edit target_change, edit residual)
    fourth[tile][row] = @measure_row(piece, at + 3 * lanes, edit target_change, edit residual)
  }
}

inline fn Pair.measure_row(
  self,
  piece: Piece,
  at: Size,
  edit target_change: [F64],
  edit residual: [F64],
) -> Row {
  var target_changes = [0.0; lanes], residuals = [0.0; lanes], residual_changes = [0.0; lanes]
  for lane in 0..lanes {
    index = piece.start + at + lane
    target_changes[lane] = @target_change(index)
    residuals[lane] = @round.residual(index)
    residual_changes[lane] = @residual_change(index)
  }

  piece.divide_row(at, edit residuals)
  piece.divide_row(at, edit residual_changes)
  for lane in 0..lanes { target_change[at + lane] = target_changes[lane] }
  for lane in 0..lanes { residual[at + lane] = residuals[lane] }
  residual_changes
}

// Writes one piece of the blend of the changes in the target, and returns that piece's length.
simd fn blend(
  edit part: [F64],
  piece: Piece,
  target_changes: [List<F64>],
  slots: [Size],
  weights: [F64],
) -> F64 {
  require part.size == piece.size, weights.size == slots.size
  proved require are_below(slots, target_changes.size)
  proved require every change in target_changes { piece.end() <= change.size }
  claim is_blend(part, piece.start, target_changes, slots, weights)

  simd512.enable()
  if part.size >= 32 {
    blend_by<32>(edit part, piece.start, target_changes, slots, weights)
  } else if part.size >= 8 {
    blend_by<8>(edit part, piece.start, target_changes, slots, weights)
  } else {
    blend_by<1>(edit part, piece.start, target_changes, slots, weights)
  }

  piece.largest_scaled(i => part[i])
}

// Works on `width` entries at a time. The last of those groups may overlap the one before.
inline fn blend_by<width>(
  edit part: [F64],
  start: Size,
  target_changes: [List<F64>],
  slots: [Size],
  weights: [F64],
) {
  proved require weights.size == slots.size and width <= max(part.size, 1)
  proved require are_below(slots, target_changes.size)
  proved require every change in target_changes { start + part.size <= change.size }

  for group in 0..part.size.ceil_div(width) {
    invariant is_blend(part[..min(group * width, part.size)], start, target_changes, slots, weights)

    at = min(group * width, part.size - width)
    var sums = [0.0; width]
    for age, slot in slots {
      invariant every i in 0..width {
        identical(
          sums[i],
          weighted_sum(weights, entries_at(target_changes, slots, start + at + i), age),
        )
      }

      for line in 0..width / lanes {
        target_changes[slot].prefetch(start + at + entries_fetched_ahead + line * lanes)
      }

      change = target_changes[slot][start + at..start + at + width]
      for i in 0..width { sums[i] += weights[age] * change[i] }
    }

    for i in 0..width { part[at + i] = sums[i] }
  }
}

// Turns a correction's entries from `start` on into those of the point that a share of it leads to.
// Returns whether they're all finite.
simd fn add_to_target(
  edit part: [F64],
  start: Size,
  share: F64,
  round: Evaluation,
  mixing: F64,
) -> Bool {
  require start + part.size <= round.point.size
  claim if result { part.all(x => x.is_finite()) }
  claim round.is_shortcut(part, start, mixing, share, old part)

  simd512.enable()
  var largest = 0.0
  for i in 0..part.size {
    invariant not largest < 0.0

    // `max` keeps a NaN or an infinity, so one test at the end covers every entry.
    invariant not largest.is_finite() or every done in 0..i { part[done].is_finite() }

    entry = round.toward_output(start + i, mixing) + share * part[i]
    part[i] = entry
    largest = max(largest, entry.abs())
  }

  largest.is_finite()
}

// The claims are written in terms of these definitions.

// `part` has the entries from `start` on of the changes' weighted sum, taken from the newest.
spec fn is_blend(
  part: [F64],
  start: Int,
  target_changes: [List<F64>],
  slots: [Size],
  weights: [F64],
) -> Bool {
  weights.size == slots.size and every i in 0..part.size {
    identical(
      part[i],
      weighted_sum(weights, entries_at(target_changes, slots, start + i), slots.size),
    )
  }
}

spec fn entries_at(target_changes: [List<F64>], slots: [Size], index: Int) -> [F64] {
  slots.map(slot => target_changes.get(slot)?.get(index) else 0.0)
}

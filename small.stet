// The vectors of a small, shallow history. What limits it is how long each step waits for the one
// before, so every vector is padded to whole groups, and no loop ends by going one entry at a time.

import math
import cpu/simd512
import ./equations { Equations }
import ./evaluation { Evaluation, part_way }
import ./interleaved { Row, slot_count }
import ./scales { Scales }
import ./slots { are_below }
import ./snapshot { Change }
import ./vectors { largest_magnitude, length_from_squares, weighted_sum }

const group_size = 8

// A blend takes this many entries at a time.
const blend_size = 16
const capacity = 64

type Group = [F64; group_size]
type Padded = [F64; capacity]
type TargetChanges = [[F64; blend_size]; slot_count]

pub type Small {
  mixing: F64,
  pub readonly entries: Size,
  has_scales: Bool = false,
  scales: Padded = [1.0; capacity],
  directions: List<Row>,

  // Each slot's change in the target, for `blend_size` entries at a time.
  target_changes: List<TargetChanges>,

  // The newest change's direction. That change is only dropped along with all the others.
  direction: Padded = [0.0; capacity],

  // These are the newest round's.
  target: Padded = [0.0; capacity],
  residual: Padded = [0.0; capacity],
  pub readonly correction: Padded = [0.0; capacity],
}
  where entries < capacity
    and directions.size == entries
    and target_changes.size * blend_size >= entries
    and target_changes.size * blend_size <= capacity

pub fn fits(entries: Size, depth: Size) -> Bool {
  entries <= interleaved.max_entries and depth <= slot_count
}

pub fn Small.new(scales: Scales, mixing: F64) -> Box<Small> {
  require scales.size < capacity

  var small = Box.of(Small {
    mixing,
    entries: scales.size,
    directions: List.filled(scales.size, [0.0; slot_count]),
    target_changes: List.filled(scales.size.ceil_div(blend_size), [[0.0; blend_size]; slot_count]),
  })

  if scales.pieces.any(piece => piece.common_scale() != 1.0) {
    small.has_scales = true
    for i in 0..scales.size.round_up(group_size) {
      small.scales[i] = scales.at(min(i, scales.size - 1))
    }
  }

  small
}

pub fn Small.direction_in(self, slot: Size) -> List<F64> {
  require slot < slot_count

  @directions.map(row => row[slot])
}

pub fn Small.target_change_in(self, slot: Size) -> List<F64> {
  require slot < slot_count

  List.filled_by(@entries, i => @target_changes[i / blend_size][slot][i % blend_size])
}

// Stores a change from another run in a slot, as the newest. It's padded just as `add` pads one.
pub fn Small.carry(edit self, slot: Size, change: Change) {
  require change.direction.size == @entries,
    change.target_change.size == @entries,
    slot < slot_count

  for i, entry in change.direction {
    @direction[i] = entry
    @directions[i][slot] = entry
  }

  for i in 0..@entries.round_up(group_size) {
    @target_changes[i / blend_size][slot][i % blend_size] =
      change.target_change[min(i, @entries - 1)]
  }
}

// Stores the change between two rounds in a slot, and returns its length.
pub simd fn Small.add(
  edit self,
  base: Evaluation,
  round: Evaluation,
  slot: Size,
  edit equations: Equations,
) -> F64 {
  require base.point.size == @entries, round.point.size == @entries, slot < slot_count
  claim @has_measured(@entries, base, round, slot)

  simd512.enable()
  var at: Size = 0
  while at + group_size <= @entries {
    invariant at % group_size == 0 and @has_measured(at, base, round, slot)

    @measure(at, base, round, slot, lane => at + lane)
    at += group_size
  }

  if at < @entries {
    @measure(at, base, round, slot, lane => min(at + lane, round.point.size - 1))
  }

  change = @direction[..@entries]
  length = length_from_squares(change, math.dot(change, change))
  for start in 0..@entries by group_size {
    for lane in 0..group_size { @direction[start + lane] /= length }
  }

  for i in 0..@entries { @directions[i][slot] = @direction[i] }
  @report(slot, edit equations)
  length
}

// Measures one group. Lanes past the last entry repeat it, which changes no largest magnitude.
inline fn Small.measure(
  edit self,
  at: Size,
  base: Evaluation,
  round: Evaluation,
  slot: Size,
  index_of: fn(Int) -> Int,
) {
  old_point = load(base.point, index_of)
  old_output = load(base.output, index_of)
  point = load(round.point, index_of)
  output = load(round.output, index_of)

  var residual = [0.0; group_size]
  var residual_change = [0.0; group_size]
  var target = [0.0; group_size]
  var target_change = [0.0; group_size]
  for lane in 0..group_size {
    residual[lane] = output[lane] - point[lane]
    residual_change[lane] = residual[lane] - (old_output[lane] - old_point[lane])
    target[lane] = part_way(point[lane], output[lane], @mixing)
    target_change[lane] = target[lane] - part_way(old_point[lane], old_output[lane], @mixing)
  }

  if @has_scales {
    for lane in 0..group_size {
      residual_change[lane] /= @scales[at + lane]
      residual[lane] /= @scales[at + lane]
    }
  }

  store(edit @direction, at, residual_change)
  store(edit @residual, at, residual)
  store(edit @target, at, target)
  store(edit @target_changes[at / blend_size][slot], at % blend_size, target_change)
}

inline fn load(vector: [F64], index_of: fn(Int) -> Int) -> Group {
  var group = [0.0; group_size]
  for lane in 0..group_size { group[lane] = vector[index_of(lane)] }
  group
}

inline fn store(edit vector: [F64], at: Size, group: Group) {
  for lane in 0..group_size { vector[at + lane] = group[lane] }
}

// Measures the stored changes against a round that brought no change of its own.
pub fn Small.compare(edit self, round: Evaluation, newest_slot: Size, edit equations: Equations) {
  require round.point.size == @entries, newest_slot < slot_count
  claim round.is_damped_step(@target[..@entries], @mixing)

  for i in 0..@entries.round_up(group_size) {
    entry = min(i, @entries - 1)
    @residual[i] = round.residual(entry) / @scales[i]
    @target[i] = round.toward_output(entry, @mixing)
  }

  @report(newest_slot, edit equations)
}

inline fn Small.report(self, newest_slot: Size, edit equations: Equations) {
  sums = interleaved.multiply(@directions, @direction[..@entries], @residual[..@entries])
  equations.update(newest_slot, sums.cosines, sums.overlaps)
}

// Blends the changes into a correction, and returns its length.
pub simd fn Small.correct(edit self, slots: [Size], weights: [F64]) -> F64 {
  require weights.size == slots.size
  proved require are_below(slots, slot_count)
  claim every i in 0..@entries {
    identical(
      @correction[i],
      weighted_sum(weights, entries_at(@target_changes, slots, i), slots.size),
    )
  }

  simd512.enable()
  var largest = [0.0; blend_size]
  for number, changes in @target_changes {
    at = number * blend_size
    var sums = [0.0; blend_size]
    for age, slot in slots {
      invariant every lane in 0..blend_size {
        identical(
          sums[lane],
          weighted_sum(weights, entries_at(@target_changes, slots, at + lane), age),
        )
      }

      for lane in 0..blend_size { sums[lane] += weights[age] * changes[slot][lane] }
    }

    for lane in 0..blend_size { @correction[at + lane] = sums[lane] }
    if @has_scales {
      for lane in 0..blend_size { sums[lane] /= @scales[at + lane] }
    }

    for lane in 0..blend_size { largest[lane] = max(largest[lane], sums[lane].abs()) }
  }

  var length = 0.0
  for lane in 0..blend_size { length = max(length, largest[lane]) }
  length
}

// Returns the point that a share of the correction leads to, if it's finite.
pub simd fn Small.shortcut(self, share: F64) -> List<F64>? {
  claim if result is some(point) { point.size == @entries and point.all(x => x.is_finite()) }
  claim if result is some(point) {
    every i in 0..@entries { identical(point[i], @target[i] + share * @correction[i]) }
  }

  simd512.enable()
  var point =
    List.filled_by(@entries.round_up(group_size), i => @target[i] + share * @correction[i])
  if not largest_magnitude(point.size, i => point[i]).is_finite() { return none }

  point.truncate(@entries)
  point
}

// The claims are written in terms of these definitions.

// The first `count` entries of the round's target are stored, and so are those of its change.
spec fn Small.has_measured(
  self,
  count: Int,
  base: Evaluation,
  round: Evaluation,
  slot: Size,
) -> Bool {
  require base.point.size == @entries, round.point.size == @entries, slot < slot_count

  count <= @entries and every i in 0..count {
    identical(@target[i], round.toward_output(i, @mixing))
      and identical(
        @target_changes[i / blend_size][slot][i % blend_size],
        round.target_shift(base, i, @mixing),
      )
  }
}

// One entry of each of these slots' changes in the target.
spec fn entries_at(target_changes: [TargetChanges], slots: [Size], index: Int) -> [F64] {
  slots.map(
    slot => target_changes.get(index / blend_size)?.get(slot)?.get(index % blend_size) else 0.0
  )
}

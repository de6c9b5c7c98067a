// The least squares that blend the stored changes so as to cancel the newest residual.
//
// They go by the normal equations, since keeping those up to date only reads the stored vectors,
// where a QR update would rewrite them all. They lose twice as many digits, which is harmless once
// the redundant changes are dropped.

import math
import ./slots { Slots, are_below }
import ./unrolled { is_surely_novel, max_changes }
import ./vectors { Triangle }

pub type Equations {
  pub readonly redundancy: F64,

  // There's room for this many slots.
  pub readonly width: Size = max_changes,

  // Each slot has a row, with the dot product of its direction and that of each older slot.
  cosines: List<F64> = List.filled(max_changes * max_changes, 0.0),

  // The dot product of each slot's direction and the newest residual.
  overlaps: List<F64> = List.filled(max_changes, 0.0),

  // The length of each slot's change.
  pub readonly lengths: List<F64> = List.filled(max_changes, 0.0),

  // It begins with the multiple of each change, from the newest, that was last found.
  pub readonly weights: List<F64> = List.filled(max_changes, 0.0),
}
  claim @cosines.size == @width * @width and @width >= max_changes
  claim @overlaps.size == @width and @lengths.size == @width and @weights.size == @width

pub fn Equations.new(redundancy: F64) -> Equations { Equations { redundancy } }

// Takes in each slot's dot products with the newest direction and the newest residual.
pub inline fn Equations.update(edit self, newest_slot: Size, cosines: [F64], overlaps: [F64]) {
  require newest_slot < cosines.size, overlaps.size == cosines.size
  claim @width >= cosines.size
  claim every slot in 0..cosines.size {
    identical(@cosine(newest_slot, slot), cosines.get(slot))
      and identical(@overlap(slot), overlaps.get(slot))
  }

  while cosines.size > @width {
    decreases cosines.size - @width

    @widen()
  }

  @cosines.chunk(newest_slot, @width)[..cosines.size].copy_from(cosines)
  @overlaps[..overlaps.size].copy_from(overlaps)
}

// Takes in the dot products of a new slot's direction with those of the slots below it.
pub fn Equations.set_cosines(edit self, slot: Size, cosines: [F64]) {
  require slot <= @width, cosines.size == slot
  claim @width > slot

  if slot == @width { @widen() }
  @cosines.chunk(slot, @width)[..slot].copy_from(cosines)
}

pub fn Equations.set_length(edit self, slot: Size, length: F64) {
  require slot < @lengths.size

  @lengths[slot] = length
}

// Returns the dot product of a slot's direction with that of each of these older slots.
pub fn Equations.cosines_of(self, slot: Size, older_slots: [Size]) -> List<F64> {
  proved require slot < @width and are_below(older_slots, @width)

  older_slots.map(older => @cosines[slot * @width + older])
}

// The new cosines are only four times as many as a list already holds, so no count can overflow.
fn Equations.widen(edit self) {
  claim @width == 2 * old @width

  width = 2 * @width
  var cosines = List.filled(4 * @cosines.size, 0.0)
  for row in 0..@width {
    cosines.chunk(row, width)[..@width].copy_from(@cosines.chunk(row, @width))
  }

  @cosines = cosines
  @overlaps.grow_to(width, 0.0)
  @lengths.grow_to(width, 0.0)
  @weights.grow_to(width, 0.0)
  @width = width
}

// Drops each change that's nearly a blend of newer ones, since a newer one says more about where
// the run is now, and finds the weights of those that are left.
pub fn Equations.solve(edit self, edit slots: Slots) {
  proved require slots.limit() <= @width
  claim slots.limit() == (old slots).limit()
  claim slots.size <= old slots.size

  while @width == max_changes {
    decreases slots.size

    match unrolled.solve(
      @cosines,
      @overlaps,
      @lengths,
      slots.in_use(),
      @redundancy,
      edit @weights,
    ) {
      :solved => return
      :redundant(age) => slots.remove(age)
      :too_close_to_call => break
    }
  }

  @solve_by_rows(edit slots)
}

// Builds the Cholesky factor of the cosines, a row at a time.
simd fn Equations.solve_by_rows(edit self, edit slots: Slots) {
  proved require slots.limit() <= @width
  claim slots.limit() == (old slots).limit()
  claim slots.size <= old slots.size

  var factor = Triangle.new(), growths = List<F64>()
  threshold = @redundancy * @redundancy
  while factor.size() < slots.size {
    decreases slots.size - factor.size()

    age = factor.size()
    slot = slots.in_use()[age]
    row = factor.solve(slots.in_use()[..age].map(newer => @cosines[newer * @width + slot]))

    novelty = 1.0 - math.dot(row, row)
    bound = math.sum_of_pairs(row, growths, (entry, growth) => entry.abs() * growth)
    if is_surely_novel(novelty, bound, threshold)
        or is_novel(novelty, factor.solve_transposed(row), threshold) {
      factor.add_row(row, novelty.sqrt())
      growths.push((1.0 + bound) / novelty.sqrt())
    } else {
      slots.remove(age)
    }
  }

  overlaps = slots.in_use().map(slot => @overlaps[slot])
  shares = factor.solve_transposed(factor.solve(overlaps))
  for age, slot in slots.in_use() { @weights[age] = -shares[age] / @lengths[slot] }
}

// The novelty is the squared length of the part that the newer changes leave unexplained. Its
// rounding error grows with the blend that explains the rest, so the threshold does too.
fn is_novel(novelty: F64, blend: [F64], threshold: F64) -> Bool {
  novelty > threshold * (1.0 + math.dot(blend, blend))
}

// The claims are written in terms of these definitions.

pub spec fn Equations.cosine(self, newer_slot: Int, older_slot: Int) -> F64? {
  @cosines.get(newer_slot * @width + older_slot)
}

pub spec fn Equations.overlap(self, slot: Int) -> F64? { @overlaps.get(slot) }

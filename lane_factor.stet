// The Cholesky factor of a shallow history, built a column at a time with a vector lane for each
// slot. Each number comes from the same operations as in `Equations.solve_by_rows`.

import cpu/simd512
import ./slots { Slots }

// The last lane has the overlaps, so that factoring also does the forward substitution.
pub const lanes = 12

type Column = [F64; lanes]

pub type LaneFactor { columns: [Column; lanes], diagonal: [F64; lanes] }

pub fn LaneFactor.new() -> LaneFactor {
  LaneFactor { columns: [[0.0; lanes]; lanes], diagonal: [0.0; lanes] }
}

// Factors the table, and drops the changes that are plainly redundant. It stops and returns false
// at one that's too close to call.
pub simd fn LaneFactor.build(edit self, table: [F64], edit slots: Slots, redundancy: F64) -> Bool {
  require table.size == lanes * lanes, slots.limit() < lanes

  simd512.enable()
  threshold = redundancy * redundancy

  // The weights that would blend a change from the newer ones add up to at most its bound.
  var explained = [0.0; lanes], bounds = [0.0; lanes], age: Size = 0
  while age < slots.size {
    decreases slots.size - age

    slot = slots.in_use()[age]
    novelty = 1.0 - explained[slot]
    bound = bounds[slot]
    if not novelty > threshold * (1.0 + 1.001 * bound * bound) {
      if novelty > threshold { return false }
      slots.remove(age)
      continue
    }

    var column = [0.0; lanes]
    for newer in @columns[..age] {
      for lane in 0..lanes { column[lane] += newer[slot] * newer[lane] }
    }

    diagonal = novelty.sqrt()
    for lane in 0..lanes {
      column[lane] = (table[slot * lanes + lane] - column[lane]) / diagonal
    }

    for lane in 0..lanes { explained[lane] += column[lane] * column[lane] }
    growth = (1.0 + bound) / diagonal
    for lane in 0..lanes { bounds[lane] += growth * column[lane].abs() }
    @columns[age] = column
    @diagonal[age] = diagonal
    age += 1
  }

  true
}

// Does the back substitution.
pub fn LaneFactor.find_weights(self, slots: [Size], edit weights: List<F64>) {
  weights.grow_to(slots.size, 0.0)
  for age in reverse 0..slots.size {
    column = @columns[age]
    var rest = column[lanes - 1]
    for older in reverse age + 1..slots.size { rest -= weights[older] * column[slots[older]] }
    weights[age] = rest / @diagonal[age]
  }
}

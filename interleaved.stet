// The stored directions of a small model. Each entry has a row with a vector lane for each slot, so
// all the dot products are added up side by side, each in `math.dot`'s order.

import math
import cpu/simd512
import ./vectors { length_from_squares }

// With more, `math.dot`'s 32 running sums would each have several entries.
pub const max_entries = 63

pub const lanes = 12

type Row = [F64; lanes]
pub data Sums { cosines: Row = [0.0; lanes], overlaps: Row = [0.0; lanes] }

pub type Interleaved { rows: List<Row>, pub readonly sums: Sums = Sums {} }

pub fn Interleaved.new(entries: Size) -> Interleaved {
  Interleaved { rows: List.filled(entries, [0.0; lanes]) }
}

// Turns a change into its direction, stores that in a slot, and returns the change's length. It
// also works out `sums`.
pub simd fn Interleaved.add(edit self, slot: Size, edit change: [F64], residual: [F64]) -> F64 {
  require slot < lanes, change.size == @rows.size, residual.size == @rows.size

  simd512.enable()
  length = length_from_squares(change, math.dot(change, change))
  for edit entry in change { entry /= length }
  for i, entry in change { @rows[i][slot] = entry }
  @sums = multiply(Terms { rows: @rows, newest: change, residual })
  length
}

// Works out `sums`, for a residual that brought no new direction.
pub fn Interleaved.compare(edit self, newest_slot: Size, residual: [F64]) {
  require newest_slot < lanes, residual.size == @rows.size

  newest = @rows.map(row => row[newest_slot])
  @sums = multiply(Terms { rows: @rows, newest, residual })
}

data Terms { rows: [Row], newest: [F64], residual: [F64] }
  where newest.size == rows.size and residual.size == rows.size

inline fn multiply(terms: Terms) -> Sums {
  size = terms.rows.size
  grouped = if size < 16 { 0 } else { size - size % 4 }
  var total = Sums {}
  if grouped > 0 {
    for first in 0..2 {
      total = plus(total, plus(terms.sum_of_4(first), terms.sum_of_4(first + 2)))
    }
  }

  for i in grouped..size { total = plus(total, terms.at(i)) }
  total
}

// Each of these returns one running sum, at the stage where that many are left.

inline fn Terms.sum_of_4(self, index: Size) -> Sums {
  if @rows.size >= 32 {
    return @fold(4, index, @sum_of_8(index), @sum_of_8(index + 4))
  }

  var total = plus(plus(plus(@at(index), @at(index + 4)), @at(index + 8)), @at(index + 12))
  for group in 4..@rows.size / 4 { total = plus(total, @at(4 * group + index)) }
  total
}

inline fn Terms.sum_of_8(self, index: Size) -> Sums {
  @fold(8, index, @sum_of_16(index), @sum_of_16(index + 8))
}

inline fn Terms.sum_of_16(self, index: Size) -> Sums {
  @fold(16, index, @at(index), @at(index + 16))
}

// Joins two running sums into one of `count`, which takes one more entry if that many are left.
inline fn Terms.fold(self, count: Size, index: Size, low: Sums, high: Sums) -> Sums {
  left = @rows.size % (2 * count)
  var total = plus(low, high)
  if left >= count { total = plus(total, @at(@rows.size - left + index)) }
  total
}

inline fn Terms.at(self, index: Size) -> Sums {
  var term = Sums {}
  for lane in 0..lanes { term.cosines[lane] = @rows[index][lane] * @newest[index] }
  for lane in 0..lanes { term.overlaps[lane] = @rows[index][lane] * @residual[index] }
  term
}

inline fn plus(a: Sums, b: Sums) -> Sums {
  var total = Sums {}
  for lane in 0..lanes { total.cosines[lane] = a.cosines[lane] + b.cosines[lane] }
  for lane in 0..lanes { total.overlaps[lane] = a.overlaps[lane] + b.overlaps[lane] }
  total
}

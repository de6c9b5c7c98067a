// The stored directions of a small model. Each entry has a row with a vector lane for each slot, so
// all the dot products are added up side by side, each in `math.dot`'s order.

// With more, `math.dot`'s 32 running sums would each have several entries.
pub const max_entries = 63

pub const lanes = 12

pub type Row = [F64; lanes]
pub data Sums { cosines: Row = [0.0; lanes], overlaps: Row = [0.0; lanes] }

data Terms { rows: [Row], newest: [F64], residual: [F64] }
  where newest.size == rows.size and residual.size == rows.size

// Returns each slot's dot products with the newest direction and with the residual.
pub inline fn multiply(rows: [Row], newest: [F64], residual: [F64]) -> Sums {
  require rows.size <= max_entries, newest.size == rows.size, residual.size == rows.size

  terms = Terms { rows, newest, residual }
  size = rows.size
  grouped = if size < 16 { 0 } else { size - size % 4 }
  var total = Sums {}
  if grouped > 0 {
    for first in 0..2 {
      total = plus(total, plus(terms.sum_of_4(first), terms.sum_of_4(first + 2)))
    }
  }

  for i in grouped..size { total = plus(total, terms.at(i)) }
  total
}

// Each of these returns one running sum, at the stage where that many are left.

inline fn Terms.sum_of_4(self, index: Size) -> Sums {
  if @rows.size >= 32 {
    return @fold(4, index, @sum_of_8(index), @sum_of_8(index + 4))
  }

  var total = plus(plus(plus(@at(index), @at(index + 4)), @at(index + 8)), @at(index + 12))
  for group in 4..@rows.size / 4 { total = plus(total, @at(4 * group + index)) }
  total
}

inline fn Terms.sum_of_8(self, index: Size) -> Sums {
  @fold(8, index, @sum_of_16(index), @sum_of_16(index + 8))
}

inline fn Terms.sum_of_16(self, index: Size) -> Sums {
  @fold(16, index, @at(index), @at(index + 16))
}

// Joins two running sums into one of `count`, which takes one more entry if that many are left.
inline fn Terms.fold(self, count: Size, index: Size, low: Sums, high: Sums) -> Sums {
  left = @rows.size % (2 * count)
  var total = plus(low, high)
  if left >= count { total = plus(total, @at(@rows.size - left + index)) }
  total
}

inline fn Terms.at(self, index: Size) -> Sums {
  var term = Sums {}
  for lane in 0..lanes { term.cosines[lane] = @rows[index][lane] * @newest[index] }
  for lane in 0..lanes { term.overlaps[lane] = @rows[index][lane] * @residual[index] }
  term
}

inline fn plus(a: Sums, b: Sums) -> Sums {
  var total = Sums {}
  for lane in 0..lanes { total.cosines[lane] = a.cosines[lane] + b.cosines[lane] }
  for lane in 0..lanes { total.overlaps[lane] = a.overlaps[lane] + b.overlaps[lane] }
  total
}

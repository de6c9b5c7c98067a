// The stored directions of a small model. Each entry has a row with a vector lane for each slot, so
// all the dot products are added up side by side, each in `math.dot`'s order.

import ./dot_order { dot_up_to, is_sum, partial_sum, product, running_sum, zero_can_wait }

// With more, `math.dot`'s 32 running sums would each have several entries.
pub const max_entries = 63

// Every row has this many slots, whether they're in use or not.
pub const slot_count = 12

pub type Row = [F64; slot_count]
pub data Sums { cosines: Row = [0.0; slot_count], overlaps: Row = [0.0; slot_count] }

data Terms { rows: [Row], newest: [F64], residual: [F64] }
  where newest.size == rows.size and residual.size == rows.size

// Returns each slot's dot products with the newest direction and with the residual.
pub inline fn multiply(rows: [Row], newest: [F64], residual: [F64]) -> Sums {
  require rows.size <= max_entries, newest.size == rows.size, residual.size == rows.size
  claim Terms { rows, newest, residual }.has(result, :up_to(rows.size))

  terms = Terms { rows, newest, residual }
  size = rows.size
  grouped = if size < 16 { 0 } else { size - size % 4 }
  var total = Sums {}
  if grouped > 0 {
    for first in 0..2 {
      invariant terms.has(
        total,
        if first == 0 { :up_to(0) } else if first == 1 { :half } else { :up_to(grouped) },
      )

      total = plus(total, plus(terms.sum_of_4(first), terms.sum_of_4(first + 2)))
    }
  }

  for i in grouped..size { total = plus(total, terms.at(i)) }
  total
}

// Each of these returns one running sum, at the stage where that many are left.

inline fn Terms.sum_of_4(self, index: Size) -> Sums {
  proved require 16 <= @rows.size <= max_entries and index < 4
  claim @has(result, :partial(4, index))

  if @rows.size >= 32 {
    return @fold(4, index, @sum_of_8(index), @sum_of_8(index + 4))
  }

  var total = plus(plus(plus(@at(index), @at(index + 4)), @at(index + 8)), @at(index + 12))
  for group in 4..@rows.size / 4 {
    invariant @has(total, :running(index, group))

    total = plus(total, @at(4 * group + index))
  }

  total
}

inline fn Terms.sum_of_8(self, index: Size) -> Sums {
  proved require 32 <= @rows.size <= max_entries and index < 8
  claim @has(result, :partial(8, index))

  @fold(8, index, @sum_of_16(index), @sum_of_16(index + 8))
}

inline fn Terms.sum_of_16(self, index: Size) -> Sums {
  proved require 32 <= @rows.size <= max_entries and index < 16
  claim @has(result, :partial(16, index))

  @fold(16, index, @at(index), @at(index + 16))
}

// Joins two running sums into one of `count`, which takes one more entry if that many are left.
inline fn Terms.fold(self, count: Size, index: Size, low: Sums, high: Sums) -> Sums {
  left = @rows.size % (2 * count)
  var total = plus(low, high)
  if left >= count { total = plus(total, @at(@rows.size - left + index)) }
  total
}

inline fn Terms.at(self, index: Size) -> Sums {
  proved require index < @rows.size
  claim @has(result, :product(index))

  var term = Sums {}
  for slot in 0..slot_count { term.cosines[slot] = @rows[index][slot] * @newest[index] }
  for slot in 0..slot_count { term.overlaps[slot] = @rows[index][slot] * @residual[index] }
  term
}

inline fn plus(a: Sums, b: Sums) -> Sums {
  claim every slot in 0..slot_count {
    is_sum(result.cosines[slot], a.cosines[slot], b.cosines[slot])
      and is_sum(result.overlaps[slot], a.overlaps[slot], b.overlaps[slot])
  } by {
    // These sums don't start from 0 as `math.dot`'s do, which changes neither of them in the end.
    zero_can_wait(a.cosines[slot], b.cosines[slot])
    zero_can_wait(a.overlaps[slot], b.overlaps[slot])
  }

  var total = Sums {}
  for slot in 0..slot_count { total.cosines[slot] = a.cosines[slot] + b.cosines[slot] }
  for slot in 0..slot_count { total.overlaps[slot] = a.overlaps[slot] + b.overlaps[slot] }
  total
}

// The claims are written in terms of these definitions.

spec type Stage = product(Int) | running(Int, Int) | partial(Int, Int) | half | up_to(Int)

// Each slot's two dot products have got to this stage.
spec fn Terms.has(self, sums: Sums, stage: Stage) -> Bool {
  every slot in 0..slot_count {
    direction = direction_in(@rows, slot)
    is_at(stage, sums.cosines[slot], direction, @newest)
      and is_at(stage, sums.overlaps[slot], direction, @residual)
  }
}

spec fn is_at(stage: Stage, sum: F64, a: [F64], b: [F64]) -> Bool {
  match stage {
    :product(index) => identical(sum, product(a, b, index))
    :running(index, taken) => identical(0.0 + sum, running_sum(a, b, 4, index, taken))
    :partial(count, index) => count > 0 and identical(0.0 + sum, partial_sum(a, b, count, index))
    :half => identical(sum, partial_sum(a, b, 4, 0) + partial_sum(a, b, 4, 2))
      and identical(0.0 + sum, sum)
    :up_to(end) => identical(sum, dot_up_to(a, b, end))
  }
}

spec fn direction_in(rows: [Row], slot: Int) -> [F64] { rows.map(row => row.get(slot) else 0.0) }

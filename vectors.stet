// Arithmetic on whole vectors, and on small triangular systems.

import math

// Returns the Euclidean length, even if the squares of the entries overflow or underflow.
pub fn length_of(xs: [F64]) -> F64 { length_from_squares(xs, math.dot(xs, xs)) }

// The same, given the sum of the squares.
pub inline fn length_from_squares(xs: [F64], squares: F64) -> F64 {
  if is_ordinary_square(squares) { squares.sqrt() } else { extreme_length(xs) }
}

// Whether a sum of squares is far from overflowing or vanishing.
pub fn is_ordinary_square(squares: F64) -> Bool { 1e-200 <= squares <= 1e200 }

pub fn extreme_length(xs: [F64]) -> F64 {
  var largest = 0.0
  for x in xs { largest = max(largest, x.abs()) }
  if largest == 0.0 { return 0.0 }
  largest * math.sum_of(xs, x => (x / largest) * (x / largest)).sqrt()
}

// Returns the largest magnitude of `count` entries, or a NaN if one of them is.
pub inline fn largest_magnitude(count: Size, entry: pure fn(Int) -> F64) -> F64 {
  var largest = 0.0
  for i in 0..count {
    invariant not largest < 0.0
    invariant largest.is_nan() or every done in 0..i { entry(done).abs() <= largest }
    invariant largest == 0.0 or any done in 0..i {
      entry(done).abs() == largest or (entry(done).is_nan() and largest.is_nan())
    }

    largest = max(largest, entry(i).abs())
  }

  largest
}

// Adds `factor` times `xs` to `total`.
pub simd fn add_multiple(edit total: [F64], factor: F64, xs: [F64]) {
  require xs.size == total.size

  for i in 0..total.size { total[i] += factor * xs[i] }
}

// A lower triangular matrix, L, which is built a row at a time.
pub type Triangle { rows: List<List<F64>> }
  claim every i, row in @rows { row.size == i + 1 }

pub fn Triangle.new() -> Triangle { Triangle { rows: [] } }

pub fn Triangle.size(self) -> Size { @rows.size }

pub fn Triangle.add_row(edit self, take left: List<F64>, diagonal: F64) {
  require left.size == @size()

  left.push(diagonal)
  @rows.push(left)
}

// Returns the x for which L x = b.
pub fn Triangle.solve(self, b: [F64]) -> List<F64> {
  require b.size == @size()
  claim result.size == b.size

  var x = copy b
  for i, row in @rows { x[i] = (x[i] - math.dot(row[..i], x[..i])) / row[i] }
  x
}

// Returns the x for which Lᵀ x = b.
pub fn Triangle.solve_transposed(self, b: [F64]) -> List<F64> {
  require b.size == @size()
  claim result.size == b.size

  var x = copy b
  for i in reverse 0..@rows.size {
    row = @rows[i]
    found = x[i] / row[i]
    x[i] = found
    add_multiple(edit x[..i], -found, row[..i])
  }

  x
}

// The first `count` terms, each times its weight, added up in order.
pub spec fn weighted_sum(weights: [F64], terms: [F64], count: Int) -> F64 {
  require 0 <= count <= weights.size, terms.size == weights.size

  if count == 0 { return 0.0 }
  weighted_sum(weights, terms, count - 1) + weights[count - 1] * terms[count - 1]
}

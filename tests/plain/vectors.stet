// Arithmetic on whole vectors, and on small triangular systems.

import math

// Returns the Euclidean length, even if the squares of the entries overflow or underflow.
pub fn length_of(xs: [F64]) -> F64 {
  squares = math.dot(xs, xs)
  if 1e-200 <= squares <= 1e200 { return squares.sqrt() }

  var largest = 0.0
  for x in xs { largest = max(largest, x.abs()) }
  if largest == 0.0 { return 0.0 }
  largest * math.sum_of(xs, x => (x / largest) * (x / largest)).sqrt()
}

// Returns the largest magnitude of an entry divided by its scale, or none if one isn't finite.
pub fn largest_scaled(xs: [F64], scales: [F64]) -> F64? {
  require scales.size == xs.size

  var largest = 0.0
  for i in 0..xs.size {
    magnitude = (xs[i] / scales[i]).abs()
    if not magnitude.is_finite() { return none }
    if magnitude > largest { largest = magnitude }
  }

  largest
}

// Adds `factor` times `xs` to `total`.
pub simd fn add_multiple(edit total: [F64], factor: F64, xs: [F64]) {
  require xs.size == total.size

  for i in 0..total.size { total[i] += factor * xs[i] }
}

// A lower triangular matrix, L, which is built a row at a time.
pub type Triangle { rows: List<List<F64>> }

pub fn Triangle.new() -> Triangle { Triangle { rows: [] } }

pub fn Triangle.size(self) -> Size { @rows.size }

pub fn Triangle.add_row(edit self, take left: List<F64>, diagonal: F64) {
  require left.size == @size()

  left.push(diagonal)
  @rows.push(left)
}

// Returns the x for which L x = b.
pub fn Triangle.solve(self, b: [F64]) -> List<F64> {
  require b.size == @size()

  var x = copy b
  for i, row in @rows { x[i] = (x[i] - math.dot(row[..i], x[..i])) / row[i] }
  x
}

// Returns the x for which Lᵀ x = b.
pub fn Triangle.solve_transposed(self, b: [F64]) -> List<F64> {
  require b.size == @size()

  var x = copy b
  for i in reverse 0..@rows.size {
    row = @rows[i]
    found = x[i] / row[i]
    x[i] = found
    add_multiple(edit x[..i], -found, row[..i])
  }

  x
}

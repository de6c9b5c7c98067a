test "a length is right at any magnitude" {
  unit = 1.0.ldexp(each(-1070, -600, 0, 600, 1020))
  expect length_of([3.0 * unit, -4.0 * unit]) == 5.0 * unit
}

expect length_of([]) == 0.0
expect length_of([0.0, 0.0]) == 0.0
expect not length_of([1.0, F64.infinity()]).is_finite()

test "a triangular system is solved, and so is its transpose" {
  var triangle = Triangle.new()
  triangle.add_row([], 2.0)
  triangle.add_row([1.0], 4.0)
  triangle.add_row([-3.0, 5.0], 8.0)
  expect triangle.solve([2.0, 9.0, 31.0]) == [1.0, 2.0, 3.0]
  expect triangle.solve_transposed([-5.0, 23.0, 24.0]) == [1.0, 2.0, 3.0]
}

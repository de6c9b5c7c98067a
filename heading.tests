// The residual is 1 in every entry, so the agreement is the sum of the movement.
fn goes_against(movement: [F64]) -> Bool {
  round = Evaluation {
    point: movement.map(_ => 0.0),
    output: movement.map(_ => 1.0),
    mismatch: 1.0,
  }

  is_backward(round, 0.0, movement, Scales.of(round.output))
}

expect goes_against([1.0, -2.0])
expect not goes_against([-1.0, 2.0])
expect not goes_against([1.0, -1.0])

test "a sum whose sign depends on its order is added up in order" {
  // In order, the 4 is lost beside 1e20. In lanes, the two large terms cancel first.
  var movement = List.filled(2 * lanes, 0.0)
  (movement[0], movement[1], movement[lanes], movement[lanes + 1]) = (1e20, 4.0, -1e20, -1.0)
  expect goes_against(movement)
}

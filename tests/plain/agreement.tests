import random

// Generated lists are short, so this gives the tested claim on `dot` some longer ones.
test "math.dot adds in the order that the tuned code is proved to" {
  size = each(0..=200)
  var rng = random.new(u64(size))
  a = List.filled_by(size, _ => rng.normal())
  b = List.filled_by(size, _ => rng.normal())
  expect (dot(a, b) - math.exact_dot(a, b)).abs() < 1e-12
}

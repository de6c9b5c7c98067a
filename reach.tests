test "a limit starts at a quarter of an abandoned shortcut, and grows by half when it's used well" {
  var reach = Reach.new()
  expect reach.allow(64.0, 1.0) == 1.0
  reach.narrow()
  expect reach.allow(64.0, 1.0) == 0.25
  reach.widen()
  expect reach.allow(8.0, 1.0) == 1.0
  reach.widen()
  expect reach.allow(64.0, 1.0) == 0.375
}

test "a limit recovers from 0" {
  var reach = Reach.new()
  _ = reach.allow(0.0, 1.0)
  reach.narrow()
  expect reach.allow(8.0, 1.0) == 0.125
  reach.widen()
  expect reach.allow(8.0, 1.0) == 0.1875
}

test "the first limit is 1000 times the mismatch, and none grows past 1e9 times" {
  var reach = Reach.new()
  expect reach.allow(8000.0, 2.0) == 0.25
  for _ in 0..100 {
    reach.widen()
    expect reach.allow(8e9, 2.0) <= 0.25
  }

  expect reach.allow(8e9, 2.0) == 0.25
}

test "a limit starts at a quarter of an abandoned shortcut, and doubles when it's used well" {
  var reach = Reach.new()
  expect reach.allow(64.0, 1.0) == 1.0
  reach.note_abandoned()
  expect reach.allow(64.0, 1.0) == 0.25
  reach.note_accepted()
  expect reach.allow(8.0, 1.0) == 1.0
  reach.note_accepted()
  expect reach.allow(64.0, 1.0) == 0.5
}

test "a limit recovers from 0" {
  var reach = Reach.new()
  _ = reach.allow(0.0, 1.0)
  reach.note_abandoned()
  expect reach.allow(8.0, 1.0) == 0.125
  reach.note_accepted()
  expect reach.allow(8.0, 1.0) == 0.25
}

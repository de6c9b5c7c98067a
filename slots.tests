test "a new change takes a free slot, or else the oldest one's" {
  var slots = Slots.new()
  expect List.filled_by(4, _ => slots.add(3)) == [0, 1, 2, 0]
  expect slots.in_use() == [0, 2, 1]
  slots.remove(1)
  expect slots.in_use() == [0, 1]
  expect slots.add(3) == 2 and slots.in_use() == [2, 0, 1] and slots.limit() == 3
}

test "the count of carried changes only falls when one of them is dropped" {
  var slots = Slots.new()
  for _ in 0..3 { _ = slots.add(5) }
  slots.mark_all_carried()
  for _ in 0..2 { _ = slots.add(5) }
  expect slots.carried == 3
  _ = slots.add(5)
  expect slots.carried == 2
  slots.remove(2)
  expect slots.carried == 2
  slots.remove(2)
  expect slots.carried == 1
  slots.clear()
  expect slots.carried == 0
}

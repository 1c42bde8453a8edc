test "a slot has the last bound that was put there, and only for that position" {
  var recent = Recent.new(1)
  recent.put(1, 2, 6, 3)
  expect recent.get(1, 2) == (6, 64) and recent.get(2, 1) == (-64, 64)
  recent.put(2, 1, 3, 3)
  expect recent.get(1, 2) == (-64, 64) and recent.get(2, 1) == (-64, 3)
}

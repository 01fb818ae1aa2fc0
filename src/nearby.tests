import ./samples { block }

test "a spot exactly at the reach is found, across rows as well as along them" {
  expect Nearby(block([5, 5, 5, 5], 4, [])).list(7) == [2, 5, 6, 8, 9, 12]
}

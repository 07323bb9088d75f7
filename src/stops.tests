test "shares that all have room are rounded by largest remainder" {
  expect divide_within(10, [1, 2, 4], [9, 9, 9]) == [1, 3, 6]
}

test "a share stops at its room, and the others divide the rest" {
  expect divide_within(30, [1, 1, 1], [2, 50, 100]) == [2, 14, 14]
  expect divide_within(51, [10, 30, 60], [99, 99, 10]) == [10, 31, 10]
}

test "a share that stops can make another stop, whichever comes first" {
  expect divide_within(40, [1, 1, 1, 1], [2, 11, 99, 99]) == [2, 11, 14, 13]
  expect divide_within(40, [1, 1, 1, 1], [99, 99, 11, 2]) == [14, 13, 11, 2]
}

test "it's the exact share that stops, even if rounding it down would fit" {
  // The exact shares are 0.33, 1.33 and 1.33, which would round to 1, 1 and 1. The last one stops,
  // and the exact shares of the rest are 0.4 and 1.6.
  expect divide_within(3, [1, 4, 4], [9, 9, 9]) == [1, 1, 1]
  expect divide_within(3, [1, 4, 4], [9, 9, 1]) == [0, 2, 1]
}

test "an amount can take up all the room" {
  expect divide_within(6, [5, 1, 1, 9], [1, 2, 3, 0]) == [1, 2, 3, 0]
}

test "a weight of zero gets nothing, whatever room it has" {
  expect divide_within(5, [0, 1, 1], [9, 1, 9]) == [0, 1, 4]
}

test "shares stop exactly where the products need more than 128 bits" {
  most = i128(Int.max_value())
  weights = List.filled(8, Weight(most))
  others = List.filled(7, Room(2 * most))
  expect divide_within(8 * most + 1, weights, [Room(most + 1)] + others)
    == [most + 1] + List.filled(7, most)
  expect divide_within(8 * most + 1, weights, [Room(most)] + others)
    == [most, most + 1] + List.filled(6, most)
}

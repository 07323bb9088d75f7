test "leftover units go to the largest remainders" {
  // The exact shares are 1.43, 2.86 and 5.71.
  expect divide(10, [1, 2, 4]) == [1, 3, 6]
}

test "a tie goes to the earlier position, whichever way the amount points" {
  expect divide(5, [1, 1, 1]) == [2, 2, 1]
  expect divide(-5, [1, 1, 1]) == [-2, -2, -1]
  expect divide(5, [-1, -1, -1]) == [2, 2, 1]
}

test "a weight of zero gets nothing, even in first place" {
  expect divide(1, [0, 1, 1]) == [0, 1, 0]
}

test "a weight with the other sign gets a share with the other sign" {
  expect divide(20, [30, -10]) == [30, -10]
  expect divide(1, [3, -1]) == [2, -1]
}

test "weights that add up to zero give no proportions" {
  expect divide(1, []) fails :weights_add_up_to_zero
  expect divide(1, [0, 0]) fails :weights_add_up_to_zero
  expect divide(1, [5, -5]) fails :weights_add_up_to_zero
}

test "shares are exact where the products need more than 128 bits" {
  most = Int.max_value()
  expect divide(i128(most) * 8 + 1, List.filled(8, most))
    == [i128(most) + 1] + List.filled(7, i128(most))
}

test "a share that no cell could absorb is refused" {
  expect divide(max_share + 1, [1]) fails :share_too_large
  expect divide(i128.max_value(), [3, -2]) fails :share_too_large
}

import ./axis { Member }

fn two_by_two() -> Sums {
  pair = Axis.new("all", [Member.position("a"), Member.position("b")])
  Sums.zeros([pair, pair]) else panic("four cells fit")
}

test "setting a cell updates its row, its column and the grand total" {
  var sums = two_by_two()
  for cell, value in [9, 2, 3, 4] { sums.set(cell, value) }
  sums.set(0, 1)
  expect sums.subtotals == [1, 2, 3, 3, 4, 7, 4, 6, 10]
}

test "a subtotal stays exact beyond the range of an Int" {
  var sums = two_by_two()
  value = each(Int.max_value(), Int.min_value())
  for cell in 0..4 { sums.set(cell, value) }
  expect sums.subtotals[8] == i128(value) * 4
}

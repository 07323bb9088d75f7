import ./axis { Member }

// Its members are a (0), b (1) and the whole axis (2).
fn pair() -> Axis {
  Axis.new("all", [Member.position("a"), Member.position("b")])
}

test "a grid has a cell for each mix of positions, and a subtotal for each mix of members" {
  expect measure([pair(), pair(), pair()]) == (8, 27)
  expect measure([]) == (1, 1)
}

test "a grid with more subtotals than a list can hold has no size" {
  expect measure(List.filled(30, pair())) is not none
  expect measure(List.filled(each(31, 100), pair())) is none
}

test "the last axis changes fastest" {
  axes = [pair(), pair()]
  expect cells_under(axes, 1 * 3 + 0) == [2]
  expect cells_under(axes, 1 * 3 + 2) == [2, 3]
  expect cells_under(axes, 2 * 3 + 1) == [1, 3]
  expect cells_under(axes, 2 * 3 + 2) == [0, 1, 2, 3]
}

test "a cell counts toward itself, its row, its column and the grand total" {
  expect subtotals_over([pair(), pair()], 2) == [3, 5, 6, 8]
}

test "the subtotals around one cell are just those that it counts toward" {
  axes = [pair(), pair(), pair()]
  cell = each(0..8)
  expect subtotals_around(axes, [cell]) == subtotals_over(axes, cell)
}

test "the subtotals around several cells mix the members over them on each axis" {
  axes = [pair(), pair()]
  expect subtotals_around(axes, []).is_empty()
  expect subtotals_around(axes, [2, 3]) == [3, 4, 5, 6, 7, 8]
  expect subtotals_around(axes, [1, 3]) == [1, 2, 4, 5, 7, 8]
  expect subtotals_around(axes, [0, 3]) == [0, 1, 2, 3, 4, 5, 6, 7, 8]
}

test "a subtotal that's a single cell has a number among the cells too" {
  expect [0, 1, 3, 4].map(subtotal => cell_at([pair(), pair()], subtotal)) == [0, 1, 2, 3]
  expect cell_at([], 0) == 0
}

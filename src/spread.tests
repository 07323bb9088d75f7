const most = Int.max_value()
const least = Int.min_value()

test "a cell at the end of its range stops a write only if a unit falls to it" {
  (end, unit) = each((most, 1), (least, -1))
  expect absorb([0, 0, end], unit, :evenly) == [unit, 0, end]
  expect absorb([0, 0, end], 2 * unit, :evenly) == [unit, unit, end]
  expect absorb([0, 0, end], 3 * unit, :evenly) fails :out_of_range

  // The unit isn't passed on to a cell that has room for it.
  expect absorb([end, 0, 0], unit, :evenly) fails :out_of_range
}

test "in proportion too, it's the rounded share that has to fit" {
  // The exact shares are 1.33 and 0.67, so the first cell takes just the unit that it has room for.
  expect absorb([most - 1, most / 2], 2, :in_proportion) == [most, most / 2 + 1]
  expect absorb([most - 1, most / 2], 3, :in_proportion) fails :out_of_range
}

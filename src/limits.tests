test "nothing is stored until a limit is set, or once they've all been cleared together" {
  var floors = LimitList()
  floors.clear_each([0, 1, 2])
  floors.set_each([], 5)
  expect floors.limits.is_empty()

  floors.set_each([0, 2], 5)
  floors.clear_each([1, 2, 3])
  expect [0, 1, 2, 3].map(cell => floors.get(cell)) == [5, none, none, none]

  floors.clear_each([0, 1, 2])
  expect floors.limits.is_empty()
}

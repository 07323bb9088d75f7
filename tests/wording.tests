// What each failure says. src/undo_list.tests has the wording of a MalformedChange.

import subtotals {
  AddressError, AxisError, CellBeyondLimit, LockedCell, Refusal, StaleChange, TooLarge,
  ValueBeyondLimit, WrongCount,
}

test "each failure says what's wrong" {
  expect "{AxisError.no_positions}" == "an axis needs at least one position"
  expect "{AxisError.duplicate_name("Jan")}" == `the name "Jan" is used twice on one axis`
  expect "{AddressError.unknown_name("Milk", "All")}" == `there is no "Milk" on the axis "All"`
  expect "{AddressError.wrong_length(1, 2)}"
    == "an address needs one name for each axis, which is 2 and not 1"
  expect "{TooLarge {}}" == "a table can't have more than 2^48 cells and totals"
  expect "{WrongCount { values: 1, cells: 2 }}" == "1 value can't fill 2 cells"
  expect "{LockedCell { index: 1 }}" == "the value at index 1 would change a locked cell"
  expect "{ValueBeyondLimit { index: 1 }}" == "the value at index 1 is beyond its cell's limits"
  expect "{CellBeyondLimit { index: 1 }}" == "the cell at index 1 is already beyond the new limit"
  expect "{StaleChange { index: 1 }}"
    == "the cell at index 1 no longer holds the value that the write gave it"
  expect "{Refusal.all_locked}" == "there is no unlocked cell under this total"
  expect "{Refusal.no_proportions}"
    == "the unlocked cells differ in sign, and either cancel out or would break a limit if scaled"
  expect "{Refusal.out_of_range}" == "this total is outside the range that its cells can reach"
}

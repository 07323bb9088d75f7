fn months() -> Axis {
  Axis.new("Half", [
    Member.group_of("Q1", ["Jan", "Feb", "Mar"]),
    Member.group_of("Q2", ["Apr", "May", "Jun"]),
  ])
}

fn products() -> Axis {
  Axis.new("All", [Member.group_of("Tea", ["Green", "Black"]), Member.position("Coffee")])
}

// Q1 has these cells, and Q2 is empty.
//        Green  Black  Coffee
//   Jan     10     20       5
//   Feb     10     30       5
//   Mar     10     20      10
fn plan() -> Table {
  var table = Table.new([months(), products()])
  table.fill(["Q1", "All"], [10, 20, 5, 10, 30, 5, 10, 20, 10])
  table
}

test "any mix of groups and positions addresses a total" {
  table = plan()
  expect table.total(["Feb", "Black"]) == 30
  expect table.total(["Feb", "Tea"]) == 40
  expect table.total(["Q1", "Coffee"]) == 20
  expect table.total(["Q1", "Tea"]) == 100
  expect table.total(["Q2", "All"]) == 0
  expect table.total(["Half", "All"]) == 120
}

test "cells come in order of position, with the last axis changing fastest" {
  expect plan().cells(["Q1", "Tea"]) == [10, 20, 10, 30, 10, 20]
  expect plan().cells(["Half", "Coffee"]) == [5, 5, 10, 0, 0, 0]
}

test "an address needs a known name for each axis, in order" {
  expect plan().total(["Q1"]) fails :wrong_length(1, 2)
  expect plan().total(["Q1", "Tea", "Tea"]) fails :wrong_length(3, 2)
  expect plan().total(["Q1", "Milk"]) fails :unknown_name("Milk", "All")
  expect plan().total(["Tea", "Q1"]) fails :unknown_name("Tea", "Half")
}

test "every call refuses a bad address, and changes nothing" {
  (address, error) = each<(List<Text>, AddressError)>(
    ([], :wrong_length(0, 2)),
    (["Q1"], :wrong_length(1, 2)),
    (["Q1", "Tea", "Tea"], :wrong_length(3, 2)),
    (["Milk"], :wrong_length(1, 2)),
    (["Q3", "Tea"], :unknown_name("Q3", "Half")),
    (["Q1", "tea"], :unknown_name("tea", "All")),
    (["Tea", "Q1"], :unknown_name("Tea", "Half")),
  )

  var table = plan()
  table.lock(["Jan", "Tea"])
  table.set_floor(["Q1", "Tea"], 0)
  table.set_ceiling(["Q1", "Tea"], 50)
  before = table
  expect table.total(address) fails AddressError(e) and e == error
  expect table.cells(address) fails AddressError(e) and e == error
  expect table.is_locked(address) fails AddressError(e) and e == error
  expect table.lock(address) fails AddressError(e) and e == error
  expect table.unlock(address) fails AddressError(e) and e == error
  expect table.limits(address) fails AddressError(e) and e == error
  expect table.reach(address) fails AddressError(e) and e == error
  expect table.set_floor(address, 1) fails AddressError(e) and e == error
  expect table.set_ceiling(address, 99) fails AddressError(e) and e == error
  expect table.clear_floor(address) fails AddressError(e) and e == error
  expect table.clear_ceiling(address) fails AddressError(e) and e == error
  expect table.fill(address, [1]) fails AddressError(e) and e == error
  expect table.write(address, each(1, i128.max_value()), :evenly) fails AddressError(e)
    and e == error
  expect table.sums.cells == before.sums.cells and table.locked == before.locked
  expect table.limits(["Half", "All"]) == before.limits(["Half", "All"])
}

test "two axes may use the same names" {
  var table = Table.new([months(), months()])
  table.fill(["Jan", "Feb"], [7])
  expect table.total(["Jan", "Q1"]) == 7 and table.total(["Feb", "Q1"]) == 0
}

test "a fill needs one value for each cell" {
  var table = plan()
  expect table.fill(["Jan", "Tea"], [1, 2, 3]) fails WrongCount { values: 3, cells: 2 }
  expect table.fill(["Jan", "Tea"], [1]) fails WrongCount { values: 1, cells: 2 }
  expect table.fill(["Jan", "Tea"], []) fails WrongCount { values: 0, cells: 2 }
  expect table.cells(["Jan", "Tea"]) == [10, 20]
}

test "a table with no axes is a single cell" {
  var table = Table.new([])
  table.fill([], [7])
  expect table.total([]) == 7
}

test "a table that no list could hold is refused" {
  expect Table.new(List.filled(20, months())) fails TooLarge {}
}

test "locks are on cells, so a group is locked once all of its cells are" {
  var table = plan()
  table.lock(["Q1", "Tea"])
  expect table.is_locked(["Feb", "Black"]) and table.is_locked(["Q1", "Tea"])
  expect not table.is_locked(["Feb", "All"]) and not table.is_locked(["Apr", "Green"])

  table.lock(["Feb", "Coffee"])
  expect table.is_locked(["Feb", "All"])

  table.unlock(["Half", "Green"])
  expect table.is_locked(["Q1", "Black"]) and not table.is_locked(["Q1", "Tea"])
}

test "a fill that would change a locked cell changes nothing" {
  var table = plan()
  table.lock(["Jan", "Black"])
  expect table.fill(["Jan", "All"], [1, 2, 3]) fails LockedCell { index: 1 }
  expect table.cells(["Jan", "All"]) == [10, 20, 5]

  table.fill(["Jan", "All"], [1, 20, 3])
  expect table.total(["Jan", "All"]) == 24
}

test "a refused fill reports the first value that would change a locked cell" {
  var table = plan()
  table.lock(["Q1", "Black"])
  expect table.fill(["Q1", "Tea"], [0, 20, 0, 0, 0, 0]) fails LockedCell { index: 3 }
  expect table.fill(["Q1", "Tea"], [0, 20, 0, 30, 0, 0]) fails LockedCell { index: 5 }
  expect table.fill(["Mar", "Black"], [0]) fails LockedCell { index: 0 }

  // The values are counted before any lock is looked at.
  expect table.fill(["Mar", "Black"], [0, 0]) fails WrongCount { values: 2, cells: 1 }
}

test "an even write gives each cell the same, and leftover units to the first ones" {
  var table = plan()
  _ = table.write(["Q1", "Tea"], 114, :evenly)
  expect table.cells(["Q1", "Tea"]) == [13, 23, 12, 32, 12, 22]
  expect table.total(["Q1", "Tea"]) == 114 and table.total(["Half", "All"]) == 134

  _ = table.write(["Q1", "Tea"], 100, :evenly)
  expect table.cells(["Half", "All"]) == plan().cells(["Half", "All"])
}

test "a proportional write gives leftover units to the largest remainders" {
  var table = plan()

  // The exact shares of 7 are 0.7, 1.4, 0.7, 2.1, 0.7 and 1.4.
  _ = table.write(["Q1", "Tea"], 107, :in_proportion)
  expect table.cells(["Q1", "Tea"]) == [11, 21, 11, 32, 11, 21]

  _ = table.write(["Q1", "Tea"], 0, :in_proportion)
  expect table.cells(["Q1", "Tea"]) == [0, 0, 0, 0, 0, 0]
}

test "the unlocked cells absorb all of a write, even if that takes them below zero" {
  var table = plan()
  table.lock(["Q1", "Black"])
  _ = table.write(["Q1", "Tea"], 40, each(Spread.all))
  expect table.cells(["Q1", "Tea"]) == [-10, 20, -10, 30, -10, 20]
}

test "a total whose cells are all locked can only be given the value that it has" {
  var table = plan()
  table.lock(["Q1", "Tea"])
  spread = each(Spread.all)
  expect table.write(["Jan", "Tea"], 31, spread) fails :all_locked
  expect table.write(["Jan", "Green"], 11, spread) fails :all_locked
  _ = table.write(["Jan", "Tea"], 30, spread)
  expect table.cells(["Jan", "Tea"]) == [10, 20]
}

test "cells that are all zero get equal shares, even in proportion" {
  var table = plan()
  _ = table.write(["Q2", "Coffee"], 4, :in_proportion)
  expect table.cells(["Q2", "Coffee"]) == [2, 1, 1]

  _ = table.write(["Apr", "Green"], 9, :in_proportion)
  expect table.total(["Apr", "Green"]) == 9
}

test "cells that cancel out can be spread over evenly, but not in proportion" {
  var table = plan()
  table.fill(["Apr", "Tea"], [5, -5])
  expect table.write(["Apr", "Tea"], 4, :in_proportion) fails :no_proportions
  _ = table.write(["Apr", "Tea"], 4, :evenly)
  expect table.cells(["Apr", "Tea"]) == [7, -3]
}

test "a write that the cells' range has no room for changes nothing" {
  var table = plan()
  most = Int.max_value()
  table.fill(["Jan", "Tea"], [0, most])
  expect table.write(["Jan", "Tea"], i128(most) * 2 + 1, :evenly) fails :out_of_range
  expect table.write(
    ["Jan", "Tea"],
    each(i128.min_value(), i128.max_value()),
    :evenly,
  ) fails :out_of_range
  expect table.cells(["Jan", "Tea"]) == [0, most]

  _ = table.write(["Jan", "Tea"], i128(most) + 1, :evenly)
  expect table.cells(["Jan", "Tea"]) == [1, most]

  _ = table.write(["Jan", "Tea"], i128(most) * 2, :evenly)
  expect table.cells(["Jan", "Tea"]) == [most, most]
}

test "a total that no table could hold is out of range, whatever else stands in its way" {
  var table = plan()
  table.lock(["Jan", "Tea"])
  table.fill(["Apr", "Tea"], [5, -5])
  sign = each(1, -1)
  limit: i128 = i128(1 << 62) * (1 << 49)
  expect table.write(["Jan", "Tea"], limit * sign, :evenly) fails :all_locked
  expect table.write(["Apr", "Tea"], limit * sign, :in_proportion) fails :out_of_range
  expect table.write(["Feb", "Tea"], limit * sign, each(Spread.all)) fails :out_of_range

  month = each("Jan", "Apr", "Feb")
  expect table.write([month, "Tea"], (limit + 1) * sign, :in_proportion) fails :out_of_range
}

test "a cell can go from one end of its range to the other" {
  var table = plan()
  _ = table.write(["Jan", "Green"], Int.min_value(), :evenly)
  _ = table.write(["Jan", "Green"], Int.max_value(), each(Spread.all))
  expect table.total(["Jan", "Green"]) == Int.max_value()
}

fn lines(changes: [Change]) -> List<Text> {
  changes.map(change => "{change.address.join(" ")}: {change.before} to {change.after}")
}

test "a write returns the cells and the other totals that changed" {
  var table = plan()
  changes = table.write(["Q1", "Coffee"], 22, :evenly)
  expect lines(changes.cells) == ["Jan Coffee: 5 to 6", "Feb Coffee: 5 to 6"]
  expect lines(changes.totals) == [
    "Jan All: 35 to 36",
    "Feb All: 45 to 46",
    "Q1 All: 120 to 122",
    "Half Coffee: 20 to 22",
    "Half All: 120 to 122",
  ]
}

test "a cell that's written is among the cells that changed" {
  var table = plan()
  expect lines(table.write(["Jan", "Coffee"], 6, :evenly).cells) == ["Jan Coffee: 5 to 6"]
}

test "a total isn't reported if the changes to its cells cancel out" {
  var table = Table.new([products()])
  table.fill(["All"], [5, -5, 10])
  changes = table.write(["All"], 20, :in_proportion)
  expect lines(changes.cells) == ["Green: 5 to 10", "Black: -5 to -10", "Coffee: 10 to 20"]
  expect changes.totals.is_empty()
}

test "writing the value that a total has changes nothing" {
  var table = plan()
  expect table.write(["Q1", "Tea"], 100, each(Spread.all)) == Changes {}
}

test "each failure says what's wrong" {
  expect "{AxisError.no_positions}" == "an axis needs at least one position"
  expect "{AxisError.duplicate_name("Jan")}" == `the name "Jan" is used twice on one axis`
  expect "{AddressError.unknown_name("Milk", "All")}" == `there is no "Milk" on the axis "All"`
  expect "{AddressError.wrong_length(1, 2)}"
    == "an address needs one name for each axis, which is 2 and not 1"
  expect "{TooLarge {}}" == "a table can't have more than 2^48 cells and totals"
  expect "{WrongCount { values: 1, cells: 2 }}" == "1 value can't fill 2 cells"
  expect "{LockedCell { index: 1 }}" == "the value at index 1 would change a locked cell"
  expect "{ValueBeyondLimit { index: 1 }}" == "the value at index 1 is beyond its cell's limits"
  expect "{CellBeyondLimit { index: 1 }}" == "the cell at index 1 is already beyond the new limit"
  expect "{StaleChange { index: 1 }}"
    == "the cell at index 1 no longer holds the value that the write gave it"
  expect "{Refusal.all_locked}" == "there is no unlocked cell under this total"
  expect "{Refusal.no_proportions}"
    == "the unlocked cells differ in sign, and either cancel out or would break a limit if scaled"
  expect "{Refusal.out_of_range}" == "this total is outside the range that its cells can reach"
}

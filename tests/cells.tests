// Making a table, and addressing, filling and locking its cells.

import subtotals {
  AddressError, Axis, Changes, Limits, LockedCell, Member, Spread, Table, TooLarge, WrongCount,
}
import ./helpers { all, months, plan, row }

// Whether each of the plan's cells is locked.
fn locks(table: Table) -> List<Bool> {
  ["Jan", "Feb", "Mar", "Apr", "May", "Jun"].flat_map(month => {
    ["Green", "Black", "Coffee"].map(product => table.is_locked([month, product]))
  })
}

test "any mix of groups and positions addresses a total" {
  table = plan()
  expect table.total(["Feb", "Black"]) == 30
  expect table.total(["Feb", "Tea"]) == 40
  expect table.total(["Q1", "Coffee"]) == 20
  expect table.total(["Q1", "Tea"]) == 100
  expect table.total(["Q2", "All"]) == 0
  expect table.total(["Half", "All"]) == 120
}

test "cells come in order of position, with the last axis changing fastest" {
  expect plan().cells(["Q1", "Tea"]) == [10, 20, 10, 30, 10, 20]
  expect plan().cells(["Half", "Coffee"]) == [5, 5, 10, 0, 0, 0]
}

test "an address needs a known name for each axis, in order" {
  expect plan().total(["Q1"]) fails :wrong_length(1, 2)
  expect plan().total(["Q1", "Tea", "Tea"]) fails :wrong_length(3, 2)
  expect plan().total(["Q1", "Milk"]) fails :unknown_name("Milk", "All")
  expect plan().total(["Tea", "Q1"]) fails :unknown_name("Tea", "Half")
}

test "every call refuses a bad address, and changes nothing" {
  (address, error) = each<(List<Text>, AddressError)>(
    ([], :wrong_length(0, 2)),
    (["Q1"], :wrong_length(1, 2)),
    (["Q1", "Tea", "Tea"], :wrong_length(3, 2)),
    (["Milk"], :wrong_length(1, 2)),
    (["Q3", "Tea"], :unknown_name("Q3", "Half")),
    (["Q1", "tea"], :unknown_name("tea", "All")),
    (["Tea", "Q1"], :unknown_name("Tea", "Half")),
  )

  var table = plan()
  table.lock(["Jan", "Tea"])
  table.set_floor(["Q1", "Tea"], 0)
  table.set_ceiling(["Q1", "Tea"], 50)
  before = table
  expect table.total(address) fails AddressError(e) and e == error
  expect table.cells(address) fails AddressError(e) and e == error
  expect table.is_locked(address) fails AddressError(e) and e == error
  expect table.lock(address) fails AddressError(e) and e == error
  expect table.unlock(address) fails AddressError(e) and e == error
  expect table.limits(address) fails AddressError(e) and e == error
  expect table.reach(address) fails AddressError(e) and e == error
  expect table.set_floor(address, 1) fails AddressError(e) and e == error
  expect table.set_ceiling(address, 99) fails AddressError(e) and e == error
  expect table.clear_floor(address) fails AddressError(e) and e == error
  expect table.clear_ceiling(address) fails AddressError(e) and e == error
  expect table.fill(address, [1]) fails AddressError(e) and e == error
  expect table.write(address, each(1, i128.max_value()), :evenly) fails AddressError(e)
    and e == error
  expect table.cells(["Half", "All"]) == before.cells(["Half", "All"])
  expect locks(table) == locks(before)
  expect table.limits(["Half", "All"]) == before.limits(["Half", "All"])
}

test "two axes may use the same names" {
  var table = Table.new([months(), months()])
  table.fill(["Jan", "Feb"], [7])
  expect table.total(["Jan", "Q1"]) == 7 and table.total(["Feb", "Q1"]) == 0
}

test "a fill needs one value for each cell" {
  var table = plan()
  expect table.fill(["Jan", "Tea"], [1, 2, 3]) fails WrongCount { values: 3, cells: 2 }
  expect table.fill(["Jan", "Tea"], [1]) fails WrongCount { values: 1, cells: 2 }
  expect table.fill(["Jan", "Tea"], []) fails WrongCount { values: 0, cells: 2 }
  expect table.cells(["Jan", "Tea"]) == [10, 20]
}

test "a table with no axes is a single cell" {
  var table = Table.new([])
  table.fill([], [7])
  expect table.total([]) == 7
}

test "an empty group has no cells, so it's locked at zero" {
  var table = Table.new([Axis.new("All", [Member.position("a"), Member.group("Soon", [])])])
  expect table.total(["Soon"]) == 0 and table.cells(["Soon"]).is_empty()
  expect table.is_locked(["Soon"])
  expect table.fill(["Soon"], []) succeeds

  spread = each(Spread.all)
  expect table.write(["Soon"], 0, spread) == Changes {}
  expect table.write(["Soon"], 1, spread) fails :all_locked
}

test "a copy of a table has its own cells, locks and limits" {
  var original = row([10, 30, 60])
  var copied = copy original
  copied.lock(["a"])
  copied.set_ceiling(["b"], 35)
  _ = copied.write(all, 120, :evenly)
  expect copied.cells(all) == [10, 35, 75]

  expect original.cells(all) == [10, 30, 60]
  expect every name in ["a", "b", "c"] { not original.is_locked([name]) }
  expect original.limits(all) == List.filled(3, Limits {})
  _ = original.write(all, 120, :evenly)
  expect original.cells(all) == [17, 37, 66]
}

test "a table that no list could hold is refused" {
  expect Table.new(List.filled(20, months())) fails TooLarge {}
}

test "locks are on cells, so a group is locked once all of its cells are" {
  var table = plan()
  table.lock(["Q1", "Tea"])
  expect table.is_locked(["Feb", "Black"]) and table.is_locked(["Q1", "Tea"])
  expect not table.is_locked(["Feb", "All"]) and not table.is_locked(["Apr", "Green"])

  table.lock(["Feb", "Coffee"])
  expect table.is_locked(["Feb", "All"])

  table.unlock(["Half", "Green"])
  expect table.is_locked(["Q1", "Black"]) and not table.is_locked(["Q1", "Tea"])
}

test "a fill that would change a locked cell changes nothing" {
  var table = plan()
  table.lock(["Jan", "Black"])
  expect table.fill(["Jan", "All"], [1, 2, 3]) fails LockedCell { index: 1 }
  expect table.cells(["Jan", "All"]) == [10, 20, 5]

  table.fill(["Jan", "All"], [1, 20, 3])
  expect table.total(["Jan", "All"]) == 24
}

test "a refused fill reports the first value that would change a locked cell" {
  var table = plan()
  table.lock(["Q1", "Black"])
  expect table.fill(["Q1", "Tea"], [0, 20, 0, 0, 0, 0]) fails LockedCell { index: 3 }
  expect table.fill(["Q1", "Tea"], [0, 20, 0, 30, 0, 0]) fails LockedCell { index: 5 }
  expect table.fill(["Mar", "Black"], [0]) fails LockedCell { index: 0 }

  // The values are counted before any lock is looked at.
  expect table.fill(["Mar", "Black"], [0, 0]) fails WrongCount { values: 2, cells: 1 }
}

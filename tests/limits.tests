// Floors and ceilings.

import subtotals {
  Axis, CellBeyondLimit, Limits, LockedCell, Member, Reach, Table, ValueBeyondLimit,
}
import ./helpers { all, lines, row }

// Writes the grand total, and returns the cells.
fn written(edit table: Table, total: i128, spread: subtotals.Spread) -> List<Int> {
  _ = table.write(all, total, spread)
  table.cells(all)
}

test "a cut stops a cell at its floor" {
  var table = row([2, 50, 100])
  table.set_floor(all, 0)
  expect written(edit table, 122, :evenly) == [0, 36, 86]
}

test "a cell may stop only once another's excess is shared" {
  var table = row([10, 10, 10, 10])
  table.set_ceiling(["a"], 12)
  table.set_ceiling(["b"], 21)
  expect written(edit table, 80, :evenly) == [12, 21, 24, 23]
}

test "in proportion, the rest is shared by the values before the write" {
  var table = row([10, 30, 60])
  table.set_ceiling(["c"], 70)
  expect written(edit table, 151, :in_proportion) == [20, 61, 70]
  expect written(edit table, 100, :in_proportion) == [13, 41, 46]
}

test "in proportion, cells at zero get nothing until the others have stopped" {
  var table = row([0, 40, 0])
  table.set_ceiling(["b"], 45)
  expect written(edit table, 44, :in_proportion) == [0, 44, 0]
  expect written(edit table, 50, :in_proportion) == [3, 45, 2]
}

test "locks and limits decide an address's reach, and only totals within it can be written" {
  months = Axis.new("Q1", ["Jan", "Feb", "Mar"].map(name => Member.position(name)))
  teas = Axis.new("Tea", [Member.position("Green"), Member.position("Black")])
  var table = Table.new([months, teas])
  table.fill(["Q1", "Green"], [10, 10, 10])
  table.fill(["Q1", "Black"], [20, 30, 20])
  table.set_floor(["Q1", "Tea"], 0)
  table.set_ceiling(["Q1", "Green"], 15)
  table.lock(["Jan", "Tea"])
  expect table.limits(["Feb", "Green"]) == [Limits { floor: 0, ceiling: 15 }]
  expect table.reach(["Q1", "Green"]) == Reach { lowest: 10, highest: 40 }

  spread = each(subtotals.Spread.all)
  expect table.write(["Q1", "Green"], each(9, 41), spread) fails :out_of_range

  changes = table.write(["Q1", "Green"], 40, :evenly)
  expect lines(changes.cells) == ["Feb Green: 10 to 15", "Mar Green: 10 to 15"]
  expect lines(changes.totals) == ["Feb Tea: 40 to 45", "Mar Tea: 30 to 35", "Q1 Tea: 100 to 110"]
  expect table.write(["Feb", "Green"], 16, spread) fails :out_of_range

  table.lock(["Q1", "Green"])
  expect table.reach(["Q1", "Green"]) == Reach { lowest: 40, highest: 40 }
  expect table.write(["Q1", "Green"], 99, spread) fails :all_locked
}

test "an empty group takes any limit, and reaches only zero" {
  var table = Table.new([Axis.new("all", [Member.position("a"), Member.group("empty", [])])])
  table.set_floor(["empty"], 5)
  table.set_ceiling(["empty"], -5)
  expect table.limits(["empty"]).is_empty() and table.limits(all) == [Limits {}]
  expect table.reach(["empty"]) == Reach { lowest: 0, highest: 0 }
}

test "a limit or a fill is refused at the first cell that would be beyond its limit" {
  var table = row([5, -1, -3])
  expect table.set_floor(all, 0) fails CellBeyondLimit { index: 1 }
  expect table.set_ceiling(all, -2) fails CellBeyondLimit { index: 0 }
  expect table.limits(["a"]) == [Limits { floor: none, ceiling: none }]

  table.set_floor(all, -3)
  table.set_ceiling(all, 5)
  expect table.fill(all, [0, 6, -4]) fails ValueBeyondLimit { index: 1 }

  table.lock(["c"])
  expect table.fill(all, [0, 6, -2]) fails LockedCell { index: 2 }
  expect table.cells(all) == [5, -1, -3]

  table.clear_ceiling(["b"])
  table.fill(all, [0, 6, -3])
  expect table.cells(all) == [0, 6, -3]
  expect table.limits(["b"]) == [Limits { floor: -3, ceiling: none }]
}

test "a limit replaces the one before, on locked cells too" {
  var table = row([1, 2])
  table.lock(["a"])
  table.set_floor(["a"], 1)
  table.set_ceiling(["b"], 2)
  expect table.set_floor(all, 2) fails CellBeyondLimit { index: 0 }

  table.set_floor(all, -7)
  expect table.limits(all) == [Limits { floor: -7 }, Limits { floor: -7, ceiling: 2 }]

  table.clear_floor(all)
  expect table.limits(all) == [Limits {}, Limits { ceiling: 2 }]
}

test "cells that differ in sign aren't stopped in proportion" {
  var table = row([30, -10])
  table.set_floor(all, -15)
  expect written(edit table, 30, :in_proportion) == [45, -15]
  expect table.write(all, 40, :in_proportion) fails :no_proportions
  expect written(edit table, 40, :evenly) == [50, -10]
}

test "even the smallest negative cell keeps the others from stopping in proportion" {
  var table = row([1000, 1000, -1])
  table.set_floor(["a"], 900)
  expect table.write(all, 1500, :in_proportion) fails :no_proportions

  table.fill(all, [1000, 1000, 1])
  expect written(edit table, 1500, :in_proportion) == [900, 599, 1]
}

test "a locked cell with the other sign doesn't keep cells from stopping" {
  var table = row([30, -10, 10])
  table.lock(["b"])
  table.set_ceiling(["a"], 31)
  expect written(edit table, 50, :in_proportion) == [31, -10, 29]
}

test "a cell without limits stops at the end of an Int's range" {
  most = i128(Int.max_value())
  var table = row([Int.max_value(), 0])
  expect table.reach(all) == Reach { lowest: -2 * most - 2, highest: 2 * most }
  expect written(edit table, most + 1, :evenly) == [Int.max_value(), 1]
  expect table.write(all, 2 * most + 1, :evenly) fails :out_of_range
}

test "a limit at the end of an Int's range reads back as a number, and reaches as far as none" {
  (least, most) = (Int.min_value(), Int.max_value())
  var table = row([0, 0])
  table.set_floor(["a"], least)
  table.set_ceiling(["a"], most)
  expect table.limits(all) == [Limits { floor: least, ceiling: most }, Limits {}]
  expect table.reach(each(["a"], ["b"])) == Reach { lowest: least, highest: most }
}

// Writing a total: how it's spread, when it's refused and what it reports.

import subtotals { Axis, Changes, Member, Spread, Table }
import ./helpers { all, lines, plan, products, row }

test "an even write gives each cell the same, and leftover units to the first ones" {
  var table = plan()
  _ = table.write(["Q1", "Tea"], 114, :evenly)
  expect table.cells(["Q1", "Tea"]) == [13, 23, 12, 32, 12, 22]
  expect table.total(["Q1", "Tea"]) == 114 and table.total(["Half", "All"]) == 134

  _ = table.write(["Q1", "Tea"], 100, :evenly)
  expect table.cells(["Half", "All"]) == plan().cells(["Half", "All"])
}

test "a proportional write gives leftover units to the largest remainders" {
  var table = plan()

  // The exact shares of 7 are 0.7, 1.4, 0.7, 2.1, 0.7 and 1.4.
  _ = table.write(["Q1", "Tea"], 107, :in_proportion)
  expect table.cells(["Q1", "Tea"]) == [11, 21, 11, 32, 11, 21]

  _ = table.write(["Q1", "Tea"], 0, :in_proportion)
  expect table.cells(["Q1", "Tea"]) == [0, 0, 0, 0, 0, 0]
}

test "the unlocked cells absorb all of a write, even if that takes them below zero" {
  var table = plan()
  table.lock(["Q1", "Black"])
  _ = table.write(["Q1", "Tea"], 40, each(Spread.all))
  expect table.cells(["Q1", "Tea"]) == [-10, 20, -10, 30, -10, 20]
}

test "a total whose cells are all locked can only be given the value that it has" {
  var table = plan()
  table.lock(["Q1", "Tea"])
  spread = each(Spread.all)
  expect table.write(["Jan", "Tea"], 31, spread) fails :all_locked
  expect table.write(["Jan", "Green"], 11, spread) fails :all_locked
  _ = table.write(["Jan", "Tea"], 30, spread)
  expect table.cells(["Jan", "Tea"]) == [10, 20]
}

test "cells that are all zero get equal shares, even in proportion" {
  var table = plan()
  _ = table.write(["Q2", "Coffee"], 4, :in_proportion)
  expect table.cells(["Q2", "Coffee"]) == [2, 1, 1]

  _ = table.write(["Apr", "Green"], 9, :in_proportion)
  expect table.total(["Apr", "Green"]) == 9
}

test "cells that cancel out can be spread over evenly, but not in proportion" {
  var table = plan()
  table.fill(["Apr", "Tea"], [5, -5])
  expect table.write(["Apr", "Tea"], 4, :in_proportion) fails :no_proportions
  _ = table.write(["Apr", "Tea"], 4, :evenly)
  expect table.cells(["Apr", "Tea"]) == [7, -3]
}

test "in proportion, one factor scales cells of any sign, and swings those that nearly cancel out" {
  (start, total, end) = each<(List<Int>, Int, List<Int>)>(
    ([-10, -30, -60], -155, [-16, -46, -93]),
    ([-10, -30, -60], 50, [5, 15, 30]),
    ([1000, -999], 100, [100_000, -99_900]),
  )

  var table = row(start)
  _ = table.write(all, total, :in_proportion)
  expect table.cells(all) == end
}

test "a write that the cells' range has no room for changes nothing" {
  var table = plan()
  most = Int.max_value()
  table.fill(["Jan", "Tea"], [0, most])
  expect table.write(["Jan", "Tea"], i128(most) * 2 + 1, :evenly) fails :out_of_range
  expect table.write(
    ["Jan", "Tea"],
    each(i128.min_value(), i128.max_value()),
    :evenly,
  ) fails :out_of_range
  expect table.cells(["Jan", "Tea"]) == [0, most]

  _ = table.write(["Jan", "Tea"], i128(most) + 1, :evenly)
  expect table.cells(["Jan", "Tea"]) == [1, most]

  _ = table.write(["Jan", "Tea"], i128(most) * 2, :evenly)
  expect table.cells(["Jan", "Tea"]) == [most, most]
}

test "a total that no table could hold is out of range, whatever else stands in its way" {
  var table = plan()
  table.lock(["Jan", "Tea"])
  table.fill(["Apr", "Tea"], [5, -5])
  sign = each(1, -1)
  limit: i128 = i128(1 << 62) * (1 << 49)
  expect table.write(["Jan", "Tea"], limit * sign, :evenly) fails :all_locked
  expect table.write(["Apr", "Tea"], limit * sign, :in_proportion) fails :out_of_range
  expect table.write(["Feb", "Tea"], limit * sign, each(Spread.all)) fails :out_of_range

  month = each("Jan", "Apr", "Feb")
  expect table.write([month, "Tea"], (limit + 1) * sign, :in_proportion) fails :out_of_range
}

test "a cell can go from one end of its range to the other" {
  var table = plan()
  _ = table.write(["Jan", "Green"], Int.min_value(), :evenly)
  _ = table.write(["Jan", "Green"], Int.max_value(), each(Spread.all))
  expect table.total(["Jan", "Green"]) == Int.max_value()
}

test "a write returns the cells and the other totals that changed" {
  var table = plan()
  changes = table.write(["Q1", "Coffee"], 22, :evenly)
  expect lines(changes.cells) == ["Jan Coffee: 5 to 6", "Feb Coffee: 5 to 6"]
  expect lines(changes.totals) == [
    "Jan All: 35 to 36",
    "Feb All: 45 to 46",
    "Q1 All: 120 to 122",
    "Half Coffee: 20 to 22",
    "Half All: 120 to 122",
  ]
}

test "a cell that's written is among the cells that changed" {
  var table = plan()
  expect lines(table.write(["Jan", "Coffee"], 6, :evenly).cells) == ["Jan Coffee: 5 to 6"]
}

fn drinks() -> Table {
  hot = [Member.group_of("Tea", ["Green", "Black"]), Member.position("Coffee")]
  members = [Member.position("Water"), Member.group("Hot", hot), Member.group_of("Cold", ["Juice"])]
  Table.new([Axis.new("All", members)])
}

test "cells are reported in order of position, and each group after the groups inside it" {
  var table = drinks()
  changes = table.write(["All"], 5, :evenly)
  expect lines(changes.cells)
    == ["Water: 0 to 1", "Green: 0 to 1", "Black: 0 to 1", "Coffee: 0 to 1", "Juice: 0 to 1"]
  expect lines(changes.totals) == ["Tea: 0 to 2", "Hot: 0 to 3", "Cold: 0 to 1"]
}

test "a group of one position is reported as a total, unless it's the one that was written" {
  var table = drinks()
  _ = table.write(["All"], 5, :evenly)
  to_group = table.write(["Cold"], 4, :evenly)
  expect lines(to_group.cells) == ["Juice: 1 to 4"] and lines(to_group.totals) == ["All: 5 to 8"]

  to_cell = table.write(["Juice"], 6, :evenly)
  expect lines(to_cell.cells) == ["Juice: 4 to 6"]
  expect lines(to_cell.totals) == ["Cold: 4 to 6", "All: 8 to 10"]
}

test "a total isn't reported if the changes to its cells cancel out" {
  var table = Table.new([products()])
  table.fill(["All"], [5, -5, 10])
  changes = table.write(["All"], 20, :in_proportion)
  expect lines(changes.cells) == ["Green: 5 to 10", "Black: -5 to -10", "Coffee: 10 to 20"]
  expect changes.totals.is_empty()
}

test "writing the value that a total has changes nothing" {
  var table = plan()
  expect table.write(["Q1", "Tea"], 100, each(Spread.all)) == Changes {}
}

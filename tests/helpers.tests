// The tables and helpers that several files of tests share.

import subtotals { Axis, Change, Member, Table }

// The address of a row's total.
pub const all: List<Text> = ["all"]

// Has one axis, whose positions are a, b, c and so on.
pub fn row(values: [Int]) -> Table {
  positions = List.filled_by(values.size, at => Member.position("{Char(u8('a' + at))}"))
  var table = Table.new([Axis.new("all", positions)])
  table.fill(all, values)
  table
}

pub fn months() -> Axis {
  Axis.new("Half", [
    Member.group_of("Q1", ["Jan", "Feb", "Mar"]),
    Member.group_of("Q2", ["Apr", "May", "Jun"]),
  ])
}

pub fn products() -> Axis {
  Axis.new("All", [Member.group_of("Tea", ["Green", "Black"]), Member.position("Coffee")])
}

// Q1 has these cells, and Q2 is empty.
//        Green  Black  Coffee
//   Jan     10     20       5
//   Feb     10     30       5
//   Mar     10     20      10
pub fn plan() -> Table {
  var table = Table.new([months(), products()])
  table.fill(["Q1", "All"], [10, 20, 5, 10, 30, 5, 10, 20, 10])
  table
}

pub fn lines(changes: [Change]) -> List<Text> {
  changes.map(change => "{change.address.join(" ")}: {change.before} to {change.after}")
}

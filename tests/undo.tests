// Undoing a write.

import subtotals {
  Axis, Change, Changes, Flaw, LockedCell, MalformedChange, Member, Spread, StaleChange, Table,
  ValueBeyondLimit,
}
import ./helpers { all, lines, row }

fn change(name: Str, before: i128, after: i128) -> Change {
  Change { address: [name], before, after }
}

test "an undo brings back what typing the old total can't, and undoing that is a redo" {
  var table = row([10, 30, 60])
  write = table.write(all, 0, :in_proportion)
  undo = table.undo(write)
  expect lines(undo.cells) == ["a: 0 to 10", "b: 0 to 30", "c: 0 to 60"]
  expect lines(undo.totals) == ["all: 0 to 100"]
  expect table.cells(all) == [10, 30, 60]

  redo = table.undo(undo)
  expect redo.cells == write.cells and lines(redo.totals) == ["all: 100 to 0"]
  expect table.cells(all) == [0, 0, 0]
}

test "an undo reports every total that changed, including the one that was typed over" {
  var table = Table.new([
    Axis.new("Q1", ["Jan", "Feb", "Mar"].map(name => Member.position(name))),
    Axis.new("Tea", ["Green", "Black"].map(name => Member.position(name))),
  ])

  table.fill(["Q1", "Tea"], [10, 20, 10, 30, 10, 20])
  write = table.write(["Q1", "Green"], 32, :evenly)
  undo = table.undo(write)
  expect lines(undo.cells) == ["Jan Green: 11 to 10", "Feb Green: 11 to 10"]
  expect lines(undo.totals)
    == ["Jan Tea: 31 to 30", "Feb Tea: 41 to 40", "Q1 Green: 32 to 30", "Q1 Tea: 102 to 100"]
}

test "an earlier write can be undone, and later work on other cells stays" {
  var table = row([10, 20, 30])
  first = table.write(["a"], 15, :evenly)
  _ = table.write(["b"], 25, :evenly)
  undo = table.undo(first)
  expect table.cells(all) == [10, 25, 30]
  expect lines(undo.cells) == ["a: 15 to 10"] and lines(undo.totals) == ["all: 70 to 65"]
}

test "an undo that would wipe out later work is refused" {
  var table = row([10, 20, 30])
  first = table.write(all, 66, :evenly)
  second = table.write(["b"], 25, :evenly)
  expect table.undo(first) fails StaleChange { index: 1 }
  expect table.cells(all) == [12, 25, 32]

  _ = table.undo(second)
  _ = table.undo(first)
  expect table.cells(all) == [10, 20, 30]
  expect table.undo(first) fails StaleChange { index: 0 }
}

test "an undo can't tell that a cell was changed and then changed back" {
  var table = row([10])
  first = table.write(["a"], 15, :evenly)
  _ = table.write(["a"], 99, :evenly)
  _ = table.write(["a"], 15, :evenly)
  _ = table.undo(first)
  expect table.total(["a"]) == 10
}

test "an undo doesn't report a total whose cells' changes cancel out" {
  var table =
    Table.new([Axis.new("all", [Member.group_of("ab", ["a", "b"]), Member.position("c")])])
  table.fill(all, [5, -5, 10])
  write = table.write(all, 20, :in_proportion)
  undo = table.undo(write)
  expect lines(undo.cells) == ["a: 10 to 5", "b: -10 to -5", "c: 20 to 10"]
  expect lines(undo.totals) == ["all: 20 to 10"]
}

test "undoing a write that changed nothing succeeds" {
  var table = row([5, 5])
  write = table.write(all, 10, :evenly)
  expect table.undo(write) == Changes {}
  expect table.cells(all) == [5, 5]
}

test "a malformed list is refused, and changes nothing" {
  (cells, index, flaw) = each<(List<Change>, Int, Flaw)>(
    ([change("z", 0, 1)], 0, :unknown_address(:unknown_name("z", "all"))),
    ([change("all", 0, 3)], 0, :not_a_cell),
    ([change("a", 0, 1), change("a", 0, 1)], 1, :repeated),
    ([change("b", 0, 2), change("a", 0, 1)], 1, :out_of_order),
    ([change("a", i128(Int.max_value()) + 1, 1)], 0, :out_of_range),
  )

  var table = row([1, 2])
  expect table.undo(Changes { cells }) fails MalformedChange(malformed)
    and malformed.index == index
    and malformed.flaw == flaw
  expect table.cells(all) == [1, 2] and table.total(all) == 3
}

test "the totals that are listed are ignored, even if they're nonsense" {
  var table = row([1, 2])
  totals: List<Change> = [change("z", i128.max_value(), 0), change("b", 9, 2), change("all", 0, 99)]
  expect table.undo(Changes { totals }) == Changes {}

  undo = table.undo(Changes { cells: [change("a", 0, 1)], totals })
  expect table.cells(all) == [0, 2] and lines(undo.totals) == ["all: 3 to 2"]
}

test "a lock on a cell that isn't listed doesn't hold up an undo, or count toward its index" {
  var table = row([10, 20, 30])
  table.lock(["a"])
  write = table.write(all, 64, :evenly)
  table.lock(["c"])
  expect table.undo(write) fails LockedCell { index: 1 }
  expect table.cells(all) == [10, 22, 32]

  table.unlock(["c"])
  _ = table.undo(write)
  expect table.cells(all) == [10, 20, 30] and table.is_locked(["a"])
}

test "a later lock or limit holds up an undo until it's gone, or is one that the cell may equal" {
  var table = row([10, 20, 30])
  write = table.write(all, 66, :evenly)
  table.lock(["c"])
  expect table.undo(write) fails LockedCell { index: 2 }
  expect table.cells(all) == [12, 22, 32]

  table.unlock(["c"])
  table.set_floor(["b"], 21)
  expect table.undo(write) fails ValueBeyondLimit { index: 1 }
  expect table.cells(all) == [12, 22, 32]

  if each(true, false) { table.clear_floor(["b"]) } else { table.set_floor(["b"], 20) }
  undo = table.undo(write)
  expect table.cells(all) == [10, 20, 30]

  // A redo is held up in the same way.
  table.set_ceiling(["c"], 31)
  expect table.undo(undo) fails ValueBeyondLimit { index: 2 }
  expect table.cells(all) == [10, 20, 30]
}

test "an undo may move a total that was typed later, and reports it" {
  var table = row([10, 20, 30])
  first = table.write(all, 61, :evenly)
  table.lock(["a"])
  _ = table.write(all, 100, :evenly)
  table.unlock(["a"])
  expect table.undo(first).totals == [change("all", 100, 99)]
}

test "an undo checks the list's form, then for later work, then the locks and then the limits" {
  var table = row([1, 2, 3])
  table.set_floor(["a"], 1)
  table.lock(["b"])
  cells: List<Change> = [change("a", 0, 1), change("b", 0, 2), change("c", 0, 9), change("z", 0, 0)]
  expect table.undo(Changes { cells }) fails MalformedChange { index: 3, .. }
  expect table.undo(Changes { cells: cells[..3] }) fails StaleChange { index: 2 }
  expect table.undo(Changes { cells: cells[..2] }) fails LockedCell { index: 1 }
  expect table.undo(Changes { cells: cells[..1] }) fails ValueBeyondLimit { index: 0 }
}

test "an entry that moves nothing gets past a lock, and isn't reported" {
  var table = row([1, 2])
  table.lock(["a"])
  undo = table.undo(Changes { cells: [change("a", 1, 1), change("b", 0, 2)] })
  expect lines(undo.cells) == ["b: 2 to 0"]
  expect table.undo(Changes { cells: [change("a", 5, 5)] }) fails StaleChange { index: 0 }
}

test "an undo can take cells from one end of their range to the other" {
  (least, most) = (Int.min_value(), Int.max_value())
  var table = row([least, least])
  write = table.write(all, i128(most) * 2, :evenly)
  expect table.undo(write).totals == [change("all", i128(most) * 2, i128(least) * 2)]
  expect table.cells(all) == [least, least]
}

test "a write to a table with no axes can be undone" {
  var table = Table.new([])
  write = table.write([], 7, :evenly)
  expect table.undo(Changes {}) == Changes {}
  expect table.undo(write) == Changes { cells: [Change { address: [], before: 7, after: 0 }] }
}

test "small steps skew a plan, unless each is undone before the next" {
  (spread, skewed, fair) = each<(Spread, List<Int>, List<Int>)>(
    (:evenly, [40, 30, 60], [20, 40, 70]),
    (:in_proportion, [10, 30, 90], [13, 39, 78]),
  )

  var table = row([10, 30, 60])
  for total in 101..=130 { _ = table.write(all, total, spread) }
  expect table.cells(all) == skewed

  table = row([10, 30, 60])
  var step = Changes {}
  for total in 101..=130 {
    _ = table.undo(step)
    step = table.write(all, total, spread)
  }

  expect table.cells(all) == fair
}

test "README.md's way of stepping ends where one write of the last accepted total would" (
  values: [i8; 3],
  totals: List<i16>,
  spread: Spread,
) {
  var start = row(values.map(value => Int(value)))
  start.set_ceiling(all, 127)
  var table = copy start, expected = start.cells(all), step = Changes {}
  for total in totals {
    undone = table.undo(step)
    step = table.write(all, total, spread) catch subtotals.Refusal(_) { table.undo(undone) }

    var once = copy start
    _ = once.write(all, total, spread) catch subtotals.Refusal(_) {
      expect table.cells(all) == expected
      continue
    }

    expected = once.cells(all)
    expect table.cells(all) == expected
  }
}

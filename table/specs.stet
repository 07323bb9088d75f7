// The terms that the claims in subtotals.stet are written in. None of this runs. Some of it looks
// like the code that it checks, and has to stay apart from that, or one slip could change both.

part of subtotals

// The cells under a subtotal have this lock, and the others have the one that they had before.
spec fn Table.has_locks(self, before: [Bool], subtotal: Int, is_locked: Bool) -> Bool {
  before.size == @locked.size and every cell, was_locked in before {
    @locked[cell] == if grid.covers(@sums.axes, subtotal, cell) { is_locked } else { was_locked }
  }
}

// The cells under a subtotal have this limit, and the others have the one that they had before.
spec fn Table.is_replaced(
  self,
  before: LimitList,
  after: LimitList,
  subtotal: Int,
  limit: Int?,
) -> Bool {
  every cell in 0..@sums.cells.size {
    after.get(cell)
      == if grid.covers(@sums.axes, subtotal, cell) { limit } else { before.get(cell) }
  }
}

// The least that a write could make a cell, and then the most. These spell out the ends of the
// 64-bit range on purpose, to check those in `Limits`.
spec fn Table.lowest_value(self, cell: Int) -> Int {
  if not (0 <= cell < @locked.size) { return 0 }
  if @locked[cell] { @sums.cells[cell] } else { @floors.get(cell) else -(1 << 63) }
}

spec fn Table.highest_value(self, cell: Int) -> Int {
  if not (0 <= cell < @locked.size) { return 0 }
  if @locked[cell] { @sums.cells[cell] } else { @ceilings.get(cell) else (1 << 63) - 1 }
}

// Whether a report has all that has changed since `start`, apart from a total that was written, and
// nothing else. Each change can be read at its address, and the cells are a list that `undo` takes.
spec fn Table.is_reported_by(self, report: Changes, start: Table, written: Int?) -> Bool {
  outcome = Outcome {
    axes: @sums.axes,
    written,
    before: start.sums.subtotals,
    after: @sums.subtotals,
  }

  outcome.is_reported_by(report)
    and (every change in report.cells + report.totals {
      start.reads(change.address, change.before) and @reads(change.address, change.after)
    })
    and is_difference(start.sums, @sums, report.cells)
}

// Whether each listed cell has gone from its `after` in `start` to its `before`, and no other cell
// has moved.
spec fn Table.has_reverted(self, changes: [Change], start: Table) -> Bool {
  (every change in changes {
    start.reads(change.address, change.after) and @reads(change.address, change.before)
  })
    and every cell, value in start.sums.cells {
      @sums.cells.get(cell) == value or any change in changes {
        locate(@sums.axes, change.address) returns subtotal
          and grid.covers(@sums.axes, subtotal, cell)
      }
    }
}

// Whether `total` succeeds at an address, and gives this value.
spec fn Table.reads(self, address: [Text], value: Int) -> Bool {
  @total(address) returns total and total == value
}

// The index of the first cell that doesn't hold its change's `after`.
spec fn Table.first_stale(self, cells: [Int], changes: [Change]) -> Int? {
  range_list(0, min(cells.size, changes.size))
    .find_where(i => @sums.cells.get(cells[i]) != changes[i].after)
}

// The index of the first value that would change a locked cell.
spec fn Table.first_locked(self, cells: [Int], values: [Int]) -> Int? {
  range_list(0, min(cells.size, values.size)).find_where(i => @forbids(cells[i], values[i]))
}

// The index of the first value that's beyond its cell's limits.
spec fn Table.first_beyond_limits(self, cells: [Int], values: [Int]) -> Int? {
  range_list(0, min(cells.size, values.size))
    .find_where(i => @is_beyond_limits(cells[i], values[i]))
}

spec fn Table.is_beyond_limits(self, cell: Int, value: Int) -> Bool {
  if not (0 <= cell < @sums.cells.size) { return false }
  (@floors.get(cell) is some(floor) and value < floor)
    or (@ceilings.get(cell) is some(ceiling) and value > ceiling)
}

// Whether a cell is locked at some other value.
spec fn Table.forbids(self, cell: Int, value: Int) -> Bool {
  @locked.get(cell) == true and @sums.cells.get(cell) != value
}

// Whether the table's cells could add up to a total, if they were all free to take any value.
spec fn Table.could_hold(self, total: Int) -> Bool {
  @sums.cells.size * Int.min_value() <= total <= @sums.cells.size * Int.max_value()
}

// The private code that a table's calls share.

part of subtotals

// Fails unless each of the cells still holds the value that its change gave it.
fn Table.check_not_stale(self, cells: [Int], changes: [Change]) fails StaleChange {
  proved require changes.size == cells.size and every cell in cells { 0 <= cell < @sums.cells.size }
  claim if @first_stale(cells, changes) is some(first) {
    fails StaleChange(stale) and stale.index == first
  } else {
    succeeds
  }

  for index, cell in cells {
    if @sums.cells[cell] != changes[index].after { fail StaleChange { index } }
  }
}

// Fails unless each of the cells may be given its value.
fn Table.check_locks_and_limits(self, cells: [Int], values: [Int])
    fails LockedCell | ValueBeyondLimit {
  proved require values.size == cells.size and every cell in cells { 0 <= cell < @locked.size }
  claim if @first_locked(cells, values) is some(first) {
    fails LockedCell(locked) and locked.index == first
  } else if @first_beyond_limits(cells, values) is some(first) {
    fails ValueBeyondLimit(beyond) and beyond.index == first
  } else {
    succeeds
  }

  // So setting them keeps the table's own claims.
  claim if succeeds {
    every i, cell in cells {
      @limits_of(cell).allows(values[i]) and if @locked[cell] { values[i] == @sums.cells[cell] }
    }
  }

  for index, cell in cells {
    if @locked[cell] and values[index] != @sums.cells[cell] { fail LockedCell { index } }
  }

  for index, cell in cells {
    if not @limits_of(cell).allows(values[index]) { fail ValueBeyondLimit { index } }
  }
}

fn Table.limits_of(self, cell: Int) -> Limits {
  Limits { floor: @floors.get(cell), ceiling: @ceilings.get(cell) }
}

fn Table.cells_under(self, address: [Text]) -> List<Int> fails AddressError {
  grid.cells_under(@sums.axes, locate(@sums.axes, address))
}

fn Table.unlocked_under(self, subtotal: Int) -> List<Int> {
  proved require 0 <= subtotal < @sums.subtotals.size
  claim is_ascending_below(result, @locked.size)
  claim every cell in 0..@locked.size {
    result.has(cell) == (grid.covers(@sums.axes, subtotal, cell) and not @locked[cell])
  }

  grid.cells_under(@sums.axes, subtotal).filter(cell => not @locked[cell])
}

fn set_locks(edit locked: List<Bool>, cells: [Int], is_locked: Bool) {
  proved require every cell in cells { 0 <= cell < locked.size }
  claim locked.size == old locked.size
  claim every cell in 0..locked.size {
    locked[cell] == if cells.has(cell) { is_locked } else { (old locked)[cell] }
  }

  for cell in cells { locked[cell] = is_locked }
}

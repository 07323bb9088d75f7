// A table of integers whose axes are grouped into hierarchies. A total can be read at any level, or
// overwritten and spread down to its cells.
//
// An address has one name for each axis, in the table's order. If all of them are positions it
// names a cell, and otherwise the total of every cell inside its groups.
//
// This file has the calls and their claims. Their helpers, spec functions and lemmas are in table/.

pub module

must not panic
must terminate
must be proved

import ./src/address { is_first_mistake, is_known, locate }
import ./src/ascending { is_ascending_below }
import ./src/axis
import ./src/bounds { max_magnitude, max_sum }
import ./src/changes { Outcome, Snapshot }
import ./src/described { address_of_cell, addresses_under }
import ./src/failures
import ./src/grid
import ./src/limits { LimitList }
import ./src/spread { absorb, differ_in_sign, is_justified, is_spread_fairly }
import ./src/sums { Sums, sum_of_covered_cells, sum_under }
import ./src/undo_list { cells_named, is_difference, is_first_flaw, is_well_formed, listed_cells }

part table/helpers, table/specs, table/lemmas

pub type Member = axis.Member
pub type Axis = axis.Axis
pub type AxisError = axis.AxisError
pub type AddressError = address.AddressError
pub type Limits = limits.Limits
pub type Spread = spread.Spread
pub type Refusal = spread.Refusal
pub type Change = changes.Change
pub type Changes = changes.Changes
pub type MalformedChange = undo_list.MalformedChange
pub type Flaw = undo_list.Flaw
pub type TooLarge = failures.TooLarge
pub type WrongCount = failures.WrongCount
pub type LockedCell = failures.LockedCell
pub type ValueBeyondLimit = failures.ValueBeyondLimit
pub type CellBeyondLimit = failures.CellBeyondLimit
pub type StaleChange = failures.StaleChange

pub type Table { sums: Sums, locked: List<Bool>, floors: LimitList, ceilings: LimitList }
  claim @locked.size == @sums.cells.size
  // No cell is ever below its floor or above its ceiling.
  claim every cell, value in @sums.cells {
    (if @floors.get(cell) is some(floor) { floor <= value })
      and if @ceilings.get(cell) is some(ceiling) { value <= ceiling }
  }
  // A locked cell never changes.
  claim every method {
    identical(@sums.axes, old @sums.axes) and every cell, is_locked in old @locked {
      if is_locked { @sums.cells[cell] == (old @sums.cells)[cell] }
    }
  }
  // Nothing else takes a lock off, or puts one on.
  claim every pub method except [lock, unlock] { @locked == old @locked }
  // Nothing else changes a limit.
  claim every pub method except [set_floor, clear_floor] { identical(@floors, old @floors) }
  claim every pub method except [set_ceiling, clear_ceiling] { identical(@ceilings, old @ceilings) }

// The lowest and the highest total that an address can have, given its locks and limits.
pub data Reach { lowest: i128, highest: i128 }

// Every cell starts at 0, unlocked and without limits.
pub fn Table.new(axes: [Axis]) -> Table fails TooLarge {
  // This spells out README.md's limit on purpose, to check `max_subtotals`.
  claim succeeds == (grid.subtotal_count(axes) <= 1 << 48)
  claim if succeeds {
    identical(result.sums.axes, axes)
      and result.sums.cells.all(value => value == 0)
      and not result.locked.has(true)
      and every cell in 0..result.locked.size { result.limits_of(cell) == Limits {} }
  }

  sums = Sums.zeros(axes) else fail TooLarge {}
  Table {
    locked: List.filled(sums.cells.size, false),
    sums,
    floors: LimitList(),
    ceilings: LimitList(),
  }
}

// Returns a subtotal, or a single cell's value. A sum of Ints may not fit in one, so it's an i128.
pub fn Table.total(self, address: [Text]) -> i128 fails AddressError {
  claim succeeds == is_known(@sums.axes, address)
  claim if fails error { is_first_mistake(error, @sums.axes, address) }
  claim if succeeds {
    result == sum_under(@sums.axes, @sums.cells, locate(@sums.axes, address))
  }

  @sums.subtotals[locate(@sums.axes, address)]
}

// Returns the cells under an address in order of position, with the last axis changing fastest.
pub fn Table.cells(self, address: [Text]) -> List<Int> fails AddressError {
  claim succeeds == is_known(@sums.axes, address)
  claim if fails error { is_first_mistake(error, @sums.axes, address) }
  claim if succeeds {
    result
      == grid.cells_in_order(@sums.axes, locate(@sums.axes, address)).map(cell => @sums.cells[cell])
  }

  // They add up to the total that's read there.
  claim if succeeds { result.sum() == @total(address) } by {
    subtotal = locate(@sums.axes, address)
    sum_of_covered_cells(@sums.axes, @sums.cells, subtotal, grid.cells_under(@sums.axes, subtotal))
  }

  @sums.values_of(@cells_under(address))
}

// Gives each cell under an address its own value, in the order that `cells` returns them. A locked
// cell has to be given the value that it already has, and every cell one within its limits.
pub fn Table.fill(edit self, address: [Text], values: [Int])
    fails AddressError | WrongCount | LockedCell | ValueBeyondLimit {
  claim (fails AddressError) == not is_known(@sums.axes, address)
  claim if fails AddressError(error) { is_first_mistake(error, @sums.axes, address) }

  claim if succeeds { @cells(address) == values } else { identical(self, old self) }

  // No cell outside the address moves.
  claim if succeeds {
    subtotal = locate(@sums.axes, address)
    every cell, value in old @sums.cells {
      grid.covers(@sums.axes, subtotal, cell) or @sums.cells[cell] == value
    }
  }

  // It's only refused for the wrong number of values, or else for the first that would change a
  // locked cell, or else for the first that's beyond its cell's limits.
  claim if locate(@sums.axes, address) returns subtotal {
    under = grid.cells_under(@sums.axes, subtotal)
    if values.size != under.size {
      fails WrongCount(count) and count.values == values.size and count.cells == under.size
    } else if (old self).first_locked(under, values) is some(first) {
      fails LockedCell(locked) and locked.index == first
    } else if @first_beyond_limits(under, values) is some(first) {
      fails ValueBeyondLimit(beyond) and beyond.index == first
    } else {
      succeeds
    }
  }

  cells = @cells_under(address)
  if values.size != cells.size { fail WrongCount { values: values.size, cells: cells.size } }
  @check_locks_and_limits(cells, values)
  @sums.set_each(cells, values)
}

// Overwrites a total or a cell, by spreading the difference over the unlocked cells under it.
// A cell stops at its limit, and the others share the rest. Returns the cells and the other totals
// that changed.
pub fn Table.write(edit self, address: [Text], total: i128, spread: Spread) -> Changes
    fails AddressError | Refusal {
  claim (fails AddressError) == not is_known(@sums.axes, address)
  claim if fails AddressError(error) { is_first_mistake(error, @sums.axes, address) }

  // The total reads back exactly, or else nothing has changed.
  claim if succeeds { @total(address) == total } else { identical(self, old self) }

  // The unlocked cells under it get fair shares and no other cell moves, unless they can't absorb
  // it. This spells out README.md's limit of 2^111 on purpose, to check `max_sum`.
  claim if locate(@sums.axes, address) returns subtotal {
    free = (old self).unlocked_under(subtotal)
    before = (old @sums).values_of(free)
    limits = free.map(cell => @limits_of(cell))
    difference = total - (old @sums.subtotals)[subtotal]
    if succeeds {
      (difference == 0
          or is_spread_fairly(before, limits, difference, spread, @sums.values_of(free)))
        and every cell, value in old @sums.cells {
          (difference != 0 and free.has(cell)) or @sums.cells[cell] == value
        }
    } else {
      difference != 0
        and fails Refusal(refusal)
        and if not (-(1 << 111) <= total <= 1 << 111) {
          refusal is :out_of_range and not @could_hold(total)
        } else {
          is_justified(refusal, before, limits, difference, spread)
        }
    }
  }

  // No total outside the address's reach can be written. Every one inside it can, unless it's in
  // proportion and the unlocked cells differ in sign.
  claim if (old self).reach(address) returns reach {
    free = (old self).unlocked_under(locate(@sums.axes, address))
    if not (reach.lowest <= total <= reach.highest) {
      fails
    } else if spread is :evenly or not differ_in_sign((old @sums).values_of(free)) {
      succeeds
    }
  }

  // It returns all that changed, apart from the total that was written.
  claim if succeeds {
    @is_reported_by(result, old self, written: locate(@sums.axes, address))
  } by {
    undo_list.report_is_difference(old @sums, @sums, locate(@sums.axes, address), result)
  }

  subtotal = locate(@sums.axes, address)

  proof reach_follows_the_unlocked_cells(self, subtotal)

  // No cells add up to more than this, and the difference might not fit in an i128.
  if not (-max_sum <= total <= max_sum) { fail Refusal.out_of_range }
  difference = total - @sums.subtotals[subtotal]
  if difference == 0 { return Changes {} }

  free = @unlocked_under(subtotal)
  values = absorb(@sums.values_of(free), free.map(cell => @limits_of(cell)), difference, spread)
  snapshot = Snapshot(@sums.subtotals, grid.subtotals_overlapping(@sums.axes, subtotal))
  @sums.set_each(free, values)
  snapshot.changes(@sums.axes, subtotal, @sums.subtotals)
}

// Puts each cell that a write changed back to its value before that write, and ignores the totals
// that are listed. Returns the cells and all the totals that changed, so undoing that is a redo.
pub fn Table.undo(edit self, write: Changes) -> Changes
    fails MalformedChange | StaleChange | LockedCell | ValueBeyondLimit {
  claim (fails MalformedChange) == not is_well_formed(@sums.axes, write.cells)
  claim if fails MalformedChange(malformed) { is_first_flaw(malformed, @sums.axes, write.cells) }

  // The listed cells go back and no other moves, or else nothing has changed.
  claim if succeeds { @has_reverted(write.cells, old self) } else { identical(self, old self) }

  // A well-formed list is only refused for the first cell that holds another value now, or else for
  // the first that's locked and would change, or else for the first that would pass a limit.
  claim if is_well_formed(@sums.axes, write.cells) {
    listed = cells_named(@sums.axes, write.cells)
    befores = write.cells.map(change => change.before)
    if (old self).first_stale(listed, write.cells) is some(first) {
      fails StaleChange(stale) and stale.index == first
    } else if (old self).first_locked(listed, befores) is some(first) {
      fails LockedCell(locked) and locked.index == first
    } else if @first_beyond_limits(listed, befores) is some(first) {
      fails ValueBeyondLimit(beyond) and beyond.index == first
    } else {
      succeeds
    }
  }

  // It returns all that changed.
  claim if succeeds { @is_reported_by(result, old self, written: none) } by {
    undo_list.report_is_difference(old @sums, @sums, none, result)
  }

  cells = listed_cells(@sums.axes, write.cells)
  @check_not_stale(cells, write.cells)
  values = write.cells.map(change => Int(change.before))
  prove values == write.cells.map(change => change.before)
  @check_locks_and_limits(cells, values)
  snapshot = Snapshot(@sums.subtotals, grid.subtotals_around(@sums.axes, cells))

  // The claims read each cell by its address, and the code by its number. The lemma ties those
  // together for one state of the table, so it's needed both before the change and after it.
  proof undo_list.addresses_read_their_cells(@sums, write.cells)
  @sums.set_each(cells, values)
  proof undo_list.addresses_read_their_cells(@sums, write.cells)
  snapshot.changes(@sums.axes, none, @sums.subtotals)
}

// Locks every cell under an address.
pub fn Table.lock(edit self, address: [Text]) fails AddressError {
  claim succeeds == is_known(@sums.axes, address)
  claim if fails error { is_first_mistake(error, @sums.axes, address) }
  claim identical(@sums, old @sums)
  claim if succeeds {
    @has_locks(old @locked, locate(@sums.axes, address), true)
  } else {
    @locked == old @locked
  }

  set_locks(edit @locked, @cells_under(address), true)
}

// Unlocks every cell under an address, however it was locked.
pub fn Table.unlock(edit self, address: [Text]) fails AddressError {
  claim succeeds == is_known(@sums.axes, address)
  claim if fails error { is_first_mistake(error, @sums.axes, address) }
  claim identical(@sums, old @sums)
  claim if succeeds {
    @has_locks(old @locked, locate(@sums.axes, address), false)
  } else {
    @locked == old @locked
  }

  set_locks(edit @locked, @cells_under(address), false)
}

// Whether there's no unlocked cell under an address, so that its total can't be changed.
pub fn Table.is_locked(self, address: [Text]) -> Bool fails AddressError {
  claim succeeds == is_known(@sums.axes, address)
  claim if fails error { is_first_mistake(error, @sums.axes, address) }
  claim if succeeds {
    subtotal = locate(@sums.axes, address)
    result
      == every cell, has_lock in @locked { has_lock or not grid.covers(@sums.axes, subtotal, cell) }
  }

  @cells_under(address).all(cell => @locked[cell])
}

// Replaces the floor of every cell under an address, locked or not. It never moves a cell, so it
// fails if one is already below the new floor.
pub fn Table.set_floor(edit self, address: [Text], floor: Int)
    fails AddressError | CellBeyondLimit {
  claim (fails AddressError) == not is_known(@sums.axes, address)
  claim if fails AddressError(error) { is_first_mistake(error, @sums.axes, address) }
  claim identical(@sums, old @sums) and identical(@ceilings, old @ceilings)
  claim if succeeds {
    @is_replaced(old @floors, @floors, locate(@sums.axes, address), floor)
  } else {
    identical(self, old self)
  }

  claim if @cells(address) returns values {
    if values.find_where(value => value < floor) is some(first) {
      fails CellBeyondLimit(beyond) and beyond.index == first
    } else {
      succeeds
    }
  }

  cells = @cells_under(address)
  if @sums.values_of(cells).find_where(value => value < floor) is some(index) {
    fail CellBeyondLimit { index }
  }

  @floors.set_each(cells, floor)
}

// Takes the floor off every cell under an address, however it was set.
pub fn Table.clear_floor(edit self, address: [Text]) fails AddressError {
  claim succeeds == is_known(@sums.axes, address)
  claim if fails error { is_first_mistake(error, @sums.axes, address) }
  claim identical(@sums, old @sums) and identical(@ceilings, old @ceilings)
  claim if succeeds {
    @is_replaced(old @floors, @floors, locate(@sums.axes, address), none)
  } else {
    identical(self, old self)
  }

  @floors.clear_each(@cells_under(address))
}

// Replaces the ceiling of every cell under an address, locked or not. It never moves a cell, so it
// fails if one is already above the new ceiling.
pub fn Table.set_ceiling(edit self, address: [Text], ceiling: Int)
    fails AddressError | CellBeyondLimit {
  claim (fails AddressError) == not is_known(@sums.axes, address)
  claim if fails AddressError(error) { is_first_mistake(error, @sums.axes, address) }
  claim identical(@sums, old @sums) and identical(@floors, old @floors)
  claim if succeeds {
    @is_replaced(old @ceilings, @ceilings, locate(@sums.axes, address), ceiling)
  } else {
    identical(self, old self)
  }

  claim if @cells(address) returns values {
    if values.find_where(value => value > ceiling) is some(first) {
      fails CellBeyondLimit(beyond) and beyond.index == first
    } else {
      succeeds
    }
  }

  cells = @cells_under(address)
  if @sums.values_of(cells).find_where(value => value > ceiling) is some(index) {
    fail CellBeyondLimit { index }
  }

  @ceilings.set_each(cells, ceiling)
}

// Takes the ceiling off every cell under an address, however it was set.
pub fn Table.clear_ceiling(edit self, address: [Text]) fails AddressError {
  claim succeeds == is_known(@sums.axes, address)
  claim if fails error { is_first_mistake(error, @sums.axes, address) }
  claim identical(@sums, old @sums) and identical(@floors, old @floors)
  claim if succeeds {
    @is_replaced(old @ceilings, @ceilings, locate(@sums.axes, address), none)
  } else {
    identical(self, old self)
  }

  @ceilings.clear_each(@cells_under(address))
}

// Returns the limits of each cell under an address, in the order that `cells` returns them.
pub fn Table.limits(self, address: [Text]) -> List<Limits> fails AddressError {
  claim succeeds == is_known(@sums.axes, address)
  claim if fails error { is_first_mistake(error, @sums.axes, address) }
  claim if succeeds {
    under = grid.cells_in_order(@sums.axes, locate(@sums.axes, address))
    result.size == under.size and every i, cell in under {
      result[i].floor == @floors.get(cell) and result[i].ceiling == @ceilings.get(cell)
    }
  }

  @cells_under(address).map(cell => @limits_of(cell))
}

// Adds up the locked cells under an address at their values, and the others all at their floors, or
// all at their ceilings.
pub fn Table.reach(self, address: [Text]) -> Reach fails AddressError {
  claim succeeds == is_known(@sums.axes, address)
  claim if fails error { is_first_mistake(error, @sums.axes, address) }
  claim if succeeds {
    under = grid.cells_under(@sums.axes, locate(@sums.axes, address))
    result.lowest == under.sum(cell => @lowest_value(cell))
      and result.highest == under.sum(cell => @highest_value(cell))
  }

  cells = @cells_under(address)
  Reach {
    lowest: cells.sum(
      cell => i128(if @locked[cell] { @sums.cells[cell] } else { @limits_of(cell).lowest() })
    ),
    highest: cells.sum(
      cell => i128(if @locked[cell] { @sums.cells[cell] } else { @limits_of(cell).highest() })
    ),
  }
}

// Reads a list of changed cells that a caller hands back, and may have made by hand.

must only panic explicitly

import ./address {
  AddressError, is_first_mistake, is_known, is_named, locate, name_leads_back, subtotal_named,
}
import ./ascending { is_ascending_below }
import ./axis { Axis }
import ./changes { Change, Changes, Outcome }
import ./grid
import ./sums { Sums, lone_cell_is_its_subtotal }

// The entry at this index is the first that's malformed.
pub data MalformedChange { index: Size, flaw: Flaw }

// An entry with several flaws is given the first of these.
pub type Flaw = unknown_address(AddressError) | not_a_cell | repeated | out_of_order | out_of_range

MalformedChange is Shown {
  fn text(self) -> Text {
    problem: Text = match @flaw {
      :unknown_address(error) => "has an unknown address: {error}"
      :not_a_cell => "is to a total, and not to a cell"
      :repeated => "repeats the cell before it"
      :out_of_order => "is out of order"
      :out_of_range => "has a value that doesn't fit in 64 bits"
    }

    "the change at index {@index} {problem}"
  }
}

// Returns the number of each cell in the list.
pub fn listed_cells(axes: [Axis], changes: [Change]) -> List<Int> fails MalformedChange {
  proved require grid.fits(axes) and axes.size <= grid.max_axes
  claim succeeds == is_well_formed(axes, changes)
  claim if fails malformed { is_first_flaw(malformed, axes, changes) }
  claim if succeeds {
    result == cells_named(axes, changes) and is_ascending_below(result, grid.cell_count(axes))
  }

  var cells = List<Int>()
  for index, change in changes {
    invariant every i in 0..index {
      is_sound(axes, changes[i]) and cells[i] == cell_named(axes, changes[i])
    }

    cell = checked_cell(axes, change, cells.last()) catch flaw {
      fail MalformedChange { index, flaw }
    }

    cells.push(cell)
  }

  cells
}

fn checked_cell(axes: [Axis], change: Change, previous: Int?) -> Int fails Flaw {
  proved require grid.fits(axes) and axes.size <= grid.max_axes
  claim succeeds
    == (is_sound(axes, change) and if previous is some(last) { last < cell_named(axes, change) })
  claim if fails flaw { has_flaw(axes, change, previous, flaw) }
  claim if succeeds {
    result == cell_named(axes, change) and 0 <= result < grid.cell_count(axes)
  }

  subtotal = locate(axes, change.address) catch error { fail Flaw.unknown_address(error) }
  proof name_leads_back(axes, subtotal, change.address)
  if not grid.is_cell(axes, subtotal) { fail :not_a_cell }

  cell = grid.cell_at(axes, subtotal)
  if previous is some(last) and cell <= last {
    fail if cell == last { Flaw.repeated } else { Flaw.out_of_order }
  }

  if Int.of(change.before) is none or Int.of(change.after) is none { fail :out_of_range }
  cell
}

// Each entry is to a later cell than those before it, and has values that fit in an Int.
pub spec fn is_well_formed(axes: [Axis], changes: [Change]) -> Bool {
  every j, change in changes {
    is_sound(axes, change)
      and every i in 0..j { cell_named(axes, changes[i]) < cell_named(axes, change) }
  }
}

// Whether the list is well formed up to this entry, which has the flaw that's given.
pub spec fn is_first_flaw(malformed: MalformedChange, axes: [Axis], changes: [Change]) -> Bool {
  index = malformed.index
  index < changes.size
    and is_well_formed(axes, changes[..index])
    and has_flaw(
      axes,
      changes[index],
      if index > 0 { cell_named(axes, changes[index - 1]) } else { none },
      malformed.flaw,
    )
}

spec fn has_flaw(axes: [Axis], change: Change, previous: Int?, flaw: Flaw) -> Bool {
  cell = cell_named(axes, change)
  match flaw {
    :unknown_address(error) => is_first_mistake(error, axes, change.address)
    :not_a_cell => is_known(axes, change.address) and not is_to_a_cell(axes, change)
    :repeated => is_to_a_cell(axes, change) and previous is some(last) and cell == last
    :out_of_order => is_to_a_cell(axes, change) and previous is some(last) and cell < last
    :out_of_range => is_to_a_cell(axes, change)
      and (if previous is some(last) { last < cell })
      and not has_values_that_fit(change)
  }
}

spec fn is_sound(axes: [Axis], change: Change) -> Bool {
  is_to_a_cell(axes, change) and has_values_that_fit(change)
}

spec fn is_to_a_cell(axes: [Axis], change: Change) -> Bool {
  is_known(axes, change.address)
    and grid.has_only_positions(axes, subtotal_named(axes, change.address))
}

// This spells out the 64-bit range on purpose, to check the code's `Int.of`.
spec fn has_values_that_fit(change: Change) -> Bool {
  -(1 << 63) <= change.before < 1 << 63 and -(1 << 63) <= change.after < 1 << 63
}

pub spec fn cells_named(axes: [Axis], changes: [Change]) -> [Int] {
  changes.map(change => cell_named(axes, change))
}

spec fn cell_named(axes: [Axis], change: Change) -> Int {
  grid.cell_number(axes, subtotal_named(axes, change.address))
}

// Whether a list is well formed, and has just the cells that differ, each with both of its values.
pub spec fn is_difference(before: Sums, after: Sums, changes: [Change]) -> Bool {
  cells = cells_named(after.axes, changes)
  is_well_formed(after.axes, changes)
    and (every i, cell in cells {
      before.cells.get(cell) == changes[i].before
        and after.cells.get(cell) == changes[i].after
        and changes[i].before != changes[i].after
    })
    and every cell, value in after.cells { cells.has(cell) or before.cells.get(cell) == value }
}

// Each entry's address leads to a subtotal that covers just its cell, and has that cell's value.
pub proof fn addresses_read_their_cells(sums: Sums, changes: [Change]) {
  require is_well_formed(sums.axes, changes)

  spec cells = cells_named(sums.axes, changes)
  claim every i, change in changes {
    locate(sums.axes, change.address) returns subtotal
      and (every cell: Int { grid.covers(sums.axes, subtotal, cell) == (cell == cells[i]) })
      and sums.subtotals[subtotal] == sums.cells[cells[i]]
  } by {
    subtotal = locate(sums.axes, change.address)
    name_leads_back(sums.axes, subtotal, change.address)
    grid.covers_its_own_cell_alone(sums.axes, subtotal)
    lone_cell_is_its_subtotal(sums, subtotal)
  }
}

pub proof fn report_is_difference(before: Sums, after: Sums, written: Int?, report: Changes) {
  spec axes = after.axes
  spec outcome = Outcome { axes, written, before: before.subtotals, after: after.subtotals }

  require identical(before.axes, axes), outcome.is_reported_by(report)

  claim is_difference(before, after, report.cells)

  all = range_list(0, after.subtotals.size)
  changed = all.filter(n => outcome.changed_cell(n))
  prove every n in all { all[n] == n }
  entries_are_their_cells(before, after, changed, report.cells)
  no_cell_is_left_out(before, after, changed)
  prove cells_named(axes, report.cells) == changed.map(n => grid.cell_number(axes, n))
}

// What a report says of subtotals that are single cells, it says of those cells.
proof fn entries_are_their_cells(before: Sums, after: Sums, changed: [Int], changes: [Change]) {
  spec axes = after.axes

  require identical(before.axes, axes), changed.size == changes.size
  require is_ascending_below(changed, after.subtotals.size)
  require every i, change in changes {
    grid.has_only_positions(axes, changed[i])
      and is_named(axes, changed[i], change.address)
      and before.subtotals[changed[i]] == change.before
      and after.subtotals[changed[i]] == change.after
  }

  claim every i, change in changes {
    is_sound(axes, change)
      and cell_named(axes, change) == grid.cell_number(axes, changed[i])
      and before.cells.get(cell_named(axes, change)) == change.before
      and after.cells.get(cell_named(axes, change)) == change.after
  } by {
    name_leads_back(axes, changed[i], change.address)
    lone_cell_is_its_subtotal(before, changed[i])

    // The same goes for the table after the change.
    lone_cell_is_its_subtotal(after, changed[i])
  }

  claim every j in 0..changed.size {
    every i in 0..j {
      grid.cell_number(axes, changed[i]) < grid.cell_number(axes, changed[j])
    }
  } by {
    grid.cells_keep_their_order(axes, changed[i], changed[j])
  }
}

proof fn no_cell_is_left_out(before: Sums, after: Sums, changed: [Int]) {
  spec axes = after.axes

  require identical(before.axes, axes)
  require every n in 0..after.subtotals.size {
    if grid.has_only_positions(axes, n) and before.subtotals[n] != after.subtotals[n] {
      changed.has(n)
    }
  }

  claim every cell, value in after.cells {
    before.cells[cell] == value or changed.map(n => grid.cell_number(axes, n)).has(cell)
  } by {
    grid.cell_is_a_subtotal(axes, cell)
    lone_cell_is_its_subtotal(before, grid.own_subtotal(axes, cell))

    // The same goes for the table after the change.
    lone_cell_is_its_subtotal(after, grid.own_subtotal(axes, cell))
  }
}

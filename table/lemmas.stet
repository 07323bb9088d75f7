// The lemmas about a whole table. None of this runs.

part of subtotals

// A total can fall as far as its unlocked cells can, and rise as far too.
proof fn reach_follows_the_unlocked_cells(table: Table, subtotal: Int) {
  require 0 <= subtotal < table.sums.subtotals.size

  spec under = grid.cells_under(table.sums.axes, subtotal)
  spec free = table.unlocked_under(subtotal)
  spec limits = free.map(cell => table.limits_of(cell))
  spec fixed = table.sums.subtotals[subtotal] - table.sums.values_of(free).sum()
  spec lowest = under.sum(cell => table.lowest_value(cell))
  spec highest = under.sum(cell => table.highest_value(cell))
  claim lowest == fixed + limits.sum(each => each.lowest())
  claim highest == fixed + limits.sum(each => each.highest())
  claim -max_sum <= lowest <= table.sums.subtotals[subtotal] <= highest <= max_sum

  sum_of_covered_cells(table.sums.axes, table.sums.cells, subtotal, under)
  prove table.sums.values_of(free) == free.map(cell => table.sums.cells[cell])
  prove limits.sum(each => each.lowest()) == free.sum(cell => table.lowest_value(cell))
  prove limits.sum(each => each.highest()) == free.sum(cell => table.highest_value(cell))
  only_unlocked_cells_differ(table, under, cell => table.lowest_value(cell))
  only_unlocked_cells_differ(table, under, cell => table.highest_value(cell))
  sum_bounds(under, cell => table.lowest_value(cell), -max_magnitude, max_magnitude)
  sum_bounds(under, cell => table.highest_value(cell), -max_magnitude, max_magnitude)
  sum_le(under, cell => table.lowest_value(cell), cell => table.sums.cells[cell])
  sum_le(under, cell => table.sums.cells[cell], cell => table.highest_value(cell))
}

proof fn only_unlocked_cells_differ(table: Table, cells: [Int], moved: fn(Int) -> Int) {
  require every cell in cells {
    0 <= cell < table.locked.size
      and if table.locked[cell] { moved(cell) == table.sums.cells[cell] }
  }

  spec free = cells.filter(cell => not table.locked[cell])
  claim cells.sum(moved) - cells.sum(cell => table.sums.cells[cell])
    == free.sum(moved) - free.sum(cell => table.sums.cells[cell])

  if cells.size > 0 {
    only_unlocked_cells_differ(table, cells[..cells.size - 1], moved)
  }
}

// Reverting the difference between two tables gives the first one's cells, and so its totals too.
internal proof fn reverting_restores(start: Table, changed: Table, end: Table, list: Changes) {
  require identical(start.sums.axes, changed.sums.axes), identical(start.sums.axes, end.sums.axes)
  require is_difference(start.sums, changed.sums, list.cells)
  require end.has_reverted(list.cells, changed)
  claim identical(start.sums, end.sums)

  undo_list.addresses_read_their_cells(end.sums, list.cells)
  cells = cells_named(end.sums.axes, list.cells)
  prove every i, cell in cells { end.sums.cells[cell] == list.cells[i].before }
  prove every cell, value in end.sums.cells { cells.has(cell) or changed.sums.cells[cell] == value }
  prove every cell, value in end.sums.cells { start.sums.cells[cell] == value }
  prove start.sums.cells == end.sums.cells
  prove start.sums.subtotals == end.sums.subtotals
}

// The values that `cells` returns are those of the cells that the caller described, each read by
// its own address.
pub proof fn cells_are_those_described(table: Table, address: [Text]) {
  spec axes = table.sums.axes

  require is_known(axes, address)

  spec under = addresses_under(axes, address)
  claim table.cells(address).size == under.size
  claim every cell: List<Text> {
    every i in 0..under.size {
      if cell == under[i] { table.cells(cell) == [table.cells(address)[i]] }
    }
  }

  subtotal = locate(axes, address)
  described.cells_are_as_described(axes, subtotal, address)
  listed = grid.cells_in_order(axes, subtotal)
  prove under == listed.map(cell => address_of_cell(axes, cell))
  prove every own: List<Text> {
    every cell in listed {
      if own == address_of_cell(axes, cell) { table.cells(own) == [table.sums.cells[cell]] }
    }
  } by {
    described.cell_is_known(axes, cell)
    described.cell_stands_alone(axes, cell, locate(axes, own))
  }

  prove table.cells(address) == listed.map(cell => table.sums.cells[cell])
}

// Holds the cells, and keeps every subtotal beside them so that reading one needs no adding up.

must only panic explicitly

import ./ascending { is_ascending_below }
import ./axis { Axis }
import ./bounds { max_magnitude, max_subtotals, max_sum }
import ./grid

pub type Sums {
  pub readonly axes: List<Axis>,
  pub readonly cells: List<Int>,
  pub readonly subtotals: List<i128>,
}
  claim grid.fits(@axes) and @axes.size <= grid.max_axes
  claim @cells.size == grid.cell_count(@axes) and @subtotals.size == grid.subtotal_count(@axes)
  claim every subtotal in @subtotals { -max_sum <= subtotal <= max_sum }
  // Every subtotal is the exact sum of its cells.
  claim every subtotal in 0..@subtotals.size {
    @subtotals[subtotal] == sum_under(@axes, @cells, subtotal)
  }

// Returns none if the axes make too many subtotals.
pub fn Sums.zeros(axes: [Axis]) -> Sums? {
  claim (result is not none) == grid.fits(axes)
  claim if result is some(sums) {
    identical(sums.axes, axes) and sums.cells.all(value => value == 0)
  }

  (cell_count, subtotal_count) = try grid.measure(axes)
  proof grid.each_axis_doubles_the_subtotals(axes)
  Sums { axes, cells: List.filled(cell_count, 0), subtotals: List.filled(subtotal_count, i128(0)) }
}

pub fn Sums.values_of(self, cells: [Int]) -> List<Int> {
  proved require every cell in cells { 0 <= cell < @cells.size }
  claim result.size == cells.size and every i, cell in cells { result[i] == @cells[cell] }

  cells.map(cell => @cells[cell])
}

pub fn Sums.set_each(edit self, cells: [Int], values: [Int]) {
  proved require is_ascending_below(cells, @cells.size) and values.size == cells.size
  claim identical(@axes, old @axes)
  claim every i, cell in cells { @cells[cell] == values[i] }
  claim every cell in 0..@cells.size { cells.has(cell) or @cells[cell] == (old @cells)[cell] }
  claim every subtotal in 0..@subtotals.size {
    if cells.all(cell => grid.covers(@axes, subtotal, cell)) {
      @subtotals[subtotal]
        == (old @subtotals)[subtotal] + values.sum() - (old self).values_of(cells).sum()
    }
  }

  claim every subtotal in 0..@subtotals.size {
    @subtotals[subtotal] == (old @subtotals)[subtotal]
      or cells.any(cell => grid.covers(@axes, subtotal, cell))
  }

  spec before = @values_of(cells)
  for at, cell in cells {
    invariant identical(@axes, old @axes)
    invariant every subtotal in 0..@subtotals.size {
      @subtotals[subtotal] == (old @subtotals)[subtotal]
        or cells.any(c => grid.covers(@axes, subtotal, c))
    }

    invariant every subtotal in 0..@subtotals.size {
      if cells.all(c => grid.covers(@axes, subtotal, c)) {
        @subtotals[subtotal] == (old @subtotals)[subtotal] + values[..at].sum() - before[..at].sum()
      }
    }

    invariant every i in 0..at { @cells[cells[i]] == values[i] }
    invariant every c in 0..@cells.size { cells[..at].has(c) or @cells[c] == (old @cells)[c] }

    @set(cell, values[at])
  }
}

fn Sums.set(edit self, cell: Int, value: Int) {
  proved require 0 <= cell < @cells.size
  claim identical(@axes, old @axes) and @cells == (old @cells).with_item_at(cell, value)
  claim every subtotal in 0..@subtotals.size {
    @subtotals[subtotal]
      == (old @subtotals)[subtotal]
        + if grid.covers(@axes, subtotal, cell) { value - (old @cells)[cell] } else { 0 }
  }

  step = i128(value) - @cells[cell]
  if step == 0 { return }

  prove every subtotal in 0..@subtotals.size {
    sum_under(@axes, @cells.with_item_at(cell, value), subtotal)
      == @subtotals[subtotal] + if grid.covers(@axes, subtotal, cell) { step } else { 0 }
  } by {
    one_cell_changes(@axes, @cells, subtotal, cell, value)
  }

  @cells[cell] = value
  add_to_each(edit @subtotals, grid.subtotals_over(@axes, cell), step)
  prove every subtotal in 0..@subtotals.size { -max_sum <= @subtotals[subtotal] <= max_sum } by {
    sums_are_bounded(@axes, @cells, subtotal)
  }
}

fn add_to_each(edit subtotals: List<i128>, chosen: [Int], step: i128) {
  proved require is_ascending_below(chosen, subtotals.size)
  proved require -max_sum <= step <= max_sum
    and every subtotal in subtotals { -max_sum <= subtotal <= max_sum }
  claim subtotals.size == old subtotals.size
  claim every i in 0..subtotals.size {
    subtotals[i] == (old subtotals)[i] + if chosen.has(i) { step } else { 0 }
  }

  for subtotal in chosen { subtotals[subtotal] += step }
}

// The sum of the cells that a subtotal covers.
pub spec fn sum_under(axes: [Axis], cells: [Int], subtotal: Int) -> Int {
  range_list(0, cells.size).sum(cell => contribution(axes, cells, subtotal, cell))
}

spec fn contribution(axes: [Axis], cells: [Int], subtotal: Int, cell: Int) -> Int {
  if 0 <= cell < cells.size and grid.covers(axes, subtotal, cell) { cells[cell] } else { 0 }
}

// Adding up a list of the cells that a subtotal covers gives the same sum.
pub proof fn sum_of_covered_cells(axes: [Axis], cells: [Int], subtotal: Int, listed: [Int]) {
  require is_ascending_below(listed, cells.size)
  require every cell in 0..cells.size { listed.has(cell) == grid.covers(axes, subtotal, cell) }
  claim listed.map(cell => cells[cell]).sum() == sum_under(axes, cells, subtotal)

  all = range_list(0, cells.size)
  covered = all.filter(cell => grid.covers(axes, subtotal, cell))
  prove every cell in listed { all[cell] == cell and all.has(cell) }
  same_members_sorted(listed, covered, (a, b) => a < b)
}

// A subtotal with no group on any axis has its cell's value.
pub proof fn lone_cell_is_its_subtotal(sums: Sums, subtotal: Int) {
  require 0 <= subtotal < sums.subtotals.size, grid.has_only_positions(sums.axes, subtotal)

  spec cell = grid.cell_number(sums.axes, subtotal)
  claim 0 <= cell < sums.cells.size and sums.subtotals[subtotal] == sums.cells[cell]

  grid.covers_its_own_cell_alone(sums.axes, subtotal)
  sum_of_covered_cells(sums.axes, sums.cells, subtotal, [cell])
}

proof fn one_cell_changes(axes: [Axis], cells: [Int], subtotal: Int, cell: Int, value: Int) {
  require 0 <= cell < cells.size
  claim sum_under(axes, cells.with_item_at(cell, value), subtotal)
    == sum_under(axes, cells, subtotal)
      + if grid.covers(axes, subtotal, cell) { value - cells[cell] } else { 0 }

  after = cells.with_item_at(cell, value)
  sum_differs_at(
    range_list(0, cells.size),
    cell,
    c => contribution(axes, cells, subtotal, c),
    c => contribution(axes, after, subtotal, c),
  )
}

proof fn sums_are_bounded(axes: [Axis], cells: [Int], subtotal: Int) {
  require cells.size <= max_subtotals
  require every value in cells { -max_magnitude <= value <= max_magnitude }
  claim -max_sum <= sum_under(axes, cells, subtotal) <= max_sum

  sum_bounds(
    range_list(0, cells.size),
    cell => contribution(axes, cells, subtotal, cell),
    -max_magnitude,
    max_magnitude,
  )
}

// Numbers the cells and the subtotals that some axes make.
//
// A cell has one position on each axis, and a subtotal has one member on each, so every cell is
// also a subtotal. Each kind is numbered from 0 like the digits of a number, with the last axis
// changing fastest.

must only panic explicitly

import ./ascending { is_ascending_below }
import ./axis { Axis }
import ./bounds { max_subtotals }

// Each axis has two members or more, so a grid that fits has no more axes than this. That limits
// the depth of every recursion over them.
pub const max_axes = 48

// Returns the number of cells and of subtotals, or none if no list could hold that many.
pub fn measure(axes: [Axis]) -> (Size, Size)? {
  claim (result is not none) == fits(axes)
  claim if result is some((cells, subtotals)) {
    cells == cell_count(axes) and subtotals == subtotal_count(axes)
  }

  var cells: Size = 1, subtotals: Size = 1
  for at, axis in axes {
    invariant cells == cell_count(axes[..at]) and subtotals == subtotal_count(axes[..at])

    if i128(subtotals) * axis.member_count() > max_subtotals {
      proof more_axes_make_more_subtotals(axes, at + 1)
      return none
    }

    cells *= axis.position_count()
    subtotals *= axis.member_count()
  }

  (cells, subtotals)
}

// Returns the cells that a subtotal adds up, in order of position.
pub fn cells_under(axes: [Axis], subtotal: Int) -> List<Int> {
  require axes.size <= max_axes
  proved require fits(axes) and 0 <= subtotal < subtotal_count(axes)
  claim is_ascending_below(result, cell_count(axes))
  claim every cell: Int { result.has(cell) == covers(axes, subtotal, cell) }
  claim result == cells_in_order(axes, subtotal)
  claim terminates
  decreases axes.size

  axis = axes.last() else return [0]

  outer = cells_under(axes[..axes.size - 1], subtotal / axis.member_count())
  combine(outer, axis.positions_in(subtotal % axis.member_count()), axis.position_count())
}

// Returns the subtotals that a cell counts toward.
pub fn subtotals_over(axes: [Axis], cell: Int) -> List<Int> {
  require axes.size <= max_axes
  proved require fits(axes) and 0 <= cell < cell_count(axes)
  claim is_ascending_below(result, subtotal_count(axes))
  claim every subtotal: Int { result.has(subtotal) == covers(axes, subtotal, cell) }
  claim terminates
  decreases axes.size

  axis = axes.last() else return [0]

  outer = subtotals_over(axes[..axes.size - 1], cell / axis.position_count())
  combine(outer, axis.members_over(cell % axis.position_count()), axis.member_count())
}

// Returns the subtotals that have a cell in common with this one.
pub fn subtotals_overlapping(axes: [Axis], subtotal: Int) -> List<Int> {
  require axes.size <= max_axes
  proved require fits(axes) and 0 <= subtotal < subtotal_count(axes)
  claim is_ascending_below(result, subtotal_count(axes))
  claim every other: Int {
    every cell: Int {
      if covers(axes, subtotal, cell) and covers(axes, other, cell) { result.has(other) }
    }
  }

  claim terminates
  decreases axes.size

  axis = axes.last() else return [0]

  outer = subtotals_overlapping(axes[..axes.size - 1], subtotal / axis.member_count())
  combine(outer, axis.members_overlapping(subtotal % axis.member_count()), axis.member_count())
}

// Returns the subtotals that any of these cells counts toward, and maybe others, since it takes
// each axis by itself. That's far cheaper than merging the subtotals over each cell, and for cells
// under one subtotal it never gives more than `subtotals_overlapping` does.
pub fn subtotals_around(axes: [Axis], cells: [Int]) -> List<Int> {
  require axes.size <= max_axes
  proved require fits(axes) and every cell in cells { 0 <= cell < cell_count(axes) }
  claim is_ascending_below(result, subtotal_count(axes))
  claim every subtotal: Int {
    every cell in cells {
      if covers(axes, subtotal, cell) { result.has(subtotal) }
    }
  }

  claim terminates
  decreases axes.size

  axis = axes.last() else return [0]

  outer_cells = distinct(cells.map(cell => cell / axis.position_count()))
  positions = distinct(cells.map(cell => cell % axis.position_count()))
  outer = subtotals_around(axes[..axes.size - 1], outer_cells)
  combine(outer, axis.members_over_any(positions), axis.member_count())
}

// Whether a subtotal is a single cell, with no group on any axis.
pub fn is_cell(axes: [Axis], subtotal: Int) -> Bool {
  claim result == has_only_positions(axes, subtotal)

  var rest = subtotal
  for axis in reverse axes {
    if rest % axis.member_count() >= axis.position_count() { return false }
    rest /= axis.member_count()
  }

  true
}

// Returns the number that a subtotal has among the cells, where it's a single cell.
pub fn cell_at(axes: [Axis], subtotal: Int) -> Int {
  require axes.size <= max_axes
  proved require fits(axes) and 0 <= subtotal < subtotal_count(axes)
  proved require has_only_positions(axes, subtotal)
  claim 0 <= result < cell_count(axes) and result == cell_number(axes, subtotal)
  claim terminates
  decreases axes.size

  axis = axes.last() else return 0

  outer = cell_at(axes[..axes.size - 1], subtotal / axis.member_count())
  outer * axis.position_count() + subtotal % axis.member_count()
}

fn distinct(take numbers: List<Int>) -> List<Int> {
  claim every n: Int { result.has(n) == (old numbers).has(n) }

  numbers.sort()
  numbers.dedup()
  numbers
}

// Follows each of the outer numbers with each of the digits.
fn combine(outer: [Int], digits: [Int], base: Size) -> List<Int> {
  proved require base > 0 and is_ascending_below(digits, base)
  proved require is_ascending_below(outer, max_subtotals / base)
  claim is_ascending_below(result, max_subtotals)
  claim every n: Int {
    result.has(n) == (n >= 0 and outer.has(n / base) and digits.has(n % base))
  }

  claim result == combined(outer, digits, base)

  var numbers = List<Int>()
  for i, high in outer {
    invariant is_ascending_below(numbers, max_subtotals)
    invariant numbers == combined(outer[..i], digits, base)

    for j, digit in digits {
      invariant numbers
        == combined(outer[..i], digits, base) + digits[..j].map(low => high * base + low)
      invariant every n: Int {
        numbers.has(n)
          == (n >= 0
            and ((outer[..i].has(n / base) and digits.has(n % base))
              or (n / base == high and digits[..j].has(n % base))))
      }

      numbers.push(high * base + digit)
    }
  }

  numbers
}

// A subtotal covers a cell if, on every axis, its member includes the cell's position.
pub spec fn covers(axes: [Axis], subtotal: Int, cell: Int) -> Bool {
  claim if result {
    0 <= subtotal < subtotal_count(axes) and 0 <= cell < cell_count(axes)
  }

  axis = axes.last() else return subtotal == 0 and cell == 0
  members = axis.member_count()
  positions = axis.position_count()
  subtotal >= 0
    and cell >= 0
    and axis.includes(subtotal % members, cell % positions)
    and covers(axes[..axes.size - 1], subtotal / members, cell / positions)
}

pub spec fn cells_in_order(axes: [Axis], subtotal: Int) -> [Int] {
  claim every cell in result { 0 <= cell < cell_count(axes) }

  axis = axes.last() else return [0]
  outer = cells_in_order(axes[..axes.size - 1], subtotal / axis.member_count())
  combined(outer, axis.included_positions(subtotal % axis.member_count()), axis.position_count())
}

pub spec fn combined(outer: [Int], digits: [Int], base: Int) -> [Int] {
  outer.flat_map(high => digits.map(low => high * base + low))
}

pub spec fn has_only_positions(axes: [Axis], subtotal: Int) -> Bool {
  axis = axes.last() else return true
  subtotal % axis.member_count() < axis.position_count()
    and has_only_positions(axes[..axes.size - 1], subtotal / axis.member_count())
}

// Reads a subtotal's members as positions.
pub spec fn cell_number(axes: [Axis], subtotal: Int) -> Int {
  axis = axes.last() else return 0
  cell_number(axes[..axes.size - 1], subtotal / axis.member_count()) * axis.position_count()
    + subtotal % axis.member_count()
}

// The subtotal that's this cell alone.
pub spec fn own_subtotal(axes: [Axis], cell: Int) -> Int {
  axis = axes.last() else return 0
  own_subtotal(axes[..axes.size - 1], cell / axis.position_count()) * axis.member_count()
    + cell % axis.position_count()
}

pub spec fn cell_count(axes: [Axis]) -> Int {
  claim 1 <= result <= subtotal_count(axes)

  axis = axes.last() else return 1
  cell_count(axes[..axes.size - 1]) * axis.position_count()
}

pub spec fn subtotal_count(axes: [Axis]) -> Int {
  claim result >= 1

  axis = axes.last() else return 1
  subtotal_count(axes[..axes.size - 1]) * axis.member_count()
}

pub spec fn fits(axes: [Axis]) -> Bool { subtotal_count(axes) <= max_subtotals }

pub proof fn more_axes_make_more_subtotals(axes: [Axis], count: Int) {
  require 0 <= count <= axes.size
  claim subtotal_count(axes[..count]) <= subtotal_count(axes)

  if count < axes.size { more_axes_make_more_subtotals(axes[..axes.size - 1], count) }
}

pub proof fn each_axis_doubles_the_subtotals(axes: [Axis]) {
  claim subtotal_count(axes) >= 1 << axes.size
  claim if fits(axes) { axes.size <= max_axes }

  if axes.size > 0 { each_axis_doubles_the_subtotals(axes[..axes.size - 1]) }
}

pub proof fn covers_its_own_cell_alone(axes: [Axis], subtotal: Int) {
  require 0 <= subtotal < subtotal_count(axes), has_only_positions(axes, subtotal)
  claim 0 <= cell_number(axes, subtotal) < cell_count(axes)
  claim every cell: Int {
    covers(axes, subtotal, cell) == (cell == cell_number(axes, subtotal))
  }

  if axes.last() is some(axis) {
    covers_its_own_cell_alone(axes[..axes.size - 1], subtotal / axis.member_count())
  }
}

pub proof fn cell_is_a_subtotal(axes: [Axis], cell: Int) {
  require 0 <= cell < cell_count(axes)

  spec subtotal = own_subtotal(axes, cell)
  claim 0 <= subtotal < subtotal_count(axes) and has_only_positions(axes, subtotal)
  claim cell_number(axes, subtotal) == cell

  if axes.last() is some(axis) {
    cell_is_a_subtotal(axes[..axes.size - 1], cell / axis.position_count())
  }
}

// Cells are in the same order by either of their numbers.
pub proof fn cells_keep_their_order(axes: [Axis], earlier: Int, later: Int) {
  require 0 <= earlier < later < subtotal_count(axes)
  require has_only_positions(axes, earlier), has_only_positions(axes, later)
  claim cell_number(axes, earlier) < cell_number(axes, later)

  if axes.last() is some(axis) {
    members = axis.member_count()
    if earlier / members < later / members {
      cells_keep_their_order(axes[..axes.size - 1], earlier / members, later / members)
    }
  }
}

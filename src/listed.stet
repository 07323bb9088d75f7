// Reads a list of changed cells that a caller hands back, and may have made by hand.

must only panic explicitly

import ./address { AddressError, locate }
import ./axis { Axis, is_ascending_below }
import ./changes { Change }
import ./grid

// The entry at this index is the first that's malformed.
pub data MalformedChange { index: Size, flaw: Flaw }

// An entry with several flaws is given the first of these.
pub type Flaw = unknown_address(AddressError) | not_a_cell | repeated | out_of_order | out_of_range

MalformedChange is Shown {
  fn text(self) -> Text {
    problem: Text = match @flaw {
      :unknown_address(error) => "has an unknown address: {error}"
      :not_a_cell => "is to a total, and not to a cell"
      :repeated => "repeats the cell before it"
      :out_of_order => "is out of order"
      :out_of_range => "has a value that doesn't fit in 64 bits"
    }

    "the change at index {@index} {problem}"
  }
}

// Returns the number of each cell in the list.
pub fn listed_cells(axes: [Axis], changes: [Change]) -> List<Int> fails MalformedChange {
  proved require grid.fits(axes) and axes.size <= grid.max_axes
  claim if succeeds {
    result.size == changes.size and is_ascending_below(result, grid.cell_count(axes))
  }

  var cells = List<Int>()
  for index, change in changes {
    cell = checked_cell(axes, change, cells.last()) catch flaw {
      fail MalformedChange { index, flaw }
    }

    cells.push(cell)
  }

  cells
}

fn checked_cell(axes: [Axis], change: Change, previous: Int?) -> Int fails Flaw {
  proved require grid.fits(axes) and axes.size <= grid.max_axes

  subtotal = locate(axes, change.address) catch error { fail Flaw.unknown_address(error) }
  if not grid.is_cell(axes, subtotal) { fail :not_a_cell }

  cell = grid.cell_at(axes, subtotal)
  if previous is some(last) and cell <= last {
    fail if cell == last { Flaw.repeated } else { Flaw.out_of_order }
  }

  if Int.of(change.before) is none or Int.of(change.after) is none { fail :out_of_range }
  cell
}

// The other modules work with numbered cells and subtotals. This one proves that those numbers
// stand for what the caller described. It has no code that runs.

import ./address { is_known, is_named }
import ./axis { Axis, included_positions_are_as_described }
import ./grid { cell_count, cells_in_order, combined }

// The addresses of the cells under an address: every mix of the positions that its names were
// described as holding, with the last axis changing fastest.
pub spec fn addresses_under(axes: [Axis], address: [Text]) -> [[Text]] {
  axis = axes.last() else return [[]]
  name = address.last() else return []
  outer = addresses_under(axes[..axes.size - 1], address[..address.size - 1])
  mixes(outer, axis.positions_under(name))
}

spec fn mixes(outer: [[Text]], names: [Text]) -> [[Text]] {
  outer.flat_map(start => names.map(name => start + [name]))
}

pub spec fn address_of_cell(axes: [Axis], cell: Int) -> [Text] {
  claim result.size == axes.size

  axis = axes.last() else return []
  address_of_cell(axes[..axes.size - 1], cell / axis.position_count())
    + [axis.positions()[cell.floor_mod(axis.position_count())]]
}

// The cells that are listed for a subtotal are the ones that were described, in that order.
pub proof fn cells_are_as_described(axes: [Axis], subtotal: Int, address: [Text]) {
  require is_named(axes, subtotal, address)
  claim cells_in_order(axes, subtotal).map(cell => address_of_cell(axes, cell))
    == addresses_under(axes, address)

  if axes.last() is some(axis) {
    rest = axes[..axes.size - 1]
    member = subtotal % axis.member_count()
    cells_are_as_described(rest, subtotal / axis.member_count(), address[..address.size - 1])
    included_positions_are_as_described(axis, member)
    combining_mixes_names(
      axes,
      cells_in_order(rest, subtotal / axis.member_count()),
      axis.included_positions(member),
    )
  }
}

proof fn combining_mixes_names(axes: [Axis], outer: [Int], positions: [Int]) {
  require axes.size > 0, every cell in outer { cell >= 0 }

  spec axis = axes[axes.size - 1]

  require every position in positions { 0 <= position < axis.position_count() }

  claim combined(outer, positions, axis.position_count()).map(cell => address_of_cell(axes, cell))
    == mixes(
      outer.map(cell => address_of_cell(axes[..axes.size - 1], cell)),
      positions.map(position => axis.positions()[position]),
    )

  if outer.last() is some(high) {
    combining_mixes_names(axes, outer[..outer.size - 1], positions)
    start = address_of_cell(axes[..axes.size - 1], high)

    prove positions
        .map(low => high * axis.position_count() + low)
        .map(cell => address_of_cell(axes, cell))
      == positions.map(position => axis.positions()[position]).map(name => start + [name])
  }
}

// A cell's own address is known, and has that cell alone under it.
pub proof fn cell_stands_alone(axes: [Axis], cell: Int, subtotal: Int) {
  require 0 <= cell < cell_count(axes), is_named(axes, subtotal, address_of_cell(axes, cell))
  claim cells_in_order(axes, subtotal) == [cell]

  if axes.last() is some(axis) {
    cell_stands_alone(
      axes[..axes.size - 1],
      cell / axis.position_count(),
      subtotal / axis.member_count(),
    )
  }
}

pub proof fn cell_is_known(axes: [Axis], cell: Int) {
  claim is_known(axes, address_of_cell(axes, cell))

  if axes.last() is some(axis) {
    cell_is_known(axes[..axes.size - 1], cell / axis.position_count())
    position = cell.floor_mod(axis.position_count())
    prove axis.entries()[position].name == axis.positions()[position]
  }
}

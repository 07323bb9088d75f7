// A table of integers whose axes are grouped into hierarchies. A total can be read at any level, or
// overwritten and spread down to its cells.
//
// An address has one name for each axis, in the table's order. If all of them are positions it
// names a cell, and otherwise the total of every cell inside its groups.

pub module

must only panic explicitly

import ./src/address as addresses { locate }
import ./src/axis
import ./src/grid
import ./src/sums { Sums, sum_under }

pub type Member = axis.Member
pub type Axis = axis.Axis
pub type AxisError = axis.AxisError
pub type AddressError = addresses.AddressError

pub type Table { sums: Sums }

// The axes make more than 2^48 cells and totals, which no list can hold.
pub data TooLarge {}

TooLarge is Shown {
  fn text(self) -> Text { "a table can't have more than 2^48 cells and totals" }
}

pub data WrongCount { values: Size, cells: Size }

WrongCount is Shown {
  fn text(self) -> Text {
    "{@values.with_noun("value", "values")} can't fill {@cells.with_noun("cell", "cells")}"
  }
}

// Every cell starts at 0.
pub fn Table.new(axes: [Axis]) -> Table fails TooLarge {
  claim succeeds == grid.fits(axes)
  claim if succeeds { result.sums.cells.all(value => value == 0) }

  Table { sums: Sums.zeros(axes) else fail TooLarge {} }
}

// Returns a subtotal, or a single cell's value. A sum of Ints may not fit in one, so it's an i128.
pub fn Table.total(self, address: [Text]) -> i128 fails AddressError {
  claim succeeds == (locate(@sums.axes, address) succeeds)
  claim if succeeds {
    result == sum_under(@sums.axes, @sums.cells, locate(@sums.axes, address))
  }

  @sums.subtotals[locate(@sums.axes, address)]
}

// Returns the cells under an address in order of position, with the last axis changing fastest.
pub fn Table.cells(self, address: [Text]) -> List<Int> fails AddressError {
  @cells_under(address).map(cell => @sums.cells[cell])
}

// Gives each cell under an address its own value, in the order that `cells` returns them.
pub fn Table.fill(edit self, address: [Text], values: [Int]) fails AddressError | WrongCount {
  claim if succeeds { @cells(address) == values } else { identical(self, old self) }

  cells = @cells_under(address)
  if values.size != cells.size { fail WrongCount { values: values.size, cells: cells.size } }
  @sums.set_each(cells, values)
}

fn Table.cells_under(self, address: [Text]) -> List<Int> fails AddressError {
  grid.cells_under(@sums.axes, locate(@sums.axes, address))
}

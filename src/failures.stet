// The failures that a table's calls make themselves, and their wording. Each of the others is in
// the module that makes it.

must only panic explicitly

// The axes make more than 2^48 cells and totals, which no list can hold.
pub data TooLarge {}

TooLarge is Shown {
  fn text(self) -> Text { "a table can't have more than 2^48 cells and totals" }
}

pub data WrongCount { values: Size, cells: Size }

WrongCount is Shown {
  fn text(self) -> Text {
    "{@values.with_noun("value", "values")} can't fill {@cells.with_noun("cell", "cells")}"
  }
}

// The value at this index would have changed a locked cell.
pub data LockedCell { index: Size }

LockedCell is Shown {
  fn text(self) -> Text { "the value at index {@index} would change a locked cell" }
}

// The value at this index is below its cell's floor, or above its ceiling.
pub data ValueBeyondLimit { index: Size }

ValueBeyondLimit is Shown {
  fn text(self) -> Text { "the value at index {@index} is beyond its cell's limits" }
}

// The cell at this index is below the floor that was asked for, or above the ceiling.
pub data CellBeyondLimit { index: Size }

CellBeyondLimit is Shown {
  fn text(self) -> Text { "the cell at index {@index} is already beyond the new limit" }
}

// The cell at this index of a list of changes no longer holds the value that the write gave it.
pub data StaleChange { index: Size }

StaleChange is Shown {
  fn text(self) -> Text {
    "the cell at index {@index} no longer holds the value that the write gave it"
  }
}

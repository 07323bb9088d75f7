// The floors and ceilings of cells.

must only panic explicitly

import ./ascending { is_ascending_below }
import ./bounds { max_subtotals }

// A cell without a floor or a ceiling is limited by that end of an Int's range.
pub data Limits { floor: Int? = none, ceiling: Int? = none }

pub fn Limits.lowest(self) -> Int {
  // The claims here spell out the ends of the 64-bit range on purpose, to check the code's.
  claim result == (@floor else -(1 << 63))

  @floor else Int.min_value()
}

pub fn Limits.highest(self) -> Int {
  claim result == (@ceiling else (1 << 63) - 1)

  @ceiling else Int.max_value()
}

pub fn Limits.allows(self, value: Int) -> Bool {
  claim result
    == not ((@floor is some(floor) and value < floor)
      or (@ceiling is some(ceiling) and value > ceiling))

  @lowest() <= value <= @highest()
}

// The floors of a table's cells, or else their ceilings. The list ends at the last cell that has
// been given one, so a table without limits stores nothing for them.
pub type LimitList { limits: List<Int?> = [] }

pub fn LimitList.new() -> LimitList {
  claim every cell: Int { result.get(cell) is none }

  LimitList {}
}

pub fn LimitList.get(self, cell: Int) -> Int? {
  if 0 <= cell < @limits.size { @limits[cell] } else { none }
}

pub fn LimitList.set_each(edit self, cells: [Int], limit: Int) {
  proved require is_ascending_below(cells, max_subtotals)
  claim every cell: Int {
    @get(cell) == if cells.has(cell) { limit } else { (old self).get(cell) }
  }

  if cells.last() is some(last) { @limits.grow_to(last + 1, none) }
  for cell in cells { @limits[cell] = limit }
}

pub fn LimitList.clear_each(edit self, cells: [Int]) {
  claim every cell: Int {
    @get(cell) == if cells.has(cell) { none } else { (old self).get(cell) }
  }

  for cell in cells {
    if 0 <= cell < @limits.size { @limits[cell] = none }
  }

  // Gives the memory back, if it costs no more to look than it did to clear.
  if @limits.size <= cells.size and @limits.all(limit => limit is none) { @limits = [] }
}

// The floors and ceilings of cells.

must only panic explicitly

// A cell without a floor or a ceiling is limited by that end of an Int's range.
pub data Limits { floor: Int? = none, ceiling: Int? = none }

pub fn Limits.lowest(self) -> Int {
  claim result == (@floor else -(1 << 63))

  @floor else Int.min_value()
}

pub fn Limits.highest(self) -> Int {
  claim result == (@ceiling else (1 << 63) - 1)

  @ceiling else Int.max_value()
}

pub fn Limits.allows(self, value: Int) -> Bool {
  claim result
    == not ((@floor is some(floor) and value < floor)
      or (@ceiling is some(ceiling) and value > ceiling))

  @lowest() <= value <= @highest()
}

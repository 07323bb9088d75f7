// A plan is what a program does with the package: its axes, its tables and the calls that it makes.

import subtotals { Spread }

// `counts` has the number of members at each level, so [4, 3] is 4 groups of 3 positions, and
// [4, 3, 0] is 4 groups of 3 empty groups. A ragged axis has one more position after each level's
// groups.
pub data Shape { counts: List<Size>, is_ragged: Bool = false }

pub Shape is Shown {
  fn text(self) -> Text {
    "{if @is_ragged { "ragged " } else { "" }}{@counts.map(count => "{count}").join("x")}"
  }
}

// Each is made on the first table's grand total, apart from `set_limits`, which is on every table.
pub type Call =
  | write_evenly(Int)
  | add_one(Spread)
  | fill(lowest: Int)
  | undo_the_latest
  | set_limits
  | read_everything
  | drop_the_lists

pub data Plan {
  axes: List<Shape>,
  // Every name has this many bytes.
  length: Size = 8,
  tables: Size = 1,
  calls: List<Call> = [],
  // How many times the calls are made.
  rounds: Size = 1,
  // Whether the program keeps a list of its names, and every Member that it made along the way.
  keeps_description: Bool = false,
}

pub fn Shape.extra_positions(self, level: Int) -> Int {
  Int(@is_ragged and level < @counts.size - 1)
}

pub fn Shape.names(self) -> Int {
  var names = 1
  for level, count in reverse @counts { names = count * names + @extra_positions(level) + 1 }
  names
}

pub fn Plan.addresses(self) -> Int {
  var addresses = 1
  for shape in @axes { addresses *= shape.names() }
  addresses
}

// Positions and groups sit side by side, at different depths.
fn ragged() -> Axis {
  Axis.new("All", [
    Member.position("Water"),
    Member.group("Hot", [Member.group_of("Tea", ["Green", "Black"]), Member.position("Coffee")]),
    Member.group("Soon", []),
  ])
}

fn Axis.number(self, name: Str) -> Size { @find(name) else panic("no {name} on this axis") }

fn Axis.names(self, members: [Int]) -> List<Text> { members.map(member => @spans[member].name) }

test "a member includes the positions inside it, at any depth" {
  axis = ragged()
  expect axis.names(axis.positions_in(axis.number("All"))) == ["Water", "Green", "Black", "Coffee"]
  expect axis.names(axis.positions_in(axis.number("Hot"))) == ["Green", "Black", "Coffee"]
  expect axis.names(axis.positions_in(axis.number("Tea"))) == ["Green", "Black"]
  expect axis.names(axis.positions_in(axis.number("Black"))) == ["Black"]
  expect axis.positions_in(axis.number("Soon")).is_empty()
}

test "a position is under itself and each group around it" {
  axis = ragged()
  expect axis.names(axis.members_over(axis.number("Black"))) == ["Black", "Tea", "Hot", "All"]
  expect axis.names(axis.members_over(axis.number("Water"))) == ["Water", "All"]
}

test "names are matched exactly" { expect ragged().find(each("tea", "Tea ", "")) is none }

test "a name can't be used twice on one axis" {
  tea = Member.group_of("Tea", ["Green"])
  expect Axis.new("All", [tea, Member.position("Green")]) fails :duplicate_name("Green")
  expect Axis.new("All", [tea, Member.position("Tea")]) fails :duplicate_name("Tea")
  expect Axis.new("Tea", [tea]) fails :duplicate_name("Tea")
}

test "an axis needs a position" {
  expect Axis.new("All", []) fails :no_positions
  expect Axis.new("All", [Member.group("Soon", [])]) fails :no_positions
}

// An axis is a row of positions, such as months, and the groups that they're nested in, such as
// quarters. Both kinds are its members.

must only panic explicitly

import ./ascending { is_ascending_below }

// A position, or a group with all that's inside it. It's flattened as it's built, so no depth of
// nesting needs recursion. Each group comes after the groups inside it.
pub type Member { positions: List<Text>, groups: List<Span> }
  claim every group in @groups { group.first <= group.end <= @positions.size }

// A name for the positions in `first..end`, which may be a group or a single position.
type Span { name: Text, first: Size, end: Size }

// What the caller described: a name, and the names of the positions that it stands for, in order.
pub spec data Entry { name: Text, positions: List<Text> }

pub fn Member.position(name: Str) -> Member {
  claim result.positions == [name] and result.entries() == []

  Member { positions: [name], groups: [] }
}

// A group may hold any mix of positions and other groups, or nothing yet.
pub fn Member.group(name: Str, members: [Member]) -> Member {
  // It holds its members' positions, in their order, and the groups inside it keep theirs.
  claim result.positions == positions_of(members)
  claim result.entries() == groups_of(members) + [Entry { name, positions: result.positions }]

  var positions = List<Text>(), groups = List<Span>()
  for at, member in members {
    invariant every group in groups { group.first <= group.end <= positions.size }
    invariant entries_of(groups, positions) == groups_of(members[..at])

    start = positions.size
    spec done = entries_of(groups, positions)
    positions.extend(member.positions)
    for i, inner in member.groups {
      invariant entries_of(groups, positions) == done + member.entries()[..i]

      // An inner group moves along by as much as its positions did, so it holds the same ones.
      prove positions[start + inner.first..start + inner.end]
        == member.positions[inner.first..inner.end]
      groups.push(Span { name: inner.name, first: start + inner.first, end: start + inner.end })
    }
  }

  groups.push(Span { name, first: 0, end: positions.size })
  Member { positions, groups }
}

// A group that holds only positions.
pub fn Member.group_of(name: Str, positions: [Text]) -> Member {
  claim result.positions == positions and result.entries() == [Entry { name, positions }]

  Member.group(name, positions.map(position => Member.position(position)))
}

// The groups in a member, ending with the member itself if it's a group.
spec fn Member.entries(self) -> [Entry] { entries_of(@groups, @positions) }

spec fn positions_of(members: [Member]) -> [Text] { members.flat_map(member => member.positions) }

spec fn groups_of(members: [Member]) -> [Entry] { members.flat_map(member => member.entries()) }

spec fn entries_of(spans: [Span], positions: [Text]) -> [Entry] {
  spans.map(span => Entry {
    name: span.name,
    positions: if span.first <= span.end <= positions.size {
      positions[span.first..span.end]
    } else {
      []
    },
  })
}

pub type AxisError = no_positions | duplicate_name(Text)

AxisError is Shown {
  fn text(self) -> Text {
    match self {
      :no_positions => "an axis needs at least one position"
      :duplicate_name(name) => "the name \"{name}\" is used twice on one axis"
    }
  }
}

// Members are numbered with the positions first, so a position's number is also its place.
pub type Axis {
  // The name of the group that holds the whole axis.
  pub readonly name: Text,
  // Each member's name and positions, by its number.
  spans: List<Span>,
  numbers: Map<Text, Size>,
  // For each position, the members that include it.
  over: List<List<Int>>,
}
  claim 1 <= @over.size < @spans.size
  claim every span in @spans { span.first <= span.end <= @over.size }
  claim every name, number in @numbers { number < @spans.size and @spans[number].name == name }
  claim every number, span in @spans { @numbers.get(span.name) == number }
  claim every position in 0..@over.size {
    @spans[position].first == position and @spans[position].end == position + 1
  }
  claim every position in 0..@over.size { lists_members_over(@over[position], @spans, position) }

// `name` stands for the whole axis, as a group of all the members.
pub fn Axis.new(name: Str, members: [Member]) -> Axis fails AxisError {
  spec positions = positions_of(members)
  spec described = positions.map(position => Entry { name: position, positions: [position] })
    + groups_of(members)
    + [Entry { name, positions }]
  spec names = described.map(entry => entry.name)

  // It has the members that were described, and no others.
  claim if succeeds {
    result.name == name and result.positions() == positions and result.entries() == described
  }

  // It's refused just when it has no positions, or else uses a name twice.
  claim (fails :no_positions) == positions.is_empty()
  claim succeeds
    == (not positions.is_empty() and not any twice in names { is_repeated(names, twice) })
  claim if fails :duplicate_name(twice) { is_repeated(names, twice) }

  whole = Member.group(name, members)
  if whole.positions.is_empty() { fail :no_positions }

  singles = List.filled_by(whole.positions.size, at => Span {
    name: whole.positions[at],
    first: at,
    end: at + 1,
  })

  all = singles + whole.groups
  prove all.map(span => span.name) == names
  Axis { name, numbers: number_names(all), over: members_over_each(singles.size, all), spans: all }
}

fn number_names(spans: [Span]) -> Map<Text, Size> fails AxisError {
  claim if succeeds {
    every name, number in result { number < spans.size and spans[number].name == name }
  }

  claim if succeeds {
    every number, span in spans { result.get(span.name) == number }
  }

  claim if fails {
    fails :duplicate_name(twice) and is_repeated(spans.map(span => span.name), twice)
  }

  var numbers = Map<Text, Size>()
  for number, span in spans {
    invariant every name, n in numbers { n < number and spans[n].name == name }

    if numbers.put(span.name, number) is not none { fail :duplicate_name(span.name) }
  }

  numbers
}

fn members_over_each(position_count: Size, spans: [Span]) -> List<List<Int>> {
  proved require every span in spans { span.first <= span.end <= position_count }
  claim result.size == position_count
  claim every position in 0..result.size { lists_members_over(result[position], spans, position) }

  var over = List.filled(position_count, List<Int>())
  for number, span in spans {
    for position in span.first..span.end { over[position].push(number) }
  }

  over
}

internal fn Axis.position_count(self) -> Size { @over.size }

internal fn Axis.member_count(self) -> Size { @spans.size }

internal fn Axis.find(self, name: Str) -> Size? {
  claim if result is some(member) { member < @member_count() and @name_of(member) == name }
  claim (result is not none) == @has_name(name)

  @numbers.get(name)
}

internal fn Axis.name_of(self, member: Size) -> Str {
  require member < @member_count()

  @spans[member].name
}

// Returns the positions that a member includes, in order.
internal fn Axis.positions_in(self, member: Size) -> List<Int> {
  require member < @member_count()
  claim is_ascending_below(result, @position_count())
  claim every position: Int { result.has(position) == @includes(member, position) }
  claim result == @included_positions(member)

  Span { first, end, .. } = @spans[member]
  positions = List.filled_by(end - first, at => first + at)
  prove every position in first..end { positions[position - first] == position }
  positions
}

// Returns the position itself, and then the groups that it's in.
internal fn Axis.members_over(self, position: Size) -> [Int] {
  require position < @position_count()
  claim is_ascending_below(result, @member_count())
  claim every member: Int { result.has(member) == @includes(member, position) }

  @over[position]
}

// Returns the members that have a position in common with this one.
internal fn Axis.members_overlapping(self, member: Size) -> List<Int> {
  require member < @member_count()
  claim is_ascending_below(result, @member_count())
  claim every other: Int {
    every position: Int {
      if @includes(member, position) and @includes(other, position) { result.has(other) }
    }
  }

  @members_over_any(@positions_in(member))
}

// Returns the members that include any of these positions.
internal fn Axis.members_over_any(self, positions: [Int]) -> List<Int> {
  proved require every position in positions { 0 <= position < @position_count() }
  claim is_ascending_below(result, @member_count())
  claim every other: Int {
    every position in positions {
      if @includes(other, position) { result.has(other) }
    }
  }

  var members = List<Int>()
  for at, position in positions {
    invariant every other in members { 0 <= other < @member_count() }
    invariant every done in positions[..at] {
      every other: Int {
        if @includes(other, done) { members.has(other) }
      }
    }

    members.extend(@members_over(position))
  }

  members.sort()
  members.dedup()
  members
}

// The names of the positions, in order.
internal spec fn Axis.positions(self) -> [Text] { @spans[..@over.size].map(span => span.name) }

// What each member stands for, by its number.
internal spec fn Axis.entries(self) -> [Entry] { entries_of(@spans, @positions()) }

internal spec fn Axis.has_name(self, name: Str) -> Bool {
  @entries().any(entry => entry.name == name)
}

// The number of the member that has a name, if one does.
internal spec fn Axis.number_of(self, name: Str) -> Int {
  @spans.find_where(span => span.name == name) else 0
}

// The names of the positions that a name stands for, in order.
internal spec fn Axis.positions_under(self, name: Str) -> [Text] {
  entry = @entries().first_where(entry => entry.name == name) else return []
  entry.positions
}

// The numbers of the positions that a member includes, in order.
internal spec fn Axis.included_positions(self, member: Int) -> [Int] {
  claim every position in result { 0 <= position < @position_count() }

  span = @spans.get(member) else return []
  range_list(span.first, span.end)
}

internal spec fn Axis.includes(self, member: Int, position: Int) -> Bool {
  claim if result {
    0 <= member < @member_count() and 0 <= position < @position_count()
  }

  holds(@spans, member, position)
}

spec fn is_repeated(names: [Text], name: Str) -> Bool {
  any j in 0..names.size {
    names[j] == name and any i in 0..j { names[i] == name }
  }
}

spec fn holds(spans: [Span], member: Int, position: Int) -> Bool {
  0 <= member < spans.size and spans[member].first <= position < spans[member].end
}

spec fn lists_members_over(numbers: [Int], spans: [Span], position: Int) -> Bool {
  is_ascending_below(numbers, spans.size)
    and every member in 0..spans.size { numbers.has(member) == holds(spans, member, position) }
}

internal proof fn included_positions_are_as_described(axis: Axis, member: Size) {
  require member < axis.member_count()
  claim axis.positions_under(axis.name_of(member))
    == axis.included_positions(member).map(position => axis.positions()[position])
}

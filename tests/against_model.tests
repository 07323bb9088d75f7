// Compares a table with model.tests, on generated hierarchies and steps.

import subtotals {
  Axis, CellBeyondLimit, Change, Changes, Limits, LockedCell, Member, Reach, Refusal, Spread, Table,
  ValueBeyondLimit, WrongCount,
}
import ./model { Cell, Model }

// An axis is drawn as an outline, which is read from left to right.
type Mark = position | open_group | close_group
type Outline = List<Mark> where it.size <= 7
type Outlines = List<Outline> where 1 <= it.size <= 3

// Small values make ties, zeros and cells that cancel out. Wide ones reach the ends of the range.
type Small = Int where -4 <= it <= 4
type Value = small(Small) | wide(Int)

type Target =
  | near(Small)
  | exactly(Value)
  | multiple(Int, u8)
  | product(Int, Int)
  | near_lowest(Small)
  | near_highest(Small)

// A limit that's `beside` the cells is that far beyond the lowest of them, or the highest.
type Side = floor | ceiling
type Limit = cleared | at(Value) | beside(Small)

// What's done to one entry of a list of changes, before it's undone.
type Damage =
  | dropped
  | doubled
  | swapped
  | misnamed
  | readdressed(u16)
  | before(Value)
  | too_wide(Bool)

// A u16 picks one of the table's addresses. In an undo it picks what an earlier write or undo
// returned, or one of its entries.
type Step =
  | fill(u16, List<Value>)
  | lock(u16)
  | unlock(u16)
  | write(u16, Target, Spread)
  | limit(u16, Side, Limit)
  | limit_each(Side, List<Limit>)
  | undo(u16)
  | undo_damaged(u16, List<(u16, Damage)>)

type Steps = List<Step> where it.size <= 12

// A real table and its model. Each `check_` method takes one step in both, and compares them.
// `history` has what each write and undo returned, if it changed anything.
type Pair { table: Table, model: Model, history: List<Changes> = [] }

// Fills the cells by repeating `start`, or leaves them at zero if it's empty.
fn Pair.new(outlines: [List<Mark>], start: [Value]) -> Pair {
  var model = Model { cells: [Cell { names: [] }], addresses: [[]] }, axes = List<Axis>()
  for outline in outlines { axes.push(add_axis(edit model, outline)) }
  var pair = Pair { table: Table.new(axes), model }
  pair.check_fill(pair.address(0), start)
  pair
}

// Generated numbers tend to be small, so those pick the larger groups, and 0 the grand total.
fn Pair.address(self, pick: u16) -> List<Text> { picked(@model.addresses.reversed(), pick) }

fn picked(addresses: [List<Text>], pick: u16) -> [Text] { addresses[Int(pick) % addresses.size] }

// Builds the real axis, and adds the same axis to the model.
fn add_axis(edit model: Model, outline: [Mark]) -> Axis {
  var open: List<Text> = ["all"], members: List<List<Member>> = [[]]
  var groups = List<Text>(), positions = List<List<Text>>()

  // Every axis gets a position, and all of its groups are closed.
  for at, mark in outline + [Mark.position] + List.filled(outline.size, Mark.close_group) {
    name = "{mark.name}{at}"
    match mark {
      :position => {
        positions.push([name] + open)
        members[members.size - 1].push(Member.position(name))
      }
      :open_group => {
        open.push(name)
        members.push([])
      }
      :close_group => if open.size > 1 {
        groups.push(open[open.size - 1])
        group = Member.group(open.remove(open.size - 1), members.remove(members.size - 1))
        members[members.size - 1].push(group)
      }
    }
  }

  names = positions.map(position => position[0]) + groups + open
  model.cells = model.cells.flat_map(cell => positions.map(p => Cell { names: cell.names + [p] }))
  model.addresses = model.addresses.flat_map(address => names.map(name => address + [name]))
  Axis.new("all", members[0])
}

fn Value.number(self) -> Int {
  match self {
    :small(n) => n
    :wide(n) => n
  }
}

fn Target.total(self, model: Model, address: [Text]) -> i128 {
  match self {
    :near(offset) => model.total(address) + offset
    :exactly(value) => value.number()
    :multiple(value, times) => i128(value) * times
    :product(a, b) => i128(a) * b
    :near_lowest(offset) => model.reach(address).0 + offset
    :near_highest(offset) => model.reach(address).1 + offset
  }
}

fn Pair.check_fill(edit self, address: [Text], pattern: [Value]) {
  if pattern.is_empty() { return }
  under = @model.indexes_under(address)
  values = List.filled_by(under.size, k => pattern[k % pattern.size].number())
  for count in [0, under.size - 1, under.size + 1] {
    if count < 0 or count == under.size { continue }
    expect @table.fill(address, List.filled(count, 1)) fails WrongCount(wrong)
      and wrong == WrongCount { values: count, cells: under.size }
  }

  for k, i in under {
    if @model.cells[i].is_locked and @model.cells[i].value != values[k] {
      expect @table.fill(address, values) fails LockedCell(locked) and locked.index == k
      return
    }
  }

  for k, i in under {
    if not Cell { ..@model.cells[i], value: values[k] }.is_within_limits() {
      expect @table.fill(address, values) fails ValueBeyondLimit(beyond) and beyond.index == k
      return
    }
  }

  @table.fill(address, values)
  for k, i in under { @model.cells[i].value = values[k] }
}

fn Pair.check_limit(edit self, address: [Text], side: Side, limit: Limit) {
  under = @model.indexes_under(address)
  values = under.map(i => @model.cells[i].value)
  number: Int? = match limit {
    :cleared => none
    :at(value) => value.number()
    :beside(gap) if side is :floor => (values.min() else 0).checked_sub(gap)
    :beside(gap) => (values.max() else 0).checked_add(gap)
  }

  var after = copy @model
  for k, i in under {
    edit cell = after.cells[i]
    if side is :floor { cell.floor = number } else { cell.ceiling = number }
    if not cell.is_within_limits() {
      expect set_limit(edit @table, address, side, number) fails CellBeyondLimit(beyond)
        and beyond.index == k
      return
    }
  }

  set_limit(edit @table, address, side, number)
  @model = after
}

fn set_limit(edit table: Table, address: [Text], side: Side, limit: Int?) {
  if limit is some(number) {
    if side is :floor {
      table.set_floor(address, number)
    } else {
      table.set_ceiling(address, number)
    }
  } else {
    if side is :floor { table.clear_floor(address) } else { table.clear_ceiling(address) }
  }
}

// Gives each cell a limit of its own.
fn Pair.check_limit_each(edit self, side: Side, pattern: [Limit]) {
  if pattern.is_empty() { return }
  for k, address in @model.cells.map(cell => cell.address()) {
    @check_limit(address, side, pattern[k % pattern.size])
  }
}

fn Pair.set_lock(edit self, address: [Text], is_locked: Bool) {
  if is_locked { @table.lock(address) } else { @table.unlock(address) }
  for i in @model.indexes_under(address) { @model.cells[i].is_locked = is_locked }
}

fn Pair.check_write(edit self, address: [Text], total: i128, spread: Spread) {
  after = @model.written(address, total, spread) catch expected {
    expect @table.write(address, total, spread) fails Refusal(refusal) and refusal == expected
    return
  }

  changes = @table.write(address, total, spread)

  // Undoing it straight away puts everything back.
  var undone = copy @table
  _ = undone.undo(changes)
  expect @model.addresses.all(each => undone.total(each) == @model.total(each))

  @check_changes(changes, after, written: address)
}

fn Pair.check_undo(edit self, pick: u16, damages: [(u16, Damage)]) {
  choices = @history.reversed() + [Changes {}]
  var write = copy choices[Int(pick) % choices.size]
  for (at, damage) in damages {
    if write.cells.is_empty() { break }
    damage_entry(edit write.cells, Int(at) % write.cells.size, damage, @model.addresses)
  }

  after = @model.undone(write.cells) catch expected {
    expect @table.undo(write) fails refusal and "{refusal}" == "{expected}"
    return
  }

  changes = @table.undo(write)
  @check_changes(changes, after, written: none)
}

// Compares what a write or an undo returned, and then moves the model on.
fn Pair.check_changes(edit self, changes: Changes, after: Model, written: List<Text>?) {
  expect changes == @model.changes_to(after, written)
  @model = after
  if not changes.cells.is_empty() { @history.push(changes) }
}

fn damage_entry(edit changes: List<Change>, at: Int, damage: Damage, addresses: [List<Text>]) {
  match damage {
    :dropped => _ = changes.remove(at)
    :doubled => changes.insert(at, copy changes[at])
    :swapped => changes.swap(at, changes.size - 1)
    :misnamed => changes[at].address = []
    :readdressed(pick) => changes[at].address = picked(addresses, pick)
    :before(value) => changes[at].before = value.number()
    :too_wide(true) => changes[at].before = i128(Int.max_value()) + 1
    :too_wide(false) => changes[at].after = i128(Int.min_value()) - 1
  }
}

fn Pair.check_reads(self) {
  for address in @model.addresses {
    under = @model.cells.filter(cell => cell.is_under(address))
    expect @table.total(address) == @model.total(address)
    expect @table.cells(address) == under.map(cell => cell.value)
    expect @table.is_locked(address) == under.all(cell => cell.is_locked)
    expect @table.limits(address)
      == under.map(cell => Limits { floor: cell.floor, ceiling: cell.ceiling })
    (lowest, highest) = @model.reach(address)
    expect @table.reach(address) == Reach { lowest, highest }
    expect under.all(cell => cell.is_within_limits())
  }
}

test "a table agrees with a plain list of cells" (
  outlines: Outlines,
  start: List<Value>,
  steps: Steps,
) {
  var pair = Pair(outlines, start)
  for step in steps {
    match step {
      :fill(pick, pattern) => pair.check_fill(pair.address(pick), pattern)
      :lock(pick) => pair.set_lock(pair.address(pick), true)
      :unlock(pick) => pair.set_lock(pair.address(pick), false)
      :limit(pick, side, limit) => pair.check_limit(pair.address(pick), side, limit)
      :limit_each(side, pattern) => pair.check_limit_each(side, pattern)
      :undo(pick) => pair.check_undo(pick, [])
      :undo_damaged(pick, damages) => pair.check_undo(pick, damages)
      :write(pick, target, spread) => {
        address = pair.address(pick)
        pair.check_write(address, target.total(pair.model, address), spread)
      }
    }

    pair.check_reads()
  }
}

// The steps above seldom make many cells stop in one write, so here every cell has close limits.
type Gap = Int where 0 <= it <= 12
type LimitedRow = List<(Value, Gap, Gap)> where 1 <= it.size <= 7
type Signs = positive | negative | either

test "a row with close limits agrees with it too" (row: LimitedRow, signs: Signs, spread: Spread) {
  var pair = Pair([List.filled(row.size - 1, Mark.position)], [])
  for k, (value, below, above) in row {
    is_flipped =
      (signs is :positive and value.number() < 0) or (signs is :negative and value.number() > 0)
    number = if is_flipped { ~value.number() } else { value.number() }
    address = pair.model.cells[k].address()
    pair.check_fill(address, [:wide(number)])
    pair.check_limit(address, :floor, :at(:wide(number.saturating_sub(below))))
    pair.check_limit(address, :ceiling, :at(:wide(number.saturating_add(above))))
  }

  // Every total within reach is written, and one past each end.
  (lowest, highest) = pair.model.reach(["all"])
  for offset in -1..=Int(highest - lowest) + 1 {
    var written = copy pair
    written.check_write(["all"], lowest + offset, spread)
    expect written.table.cells(["all"]) == written.model.cells.map(cell => cell.value)
  }
}

// Those steps seldom find much to undo either, so here a few writes come first.
type Writes = List<(u16, Small, Spread)> where 1 <= it.size <= 3
type Obstacle = lock(u16) | limit(u16, Side)
type Obstacles = List<Obstacle> where it.size <= 2
type Damages = List<(u16, Damage)> where it.size <= 2

test "undoing recent writes agrees with it too" (
  outlines: Outlines,
  start: List<Value>,
  writes: Writes,
  obstacles: Obstacles,
  damages: Damages,
) {
  var pair = Pair(outlines, start)
  for (pick, offset, spread) in writes {
    address = pair.address(pick)
    pair.check_write(address, pair.model.total(address) + offset * 3, spread)
  }

  for obstacle in obstacles {
    match obstacle {
      :lock(pick) => pair.set_lock(pair.address(pick), true)
      :limit(pick, side) => pair.check_limit(pair.address(pick), side, :beside(0))
    }
  }

  for pick in 0..pair.history.size {
    for harm in [List<(u16, Damage)>(), damages] {
      var undone = copy pair
      undone.check_undo(u16(pick), harm)
      undone.check_reads()
    }
  }
}

// Compares a table with model.tests, on generated hierarchies and steps.

import subtotals {
  Axis, CellBeyondLimit, Change, Changes, Limits, LockedCell, Member, Reach, Refusal, Spread, Table,
  ValueBeyondLimit, WrongCount,
}
import ./model { Cell, Model, changes_between }

// An axis is drawn as an outline, which is read from left to right.
type Mark = position | open_group | close_group
type Outline = List<Mark> where it.size <= 7
type Outlines = List<Outline> where 1 <= it.size <= 3

// Small values make ties, zeros and cells that cancel out. Wide ones reach the ends of the range.
type Small = Int where -4 <= it <= 4
type Value = small(Small) | wide(Int)

type Target =
  | near(Small)
  | exactly(Value)
  | multiple(Int, u8)
  | product(Int, Int)
  | near_lowest(Small)
  | near_highest(Small)

// A limit that's `beside` the cells is that far beyond the lowest of them, or the highest.
type Side = floor | ceiling
type Limit = cleared | at(Value) | beside(Small)

// What's done to one entry of a list of changes, before it's undone.
type Damage =
  | dropped
  | doubled
  | swapped
  | misnamed
  | readdressed(u16)
  | before(Value)
  | too_wide(Bool)

// A u16 picks one of the table's addresses. In an undo it picks what an earlier write or undo
// returned, or one of its entries.
type Step =
  | fill(u16, List<Value>)
  | lock(u16)
  | unlock(u16)
  | write(u16, Target, Spread)
  | limit(u16, Side, Limit)
  | limit_each(Side, List<Limit>)
  | undo(u16)
  | undo_damaged(u16, List<(u16, Damage)>)

type Steps = List<Step> where it.size <= 12

// Builds the real axis, and adds the same axis to the model.
fn add_axis(edit model: Model, outline: [Mark]) -> Axis {
  var open: List<Text> = ["all"], members: List<List<Member>> = [[]]
  var groups = List<Text>(), positions = List<List<Text>>()

  // Every axis gets a position, and all of its groups are closed.
  for at, mark in outline + [Mark.position] + List.filled(outline.size, Mark.close_group) {
    name = "{mark.name}{at}"
    match mark {
      :position => {
        positions.push([name] + open)
        members[members.size - 1].push(Member.position(name))
      }
      :open_group => {
        open.push(name)
        members.push([])
      }
      :close_group => if open.size > 1 {
        groups.push(open[open.size - 1])
        group = Member.group(open.remove(open.size - 1), members.remove(members.size - 1))
        members[members.size - 1].push(group)
      }
    }
  }

  names = positions.map(position => position[0]) + groups + open
  model.cells = model.cells.flat_map(cell => positions.map(p => Cell { names: cell.names + [p] }))
  model.addresses = model.addresses.flat_map(address => names.map(name => address + [name]))
  Axis.new("all", members[0])
}

fn Value.number(self) -> Int {
  match self {
    :small(n) => n
    :wide(n) => n
  }
}

fn check_fill(edit table: Table, edit model: Model, address: [Text], pattern: [Value]) {
  if pattern.is_empty() { return }
  under = model.indexes_under(address)
  values = List.filled_by(under.size, k => pattern[k % pattern.size].number())
  for count in [0, under.size - 1, under.size + 1] {
    if count < 0 or count == under.size { continue }
    expect table.fill(address, List.filled(count, 1)) fails WrongCount(wrong)
      and wrong == WrongCount { values: count, cells: under.size }
  }

  for k, i in under {
    if model.cells[i].is_locked and model.cells[i].value != values[k] {
      expect table.fill(address, values) fails LockedCell(locked) and locked.index == k
      return
    }
  }

  for k, i in under {
    if not Cell { ..model.cells[i], value: values[k] }.is_within_limits() {
      expect table.fill(address, values) fails ValueBeyondLimit(beyond) and beyond.index == k
      return
    }
  }

  table.fill(address, values)
  for k, i in under { model.cells[i].value = values[k] }
}

fn check_limit(edit table: Table, edit model: Model, address: [Text], side: Side, limit: Limit) {
  under = model.indexes_under(address)
  values = under.map(i => model.cells[i].value)
  number: Int? = match limit {
    :cleared => none
    :at(value) => value.number()
    :beside(gap) if side is :floor => (values.min() else 0).checked_sub(gap)
    :beside(gap) => (values.max() else 0).checked_add(gap)
  }

  var after = copy model
  for k, i in under {
    edit cell = after.cells[i]
    if side is :floor { cell.floor = number } else { cell.ceiling = number }
    if not cell.is_within_limits() {
      expect set_limit(edit table, address, side, number) fails CellBeyondLimit(beyond)
        and beyond.index == k
      return
    }
  }

  set_limit(edit table, address, side, number)
  model = after
}

fn set_limit(edit table: Table, address: [Text], side: Side, limit: Int?) {
  if limit is some(number) {
    if side is :floor {
      table.set_floor(address, number)
    } else {
      table.set_ceiling(address, number)
    }
  } else {
    if side is :floor { table.clear_floor(address) } else { table.clear_ceiling(address) }
  }
}

// Gives each cell a limit of its own.
fn check_limit_each(edit table: Table, edit model: Model, side: Side, pattern: [Limit]) {
  if pattern.is_empty() { return }
  for k, address in model.cells.map(cell => cell.address()) {
    check_limit(edit table, edit model, address, side, pattern[k % pattern.size])
  }
}

fn check_write(edit table: Table, edit model: Model, address: [Text], total: i128, spread: Spread) {
  after = model.written(address, total, spread) catch expected {
    _ = table.write(address, total, spread) catch Refusal(refusal) {
      expect refusal == expected
      return
    }

    panic("the write should have been refused, because {expected}")
  }

  changes = table.write(address, total, spread)
  cells = model.cells.map(cell => cell.address())
  others = model.addresses.filter(other => other != address and not cells.has(other))
  expect changes.cells == changes_between(model, after, cells)
  expect changes.totals == changes_between(model, after, others)

  // Undoing it straight away puts everything back.
  var undone = copy table
  _ = undone.undo(changes)
  expect model.addresses.all(each => undone.total(each) == model.total(each))

  model = after
  if not changes.cells.is_empty() { model.history.push(changes) }
}

fn check_undo(edit table: Table, edit model: Model, pick: u16, damages: [(u16, Damage)]) {
  choices = model.history.reversed() + [Changes {}]
  var write = copy choices[Int(pick) % choices.size]
  for (at, damage) in damages {
    if write.cells.is_empty() { break }
    damage_entry(edit write.cells, Int(at) % write.cells.size, damage, model.addresses)
  }

  after = model.undone(write.cells) catch expected {
    _ = table.undo(write) catch refusal {
      expect "{refusal}" == "{expected}"
      return
    }

    panic("the undo should have been refused, because {expected}")
  }

  changes = table.undo(write)
  cells = model.cells.map(cell => cell.address())
  totals = model.addresses.filter(address => not cells.has(address))
  expect changes.cells == changes_between(model, after, cells)
  expect changes.totals == changes_between(model, after, totals)
  model = after
  if not changes.cells.is_empty() { model.history.push(changes) }
}

fn damage_entry(edit changes: List<Change>, at: Int, damage: Damage, addresses: [List<Text>]) {
  match damage {
    :dropped => _ = changes.remove(at)
    :doubled => changes.insert(at, copy changes[at])
    :swapped => changes.swap(at, changes.size - 1)
    :misnamed => changes[at].address = []
    :readdressed(pick) => changes[at].address = picked(addresses, pick)
    :before(value) => changes[at].before = value.number()
    :too_wide(true) => changes[at].before = i128(Int.max_value()) + 1
    :too_wide(false) => changes[at].after = i128(Int.min_value()) - 1
  }
}

fn check_reads(table: Table, model: Model) {
  for address in model.addresses {
    under = model.cells.filter(cell => cell.is_under(address))
    expect table.total(address) == model.total(address)
    expect table.cells(address) == under.map(cell => cell.value)
    expect table.is_locked(address) == under.all(cell => cell.is_locked)
    expect table.limits(address)
      == under.map(cell => Limits { floor: cell.floor, ceiling: cell.ceiling })
    (lowest, highest) = model.reach(address)
    expect table.reach(address) == Reach { lowest, highest }
    expect under.all(cell => cell.is_within_limits())
  }
}

test "a table agrees with a plain list of cells" (
  outlines: Outlines,
  start: List<Value>,
  steps: Steps,
) {
  var model = Model { cells: [Cell { names: [] }], addresses: [[]] }, axes = List<Axis>()
  for outline in outlines { axes.push(add_axis(edit model, outline)) }
  var table = Table.new(axes)

  // Generated numbers tend to be small, and this way those pick the larger groups.
  addresses = model.addresses.reversed()
  check_fill(edit table, edit model, addresses[0], start)

  for step in steps {
    match step {
      :fill(pick, pattern) => check_fill(edit table, edit model, picked(addresses, pick), pattern)
      :lock(pick) | :unlock(pick) => {
        address = picked(addresses, pick)
        if step is :lock(_) { table.lock(address) } else { table.unlock(address) }
        for i in model.indexes_under(address) { model.cells[i].is_locked = step is :lock(_) }
      }
      :limit(pick, side, limit) =>
        check_limit(edit table, edit model, picked(addresses, pick), side, limit)
      :limit_each(side, pattern) => check_limit_each(edit table, edit model, side, pattern)
      :undo(pick) => check_undo(edit table, edit model, pick, [])
      :undo_damaged(pick, damages) => check_undo(edit table, edit model, pick, damages)
      :write(pick, target, spread) => {
        address = picked(addresses, pick)
        total: i128 = match target {
          :near(offset) => model.total(address) + offset
          :exactly(value) => value.number()
          :multiple(value, times) => i128(value) * times
          :product(a, b) => i128(a) * b
          :near_lowest(offset) => model.reach(address).0 + offset
          :near_highest(offset) => model.reach(address).1 + offset
        }

        check_write(edit table, edit model, address, total, spread)
      }
    }

    check_reads(table, model)
  }
}

// The steps above seldom make many cells stop in one write, so here every cell has close limits.
type Gap = Int where 0 <= it <= 12
type LimitedRow = List<(Value, Gap, Gap)> where 1 <= it.size <= 7
type Signs = positive | negative | either

test "a row with close limits agrees with it too" (row: LimitedRow, signs: Signs, spread: Spread) {
  var model = Model { cells: [Cell { names: [] }], addresses: [[]] }
  var table = Table.new([add_axis(edit model, List.filled(row.size - 1, Mark.position))])
  for k, (value, below, above) in row {
    is_flipped =
      (signs is :positive and value.number() < 0) or (signs is :negative and value.number() > 0)
    number = if is_flipped { ~value.number() } else { value.number() }
    address = model.cells[k].address()
    check_fill(edit table, edit model, address, [:wide(number)])
    check_limit(edit table, edit model, address, :floor, :at(:wide(number.saturating_sub(below))))
    check_limit(edit table, edit model, address, :ceiling, :at(:wide(number.saturating_add(above))))
  }

  // Every total within reach is written, and one past each end.
  (lowest, highest) = model.reach(["all"])
  for offset in -1..=Int(highest - lowest) + 1 {
    var written = copy table, expected = copy model
    check_write(edit written, edit expected, ["all"], lowest + offset, spread)
    expect written.cells(["all"]) == expected.cells.map(cell => cell.value)
  }
}

// Those steps seldom find much to undo either, so here a few writes come first.
type Writes = List<(u16, Small, Spread)> where 1 <= it.size <= 3
type Obstacle = lock(u16) | limit(u16, Side)
type Obstacles = List<Obstacle> where it.size <= 2
type Damages = List<(u16, Damage)> where it.size <= 2

test "undoing recent writes agrees with it too" (
  outlines: Outlines,
  start: List<Value>,
  writes: Writes,
  obstacles: Obstacles,
  damages: Damages,
) {
  var model = Model { cells: [Cell { names: [] }], addresses: [[]] }, axes = List<Axis>()
  for outline in outlines { axes.push(add_axis(edit model, outline)) }
  var table = Table.new(axes)
  addresses = model.addresses.reversed()
  check_fill(edit table, edit model, addresses[0], start)
  for (pick, offset, spread) in writes {
    address = picked(addresses, pick)
    check_write(edit table, edit model, address, model.total(address) + offset * 3, spread)
  }

  for obstacle in obstacles {
    match obstacle {
      :lock(pick) => {
        table.lock(picked(addresses, pick))
        for i in model.indexes_under(picked(addresses, pick)) { model.cells[i].is_locked = true }
      }
      :limit(pick, side) =>
        check_limit(edit table, edit model, picked(addresses, pick), side, :beside(0))
    }
  }

  for pick in 0..model.history.size {
    for harm in [List<(u16, Damage)>(), damages] {
      var undone = copy table, expected = copy model
      check_undo(edit undone, edit expected, u16(pick), harm)
      check_reads(undone, expected)
    }
  }
}

fn picked(addresses: [List<Text>], pick: u16) -> [Text] { addresses[Int(pick) % addresses.size] }

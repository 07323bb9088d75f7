// Compares the package with a plain list of cells, on generated hierarchies and steps. The model is
// written from SPEC.md, README.md and NOTES.md, and calls none of the package's code.

import big { Integer }
import subtotals {
  Axis, CellBeyondLimit, Change, Changes, Flaw, Limits, LockedCell, MalformedChange, Member, Reach,
  Refusal, Spread, StaleChange, Table, ValueBeyondLimit, WrongCount,
}

// An axis is drawn as an outline, which is read from left to right.
type Mark = position | open_group | close_group
type Outline = List<Mark> where it.size <= 7
type Outlines = List<Outline> where 1 <= it.size <= 3

// Small values make ties, zeros and cells that cancel out. Wide ones reach the ends of the range.
type Small = Int where -4 <= it <= 4
type Value = small(Small) | wide(Int)

type Target =
  | near(Small)
  | exactly(Value)
  | multiple(Int, u8)
  | product(Int, Int)
  | near_lowest(Small)
  | near_highest(Small)

// A limit that's `beside` the cells is that far beyond the lowest of them, or the highest.
type Side = floor | ceiling
type Limit = cleared | at(Value) | beside(Small)

// What's done to one entry of a list of changes, before it's undone.
type Damage =
  | dropped
  | doubled
  | swapped
  | misnamed
  | readdressed(u16)
  | before(Value)
  | too_wide(Bool)

// A u16 picks one of the table's addresses. In an undo it picks what an earlier write or undo
// returned, or one of its entries.
type Step =
  | fill(u16, List<Value>)
  | lock(u16)
  | unlock(u16)
  | write(u16, Target, Spread)
  | limit(u16, Side, Limit)
  | limit_each(Side, List<Limit>)
  | undo(u16)
  | undo_damaged(u16, List<(u16, Damage)>)

type Steps = List<Step> where it.size <= 12

// A cell lists, for each axis, its position and all the groups around that.
data Cell {
  names: List<List<Text>>,
  value: Int = 0,
  is_locked: Bool = false,
  floor: Int? = none,
  ceiling: Int? = none,
}

// The addresses are in the order that changes are listed in, which puts the grand total last.
// `history` has what each write and undo returned, if it changed anything.
data Model { cells: List<Cell>, addresses: List<List<Text>>, history: List<Changes> = [] }

fn Cell.is_under(self, address: [Text]) -> Bool {
  every axis, name in address { @names[axis].has(name) }
}

fn Cell.address(self) -> List<Text> { @names.map(names => names[0]) }

fn Model.total(self, address: [Text]) -> i128 {
  @cells.filter(cell => cell.is_under(address)).sum(cell => i128(cell.value))
}

fn Model.indexes_under(self, address: [Text]) -> List<Int> {
  List.filled_by(@cells.size, i => i).filter(i => @cells[i].is_under(address))
}

fn Model.written(self, address: [Text], total: i128, spread: Spread) -> Model fails Refusal {
  if total.abs() > i128(1 << 62) * (1 << 49) { fail :out_of_range }
  difference = total - @total(address)
  if difference == 0 { return self }
  free = @indexes_under(address).filter(i => not @cells[i].is_locked)
  if free.is_empty() { fail :all_locked }

  (lowest, highest) = @reach(address)
  if total < lowest or total > highest { fail :out_of_range }
  can_stop =
    spread == :evenly or free.all(i => @cells[i].value >= 0) or free.all(i => @cells[i].value <= 0)

  // Each round stops every cell whose exact share would take it past its limit.
  var after = copy self, open = free
  loop {
    left = total - after.total(address)
    is_even = spread == :evenly or open.all(i => @cells[i].value == 0)
    weights = open.map(i => if is_even { 1 } else { @cells[i].value })
    whole = weights.sum(weight => i128(weight))
    if whole == 0 { fail :no_proportions }

    var others = List<Int>()
    for k, i in open {
      if can_stop and @cells[i].limit_passed(left, weights[k], whole) is some(limit) {
        after.cells[i].value = limit
      } else {
        others.push(i)
      }
    }

    if others != open {
      open = others
      continue
    }

    for k, units in shares(left.abs(), weights) {
      edit cell = after.cells[open[k]]
      moved = if left < 0 { units.neg() } else { units }
      cell.value = moved.add_int(cell.value).to_int() else fail :no_proportions
      if not can_stop and not cell.is_within_limits() { fail :no_proportions }
    }

    return after
  }
}

fn Model.undone(self, changes: [Change]) -> Model
    fails MalformedChange | StaleChange | LockedCell | ValueBeyondLimit {
  cells = @cells.map(cell => cell.address())
  var listed = List<Int>()
  for index, change in changes {
    if @flaw(change, listed) is some(flaw) { fail MalformedChange { index, flaw } }
    listed.push(cells.find(change.address) else panic("it has no flaw"))
  }

  var after = copy self
  for k, i in listed { after.cells[i].value = Int(changes[k].before) }
  for index, i in listed {
    if @cells[i].value != changes[index].after { fail StaleChange { index } }
  }

  if listed.find_where(i => @cells[i].is_locked and after.cells[i] != @cells[i]) is some(index) {
    fail LockedCell { index }
  }

  if listed.find_where(i => not after.cells[i].is_within_limits()) is some(index) {
    fail ValueBeyondLimit { index }
  }

  after
}

// The only unknown address that's drawn is the empty one.
fn Model.flaw(self, change: Change, earlier: [Int]) -> Flaw? {
  if not @addresses.has(change.address) {
    return :unknown_address(:wrong_length(0, @addresses[0].size))
  }

  i = @cells.find_where(cell => cell.address() == change.address) else return :not_a_cell
  if earlier.any(other => other > i) { return :out_of_order }
  if earlier.has(i) { return :repeated }
  if [change.before, change.after].any(
    value => value < Int.min_value() or value > Int.max_value()
  ) {
    return :out_of_range
  }

  none
}

fn Model.reach(self, address: [Text]) -> (i128, i128) {
  under = @cells.filter(cell => cell.is_under(address))
  lowest = under.sum(cell => i128(if cell.is_locked { cell.value } else { cell.lowest() }))
  highest = under.sum(cell => i128(if cell.is_locked { cell.value } else { cell.highest() }))
  (lowest, highest)
}

fn Cell.lowest(self) -> Int { @floor else Int.min_value() }

fn Cell.highest(self) -> Int { @ceiling else Int.max_value() }

fn Cell.is_within_limits(self) -> Bool { @lowest() <= @value <= @highest() }

// Returns the limit that the cell would pass, if it were given `amount * weight / whole`.
fn Cell.limit_passed(self, amount: i128, weight: Int, whole: i128) -> Int? {
  unit = Integer.from_i128(whole.abs())
  share = Integer.from_i128(amount * whole.sign()).mul_int(weight)
  exact = unit.mul_int(@value).add(share)
  if exact.compare(unit.mul_int(@lowest())) < 0 { return @lowest() }
  if exact.compare(unit.mul_int(@highest())) > 0 { return @highest() }
  none
}

// Hands out the leftover units one at a time, each to the first cell that is owed the most.
fn shares(amount: i128, weights: [Int]) -> List<Integer> {
  whole = weights.sum(weight => i128(weight))
  var given = List<Integer>(), owed = List<i128>(), left = Integer.from_i128(amount)
  for weight in weights {
    exact = Integer.from_i128(amount).mul_int(weight)
    division = exact.div_rem_floor(Integer.from_i128(whole)) else panic("the whole isn't zero")
    given.push(division.quotient)
    owed.push(division.remainder.abs().to_i128() else panic("it's less than the whole"))
    left = left.sub(division.quotient)
  }

  while not left.is_zero() {
    var most = 0
    for k in 0..owed.size {
      if owed[k] > owed[most] { most = k }
    }

    given[most] = given[most].add_int(1)
    owed[most] = 0
    left = left.sub_int(1)
  }

  given
}

fn changes_between(before: Model, after: Model, addresses: [List<Text>]) -> List<Change> {
  addresses
    .map(address => Change { address, before: before.total(address), after: after.total(address) })
    .filter(change => change.before != change.after)
}

// Builds the real axis, and adds the same axis to the model.
fn add_axis(edit model: Model, outline: [Mark]) -> Axis {
  var open: List<Text> = ["all"], members: List<List<Member>> = [[]]
  var groups = List<Text>(), positions = List<List<Text>>()

  // Every axis gets a position, and all of its groups are closed.
  for at, mark in outline + [Mark.position] + List.filled(outline.size, Mark.close_group) {
    name = "{mark.name}{at}"
    match mark {
      :position => {
        positions.push([name] + open)
        members[members.size - 1].push(Member.position(name))
      }
      :open_group => {
        open.push(name)
        members.push([])
      }
      :close_group => if open.size > 1 {
        groups.push(open[open.size - 1])
        group = Member.group(open.remove(open.size - 1), members.remove(members.size - 1))
        members[members.size - 1].push(group)
      }
    }
  }

  names = positions.map(position => position[0]) + groups + open
  model.cells = model.cells.flat_map(cell => positions.map(p => Cell { names: cell.names + [p] }))
  model.addresses = model.addresses.flat_map(address => names.map(name => address + [name]))
  Axis.new("all", members[0])
}

fn Value.number(self) -> Int {
  match self {
    :small(n) => n
    :wide(n) => n
  }
}

fn check_fill(edit table: Table, edit model: Model, address: [Text], pattern: [Value]) {
  if pattern.is_empty() { return }
  under = model.indexes_under(address)
  values = List.filled_by(under.size, k => pattern[k % pattern.size].number())
  for count in [0, under.size - 1, under.size + 1] {
    if count < 0 or count == under.size { continue }
    expect table.fill(address, List.filled(count, 1)) fails WrongCount(wrong)
      and wrong == WrongCount { values: count, cells: under.size }
  }

  for k, i in under {
    if model.cells[i].is_locked and model.cells[i].value != values[k] {
      expect table.fill(address, values) fails LockedCell(locked) and locked.index == k
      return
    }
  }

  for k, i in under {
    if not Cell { ..model.cells[i], value: values[k] }.is_within_limits() {
      expect table.fill(address, values) fails ValueBeyondLimit(beyond) and beyond.index == k
      return
    }
  }

  table.fill(address, values)
  for k, i in under { model.cells[i].value = values[k] }
}

fn check_limit(edit table: Table, edit model: Model, address: [Text], side: Side, limit: Limit) {
  under = model.indexes_under(address)
  values = under.map(i => model.cells[i].value)
  number: Int? = match limit {
    :cleared => none
    :at(value) => value.number()
    :beside(gap) if side is :floor => (values.min() else 0).checked_sub(gap)
    :beside(gap) => (values.max() else 0).checked_add(gap)
  }

  var after = copy model
  for k, i in under {
    edit cell = after.cells[i]
    if side is :floor { cell.floor = number } else { cell.ceiling = number }
    if not cell.is_within_limits() {
      expect set_limit(edit table, address, side, number) fails CellBeyondLimit(beyond)
        and beyond.index == k
      return
    }
  }

  set_limit(edit table, address, side, number)
  model = after
}

fn set_limit(edit table: Table, address: [Text], side: Side, limit: Int?) {
  if limit is some(number) {
    if side is :floor {
      table.set_floor(address, number)
    } else {
      table.set_ceiling(address, number)
    }
  } else {
    if side is :floor { table.clear_floor(address) } else { table.clear_ceiling(address) }
  }
}

// Gives each cell a limit of its own.
fn check_limit_each(edit table: Table, edit model: Model, side: Side, pattern: [Limit]) {
  if pattern.is_empty() { return }
  for k, address in model.cells.map(cell => cell.address()) {
    check_limit(edit table, edit model, address, side, pattern[k % pattern.size])
  }
}

fn check_write(edit table: Table, edit model: Model, address: [Text], total: i128, spread: Spread) {
  after = model.written(address, total, spread) catch expected {
    _ = table.write(address, total, spread) catch Refusal(refusal) {
      expect refusal == expected
      return
    }

    panic("the write should have been refused, because {expected}")
  }

  changes = table.write(address, total, spread)
  cells = model.cells.map(cell => cell.address())
  others = model.addresses.filter(other => other != address and not cells.has(other))
  expect changes.cells == changes_between(model, after, cells)
  expect changes.totals == changes_between(model, after, others)

  // Undoing it straight away puts everything back.
  var undone = copy table
  _ = undone.undo(changes)
  expect model.addresses.all(each => undone.total(each) == model.total(each))

  model = after
  if not changes.cells.is_empty() { model.history.push(changes) }
}

fn check_undo(edit table: Table, edit model: Model, pick: u16, damages: [(u16, Damage)]) {
  choices = model.history.reversed() + [Changes {}]
  var write = copy choices[Int(pick) % choices.size]
  for (at, damage) in damages {
    if write.cells.is_empty() { break }
    damage_entry(edit write.cells, Int(at) % write.cells.size, damage, model.addresses)
  }

  after = model.undone(write.cells) catch expected {
    _ = table.undo(write) catch refusal {
      expect "{refusal}" == "{expected}"
      return
    }

    panic("the undo should have been refused, because {expected}")
  }

  changes = table.undo(write)
  cells = model.cells.map(cell => cell.address())
  totals = model.addresses.filter(address => not cells.has(address))
  expect changes.cells == changes_between(model, after, cells)
  expect changes.totals == changes_between(model, after, totals)
  model = after
  if not changes.cells.is_empty() { model.history.push(changes) }
}

fn damage_entry(edit changes: List<Change>, at: Int, damage: Damage, addresses: [List<Text>]) {
  match damage {
    :dropped => _ = changes.remove(at)
    :doubled => changes.insert(at, copy changes[at])
    :swapped => changes.swap(at, changes.size - 1)
    :misnamed => changes[at].address = []
    :readdressed(pick) => changes[at].address = picked(addresses, pick)
    :before(value) => changes[at].before = value.number()
    :too_wide(true) => changes[at].before = i128(Int.max_value()) + 1
    :too_wide(false) => changes[at].after = i128(Int.min_value()) - 1
  }
}

fn check_reads(table: Table, model: Model) {
  for address in model.addresses {
    under = model.cells.filter(cell => cell.is_under(address))
    expect table.total(address) == model.total(address)
    expect table.cells(address) == under.map(cell => cell.value)
    expect table.is_locked(address) == under.all(cell => cell.is_locked)
    expect table.limits(address)
      == under.map(cell => Limits { floor: cell.floor, ceiling: cell.ceiling })
    (lowest, highest) = model.reach(address)
    expect table.reach(address) == Reach { lowest, highest }
    expect under.all(cell => cell.is_within_limits())
  }
}

test "a table agrees with a plain list of cells" (
  outlines: Outlines,
  start: List<Value>,
  steps: Steps,
) {
  var model = Model { cells: [Cell { names: [] }], addresses: [[]] }, axes = List<Axis>()
  for outline in outlines { axes.push(add_axis(edit model, outline)) }
  var table = Table.new(axes)

  // Generated numbers tend to be small, and this way those pick the larger groups.
  addresses = model.addresses.reversed()
  check_fill(edit table, edit model, addresses[0], start)

  for step in steps {
    match step {
      :fill(pick, pattern) => check_fill(edit table, edit model, picked(addresses, pick), pattern)
      :lock(pick) | :unlock(pick) => {
        address = picked(addresses, pick)
        if step is :lock(_) { table.lock(address) } else { table.unlock(address) }
        for i in model.indexes_under(address) { model.cells[i].is_locked = step is :lock(_) }
      }
      :limit(pick, side, limit) =>
        check_limit(edit table, edit model, picked(addresses, pick), side, limit)
      :limit_each(side, pattern) => check_limit_each(edit table, edit model, side, pattern)
      :undo(pick) => check_undo(edit table, edit model, pick, [])
      :undo_damaged(pick, damages) => check_undo(edit table, edit model, pick, damages)
      :write(pick, target, spread) => {
        address = picked(addresses, pick)
        total: i128 = match target {
          :near(offset) => model.total(address) + offset
          :exactly(value) => value.number()
          :multiple(value, times) => i128(value) * times
          :product(a, b) => i128(a) * b
          :near_lowest(offset) => model.reach(address).0 + offset
          :near_highest(offset) => model.reach(address).1 + offset
        }

        check_write(edit table, edit model, address, total, spread)
      }
    }

    check_reads(table, model)
  }
}

// The steps above seldom make many cells stop in one write, so here every cell has close limits.
type Gap = Int where 0 <= it <= 12
type LimitedRow = List<(Value, Gap, Gap)> where 1 <= it.size <= 7
type Signs = positive | negative | either

test "a row with close limits agrees with it too" (row: LimitedRow, signs: Signs, spread: Spread) {
  var model = Model { cells: [Cell { names: [] }], addresses: [[]] }
  var table = Table.new([add_axis(edit model, List.filled(row.size - 1, Mark.position))])
  for k, (value, below, above) in row {
    is_flipped =
      (signs is :positive and value.number() < 0) or (signs is :negative and value.number() > 0)
    number = if is_flipped { ~value.number() } else { value.number() }
    address = model.cells[k].address()
    check_fill(edit table, edit model, address, [:wide(number)])
    check_limit(edit table, edit model, address, :floor, :at(:wide(number.saturating_sub(below))))
    check_limit(edit table, edit model, address, :ceiling, :at(:wide(number.saturating_add(above))))
  }

  // Every total within reach is written, and one past each end.
  (lowest, highest) = model.reach(["all"])
  for offset in -1..=Int(highest - lowest) + 1 {
    var written = copy table, expected = copy model
    check_write(edit written, edit expected, ["all"], lowest + offset, spread)
    expect written.cells(["all"]) == expected.cells.map(cell => cell.value)
  }
}

// Those steps seldom find much to undo either, so here a few writes come first.
type Writes = List<(u16, Small, Spread)> where 1 <= it.size <= 3
type Obstacle = lock(u16) | limit(u16, Side)
type Obstacles = List<Obstacle> where it.size <= 2
type Damages = List<(u16, Damage)> where it.size <= 2

test "undoing recent writes agrees with it too" (
  outlines: Outlines,
  start: List<Value>,
  writes: Writes,
  obstacles: Obstacles,
  damages: Damages,
) {
  var model = Model { cells: [Cell { names: [] }], addresses: [[]] }, axes = List<Axis>()
  for outline in outlines { axes.push(add_axis(edit model, outline)) }
  var table = Table.new(axes)
  addresses = model.addresses.reversed()
  check_fill(edit table, edit model, addresses[0], start)
  for (pick, offset, spread) in writes {
    address = picked(addresses, pick)
    check_write(edit table, edit model, address, model.total(address) + offset * 3, spread)
  }

  for obstacle in obstacles {
    match obstacle {
      :lock(pick) => {
        table.lock(picked(addresses, pick))
        for i in model.indexes_under(picked(addresses, pick)) { model.cells[i].is_locked = true }
      }
      :limit(pick, side) =>
        check_limit(edit table, edit model, picked(addresses, pick), side, :beside(0))
    }
  }

  for pick in 0..model.history.size {
    for harm in [List<(u16, Damage)>(), damages] {
      var undone = copy table, expected = copy model
      check_undo(edit undone, edit expected, u16(pick), harm)
      check_reads(undone, expected)
    }
  }
}

fn picked(addresses: [List<Text>], pick: u16) -> [Text] { addresses[Int(pick) % addresses.size] }

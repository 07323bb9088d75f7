// A slow, plain model of a table, as a list of cells, which against_model.tests compares with the
// real one. It's written from SPEC.md, README.md and NOTES.md. It uses the package's types, and
// mustn't call any of its code, or one slip could change both.

import big { Integer }
import subtotals {
  Change, Changes, Flaw, LockedCell, MalformedChange, Refusal, Spread, StaleChange,
  ValueBeyondLimit,
}

// A cell lists, for each axis, its position and all the groups around that.
pub data Cell {
  names: List<List<Text>>,
  value: Int = 0,
  is_locked: Bool = false,
  floor: Int? = none,
  ceiling: Int? = none,
}

// The addresses are in the order that changes are listed in, which puts the grand total last.
pub data Model { cells: List<Cell>, addresses: List<List<Text>> }

pub fn Cell.is_under(self, address: [Text]) -> Bool {
  every axis, name in address { @names[axis].has(name) }
}

pub fn Cell.address(self) -> List<Text> { @names.map(names => names[0]) }

pub fn Model.total(self, address: [Text]) -> i128 {
  @cells.filter(cell => cell.is_under(address)).sum(cell => i128(cell.value))
}

pub fn Model.indexes_under(self, address: [Text]) -> List<Int> {
  List.filled_by(@cells.size, i => i).filter(i => @cells[i].is_under(address))
}

pub fn Model.written(self, address: [Text], total: i128, spread: Spread) -> Model fails Refusal {
  if total.abs() > i128(1 << 62) * (1 << 49) { fail :out_of_range }
  difference = total - @total(address)
  if difference == 0 { return self }
  free = @indexes_under(address).filter(i => not @cells[i].is_locked)
  if free.is_empty() { fail :all_locked }

  (lowest, highest) = @reach(address)
  if total < lowest or total > highest { fail :out_of_range }
  can_stop =
    spread == :evenly or free.all(i => @cells[i].value >= 0) or free.all(i => @cells[i].value <= 0)

  // Each round stops every cell whose exact share would take it past its limit.
  var after = copy self, open = free
  loop {
    left = total - after.total(address)
    is_even = spread == :evenly or open.all(i => @cells[i].value == 0)
    weights = open.map(i => if is_even { 1 } else { @cells[i].value })
    whole = weights.sum(weight => i128(weight))
    if whole == 0 { fail :no_proportions }

    var others = List<Int>()
    for k, i in open {
      if can_stop and @cells[i].limit_passed(left, weights[k], whole) is some(limit) {
        after.cells[i].value = limit
      } else {
        others.push(i)
      }
    }

    if others != open {
      open = others
      continue
    }

    for k, units in shares(left.abs(), weights) {
      edit cell = after.cells[open[k]]
      moved = if left < 0 { units.neg() } else { units }
      cell.value = moved.add_int(cell.value).to_int() else fail :no_proportions
      if not can_stop and not cell.is_within_limits() { fail :no_proportions }
    }

    return after
  }
}

pub fn Model.undone(self, changes: [Change]) -> Model
    fails MalformedChange | StaleChange | LockedCell | ValueBeyondLimit {
  cells = @cells.map(cell => cell.address())
  var listed = List<Int>()
  for index, change in changes {
    if @flaw(change, listed) is some(flaw) { fail MalformedChange { index, flaw } }
    listed.push(cells.find(change.address) else panic("it has no flaw"))
  }

  var after = copy self
  for k, i in listed { after.cells[i].value = Int(changes[k].before) }
  for index, i in listed {
    if @cells[i].value != changes[index].after { fail StaleChange { index } }
  }

  if listed.find_where(i => @cells[i].is_locked and after.cells[i] != @cells[i]) is some(index) {
    fail LockedCell { index }
  }

  if listed.find_where(i => not after.cells[i].is_within_limits()) is some(index) {
    fail ValueBeyondLimit { index }
  }

  after
}

// The only unknown address that's drawn is the empty one.
fn Model.flaw(self, change: Change, earlier: [Int]) -> Flaw? {
  if not @addresses.has(change.address) {
    return :unknown_address(:wrong_length(0, @addresses[0].size))
  }

  i = @cells.find_where(cell => cell.address() == change.address) else return :not_a_cell
  if earlier.any(other => other > i) { return :out_of_order }
  if earlier.has(i) { return :repeated }
  if [change.before, change.after].any(
    value => value < Int.min_value() or value > Int.max_value()
  ) {
    return :out_of_range
  }

  none
}

pub fn Model.reach(self, address: [Text]) -> (i128, i128) {
  under = @cells.filter(cell => cell.is_under(address))
  lowest = under.sum(cell => i128(if cell.is_locked { cell.value } else { cell.lowest() }))
  highest = under.sum(cell => i128(if cell.is_locked { cell.value } else { cell.highest() }))
  (lowest, highest)
}

fn Cell.lowest(self) -> Int { @floor else Int.min_value() }

fn Cell.highest(self) -> Int { @ceiling else Int.max_value() }

pub fn Cell.is_within_limits(self) -> Bool { @lowest() <= @value <= @highest() }

// Returns the limit that the cell would pass, if it were given `amount * weight / whole`.
fn Cell.limit_passed(self, amount: i128, weight: Int, whole: i128) -> Int? {
  unit = Integer.from_i128(whole.abs())
  share = Integer.from_i128(amount * whole.sign()).mul_int(weight)
  exact = unit.mul_int(@value).add(share)
  if exact.compare(unit.mul_int(@lowest())) < 0 { return @lowest() }
  if exact.compare(unit.mul_int(@highest())) > 0 { return @highest() }
  none
}

// Hands out the leftover units one at a time, each to the first cell that is owed the most.
fn shares(amount: i128, weights: [Int]) -> List<Integer> {
  whole = weights.sum(weight => i128(weight))
  var given = List<Integer>(), owed = List<i128>(), left = Integer.from_i128(amount)
  for weight in weights {
    exact = Integer.from_i128(amount).mul_int(weight)
    division = exact.div_rem_floor(Integer.from_i128(whole)) else panic("the whole isn't zero")
    given.push(division.quotient)
    owed.push(division.remainder.abs().to_i128() else panic("it's less than the whole"))
    left = left.sub(division.quotient)
  }

  while not left.is_zero() {
    var most = 0
    for k in 0..owed.size {
      if owed[k] > owed[most] { most = k }
    }

    given[most] = given[most].add_int(1)
    owed[most] = 0
    left = left.sub_int(1)
  }

  given
}

// What a write to an address should return, or without one an undo.
pub fn Model.changes_to(self, after: Model, written: List<Text>?) -> Changes {
  cells = @cells.map(cell => cell.address())
  totals = @addresses.filter(address => address != written and not cells.has(address))
  Changes {
    cells: changes_between(self, after, cells),
    totals: changes_between(self, after, totals),
  }
}

fn changes_between(before: Model, after: Model, addresses: [List<Text>]) -> List<Change> {
  addresses
    .map(address => Change { address, before: before.total(address), after: after.total(address) })
    .filter(change => change.before != change.after)
}

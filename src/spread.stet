// Works out the new values of the cells that absorb a change to their total.

must only panic explicitly

import ./bounds { max_move }
import ./limits { Limits }
import ./shares { Share, divide, fair_shares_are_unique, is_fair, is_too_large }
import ./stops { Room, Weight, divide_within, is_fair_within, usable_room, zeroed }

pub type Spread = evenly | in_proportion

// Why the unlocked cells can't absorb a write.
pub type Refusal = all_locked | no_proportions | out_of_range

Refusal is Shown {
  fn text(self) -> Text {
    match self {
      :all_locked => "there is no unlocked cell under this total"
      :no_proportions =>
        "the unlocked cells differ in sign, and either cancel out or would break a limit if scaled"
      :out_of_range => "this total is outside the range that its cells can reach"
    }
  }
}

// Adds an amount to the unlocked cells' values, and returns what they become.
pub fn absorb(values: [Int], limits: [Limits], amount: i128, spread: Spread) -> List<Int>
    fails Refusal {
  require amount > i128.min_value()
  proved require amount != 0 and are_within(values, limits)
  claim if succeeds {
    are_within(result, limits) and result.sum() == values.sum() + amount
  }

  claim if succeeds { is_spread_fairly(values, limits, amount, spread, result) }
  claim if succeeds { is_in_reach(values, limits, amount) }
  claim if fails refusal { is_justified(refusal, values, limits, amount, spread) }

  if values.is_empty() { fail :all_locked }
  is_rising = amount > 0
  rooms = List.filled_by(values.size, at => room_to_move(values[at], limits[at], is_rising))

  // Adding up the rooms is a way to find the reach.
  prove rooms.sum()
    == if is_rising {
      limits.sum(each => each.highest()) - values.sum()
    } else {
      values.sum() - limits.sum(each => each.lowest())
    }

  // An amount can't be out of reach on the other side.
  prove limits.sum(each => each.lowest()) <= values.sum() <= limits.sum(each => each.highest())
  if amount.abs() > rooms.sum(room => i128(room)) { fail :out_of_range }
  if spread is :in_proportion
      and values.any(value => value > 0)
      and values.any(value => value < 0) {
    return scale(values, limits, amount) else fail :no_proportions
  }

  moves = match spread {
    :evenly => divide_within(amount.abs(), List.filled(values.size, Weight(1)), rooms)
    :in_proportion => moves_in_proportion(amount.abs(), values, rooms)
  }

  move_each(values, limits, moves, is_rising)
}

fn move_each(values: [Int], limits: [Limits], moves: [Share], is_rising: Bool) -> List<Int> {
  proved require are_within(values, limits) and moves.size == values.size
  proved require every i, move in moves {
    0 <= move <= room_to_move(values[i], limits[i], is_rising)
  }

  claim are_within(result, limits)
  claim result.sum() == values.sum() + if is_rising { moves.sum() } else { -moves.sum() }
  claim moves == if is_rising { gains(values, result) } else { gains(result, values) }

  List.filled_by(
    values.size,
    at => Int(values[at] + if is_rising { moves[at] } else { -moves[at] }),
  )
}

fn room_to_move(value: Int, limits: Limits, is_rising: Bool) -> Room {
  proved require limits.allows(value)

  if is_rising { i128(limits.highest()) - value } else { i128(value) - limits.lowest() }
}

// Returns how far each cell moves, where none differ in sign.
fn moves_in_proportion(amount: i128, values: [Int], rooms: [Room]) -> List<Share> {
  proved require rooms.size == values.size and 0 < amount <= rooms.sum()
  claim result.size == values.size and result.sum() == amount
  claim every i, move in result { 0 <= move <= rooms[i] }
  claim is_proportional(amount, values, rooms, result)

  var nonzero_room: i128 = 0
  for at, value in values {
    if value != 0 { nonzero_room += rooms[at] }
  }

  if amount <= nonzero_room {
    return divide_within(amount, values.map(value => Weight(i128(value).abs())), rooms)
  }

  // Every other cell stops, and those at zero share the rest evenly.
  weights = values.map(value => Weight(if value == 0 { 1 } else { 0 }))
  var moves = divide_within(amount - nonzero_room, weights, rooms)
  spec shared = moves
  for at, value in values {
    invariant moves.size == values.size

    // A running sum keeps this proof short enough for `stet add`, which doesn't copy saved proofs.
    invariant moves.sum()
      == shared.sum() + range_list(0, at).sum(i => if values[i] != 0 { rooms[i] } else { 0 })
    invariant every i in 0..moves.size {
      moves[i] == if i < at and values[i] != 0 { rooms[i] } else { shared[i] }
    }

    if value != 0 { moves[at] = rooms[at] }
  }

  prove zeroed(moves, values.map(value => value != 0)) == shared
  prove weights == values.map(value => Int(value == 0))
  prove nonzero_room == usable_room(values.map(value => value.abs()), rooms)
  moves
}

// Scales every cell by the same factor, and stops none of them. Returns none if they cancel out, or
// if a rounded share would break a limit.
fn scale(values: [Int], limits: [Limits], amount: i128) -> List<Int>? {
  require amount > i128.min_value()
  proved require limits.size == values.size
  claim if result is some(after) {
    is_scaled(values, limits, amount, after)
  } else {
    cannot_be_scaled(values, limits, amount)
  }

  shares = divide(amount, values) catch problem {
    prove if problem is :share_too_large { cannot_be_scaled(values, limits, amount) } by {
      no_cell_absorbs_a_huge_share(values, limits, amount)
    }

    return none
  }

  proof only_these_shares_are_fair(values, limits, amount, shares)

  var after = List<Int>()
  for at, value in values {
    invariant every i in 0..at { after[i] == values[i] + shares[i] }

    moved = value + shares[at]
    if not (limits[at].lowest() <= moved <= limits[at].highest()) { return none }
    after.push(Int(moved))
  }

  after
}

pub spec fn are_within(values: [Int], limits: [Limits]) -> Bool {
  values.size == limits.size
    and every i, value in values { limits[i].lowest() <= value <= limits[i].highest() }
}

pub spec fn differ_in_sign(values: [Int]) -> Bool {
  (any value in values { value > 0 }) and any value in values { value < 0 }
}

pub spec fn is_spread_fairly(
  before: [Int],
  limits: [Limits],
  amount: Int,
  spread: Spread,
  after: [Int],
) -> Bool {
  // Lowering a total is raising it, upside down.
  moves = if amount > 0 { gains(before, after) } else { gains(after, before) }
  rooms = if amount > 0 {
    gains(before, limits.map(each => each.highest()))
  } else {
    gains(limits.map(each => each.lowest()), before)
  }

  after.size == before.size
    and if spread is :evenly {
      is_fair_within(amount.abs(), before.map(_ => 1), rooms, moves)
    } else if differ_in_sign(before) {
      is_scaled(before, limits, amount, after)
    } else {
      is_proportional(amount.abs(), before, rooms, moves)
    }
}

// Cells at zero get nothing unless the others haven't room for it all. Then the others all stop,
// and those at zero share the rest evenly.
spec fn is_proportional(amount: Int, values: [Int], rooms: [Int], moves: [Int]) -> Bool {
  sizes = values.map(value => value.abs())
  rest = amount - usable_room(sizes, rooms)
  if rest <= 0 { return is_fair_within(amount, sizes, rooms, moves) }

  weights = values.map(value => Int(value == 0))
  rooms.size == values.size
    and moves.size == values.size
    and (every i, value in values { value == 0 or moves[i] == rooms[i] })
    and is_fair_within(rest, weights, rooms, zeroed(moves, values.map(value => value != 0)))
}

// Every cell gets its fair share, and they're all within their limits.
spec fn is_scaled(before: [Int], limits: [Limits], amount: Int, after: [Int]) -> Bool {
  after.size == before.size
    and are_within(after, limits)
    and after.sum() == before.sum() + amount
    and is_fair(amount, before, gains(before, after))
}

spec fn cannot_be_scaled(values: [Int], limits: [Limits], amount: Int) -> Bool {
  values.sum() == 0 or every after: List<Int> { not is_scaled(values, limits, amount, after) }
}

// The refusal is the first that applies.
pub spec fn is_justified(
  refusal: Refusal,
  values: [Int],
  limits: [Limits],
  amount: Int,
  spread: Spread,
) -> Bool {
  match refusal {
    :all_locked => values.size == 0
    :out_of_range => values.size > 0 and not is_in_reach(values, limits, amount)
    :no_proportions => is_in_reach(values, limits, amount)
      and spread is :in_proportion
      and differ_in_sign(values)
      and cannot_be_scaled(values, limits, amount)
  }
}

spec fn is_in_reach(values: [Int], limits: [Limits], amount: Int) -> Bool {
  limits.sum(each => each.lowest()) <= values.sum() + amount <= limits.sum(each => each.highest())
}

spec fn gains(before: [Int], after: [Int]) -> [Int] {
  range_list(0, min(before.size, after.size)).map(i => after[i] - before[i])
}

proof fn only_these_shares_are_fair(values: [Int], limits: [Limits], amount: Int, shares: [Int]) {
  require is_fair(amount, values, shares), shares.sum() == amount
  claim every after: List<Int> {
    if is_scaled(values, limits, amount, after) { gains(values, after) == shares }
  } by {
    fair_shares_are_unique(amount, values, gains(values, after), shares)
  }
}

proof fn no_cell_absorbs_a_huge_share(values: [Int], limits: [Limits], amount: Int) {
  require every value in values { Int.min_value() <= value <= Int.max_value() }
  require any value in values { is_too_large(amount, value, values.sum()) }

  claim every after: List<Int> { not is_scaled(values, limits, amount, after) } by {
    prove every gain in gains(values, after) { -max_move <= gain <= max_move }
  }
}

// Divides a whole number into shares that each have only so much room. A share that would pass its
// room stops there, and the others divide what's left.

must only panic explicitly

import big { Integer }
import ./bounds { max_magnitude, max_move }
import ./shares { Share, is_fair, is_too_large, largest_remainder }

// How far a cell can move, which is at most from one end of an Int's range to the other.
pub type Room = i128 where 0 <= it <= max_move

// A cell's distance from zero.
pub type Weight = i128 where 0 <= it <= max_magnitude

// Divides an amount in proportion to the weights. A weight of zero gets nothing, so the others have
// to have room for it all.
pub fn divide_within(amount: i128, weights: [Weight], rooms: [Room]) -> List<Share> {
  proved require rooms.size == weights.size and 0 < amount <= usable_room(weights, rooms)
  claim result.size == weights.size and result.sum() == amount
  claim every i, share in result { 0 <= share <= rooms[i] and (weights[i] > 0 or share == 0) }
  claim is_fair_within(amount, weights, rooms, result)

  (rest, open) = stop_shares(amount, weights, rooms)
  var shares = largest_remainder(rest, open, open.sum(weight => i128(weight))) catch _ { never }

  // Rounding can't take a share past a whole number that the exact share is within.
  spec rounded = shares
  prove every i in 0..open.size {
    0 <= rounded[i] <= rooms[i] and if open[i] == 0 { rounded[i] == 0 }
  }

  spec stopped = range_list(0, weights.size).map(i => open[i] != weights[i])
  for at, weight in weights {
    invariant shares.size == weights.size
    invariant every i in 0..shares.size {
      shares[i] == if i < at and stopped[i] { rooms[i] } else { rounded[i] }
    }

    if open[at] != weight { shares[at] = rooms[at] }
  }

  prove zeroed(weights, stopped) == open and zeroed(shares, stopped) == rounded
  prove rest == amount - (rooms.sum() - zeroed(rooms, stopped).sum())
  prove shares.sum() == rounded.sum() + rooms.sum() - zeroed(rooms, stopped).sum()

  // These are the stops that `is_fair_within` asks for.
  prove is_fair_with_stops(amount, weights, rooms, shares, stopped)
  shares
}

// Returns what's left for the shares that don't stop, and the weights with 0 for those that do.
//
// Stopping one share only raises the others, so the order doesn't matter, and none has to start
// again. A pass does at least as much as stopping all those that pass at once, which either halves
// the weight that's open or halves how far the shares overshoot. So there are few passes however
// many shares stop, and no need to sort them.
fn stop_shares(amount: i128, weights: [Weight], rooms: [Room]) -> (i128, List<Weight>) {
  proved require rooms.size == weights.size and 0 < amount <= usable_room(weights, rooms)
  claim has_stopped_some(amount, weights, rooms, result.0, result.1)
  claim every i, weight in result.1 { result.0 * weight <= rooms[i] * result.1.sum() }

  var rest = amount, open = copy weights, whole = weights.sum(weight => i128(weight))
  proof room_needs_weight(weights, rooms)
  prove open == weights
  loop {
    invariant whole == open.sum() and has_stopped_some(amount, weights, rooms, rest, open)
    decreases whole

    whole_before = whole
    for at, room in rooms {
      invariant whole == open.sum() and has_stopped_some(amount, weights, rooms, rest, open)
      invariant whole <= whole_before
      invariant if whole == whole_before {
        every i in 0..at { rest * open[i] <= rooms[i] * whole }
      }

      if would_pass(rest, open[at], whole, room) {
        proof stopping_one(rest, open, rooms, at)
        prove every i in 0..open.size {
          if open[i] != weights[i] or i == at {
            (rest - room) * weights[i] > rooms[i] * (whole - open[at])
          }
        } by {
          still_passes(rest, whole, open[at], room, weights[i], rooms[i])
        }

        rest -= room
        whole -= open[at]
        open[at] = 0
      }
    }

    // It ends when nothing has stopped. `whole` is always above 0, but testing that lets an
    // importer that says `must terminate` see that the loop ends, without this package's proofs.
    if not (0 < whole < whole_before) { return (rest, open) }
  }
}

// Whether the exact share, which is `amount * weight / whole`, is more than the room.
fn would_pass(amount: i128, weight: i128, whole: i128, room: i128) -> Bool {
  proved require whole >= 0 and room >= 0
  claim result == (amount * weight > room * whole)

  if amount.checked_mul(weight) is some(wanted) {
    return room.checked_mul(whole) is some(allowed) and wanted > allowed
  }

  wide_product(amount, weight).compare(wide_product(room, whole)) > 0
}

fn wide_product(a: i128, b: i128) -> Integer { Integer.from_i128(a).mul(Integer.from_i128(b)) }

// The shares whose weights have been taken out of `open` would all pass their rooms, and `rest` is
// what they leave.
spec fn has_stopped_some(
  amount: Int,
  weights: [Int],
  rooms: [Int],
  rest: Int,
  open: [Int],
) -> Bool {
  open.size == weights.size
    and rooms.size == weights.size
    and open.sum() > 0
    and rest > 0
    and rest == amount - usable_room(weights, rooms) + usable_room(open, rooms)
    and every i, weight in weights {
      open[i] == weight or (open[i] == 0 and rest * weight > rooms[i] * open.sum())
    }
}

// The room of the shares that have any weight.
pub spec fn usable_room(weights: [Int], rooms: [Int]) -> Int {
  range_list(0, min(weights.size, rooms.size)).sum(i => if weights[i] > 0 { rooms[i] } else { 0 })
}

// Some shares stop, and the others are fair shares of the rest.
pub spec fn is_fair_within(amount: Int, weights: [Int], rooms: [Int], shares: [Int]) -> Bool {
  any stopped: List<Bool> { is_fair_with_stops(amount, weights, rooms, shares, stopped) }
}

// A share stops just if it would pass its room, at the rate that the others get.
spec fn is_fair_with_stops(
  amount: Int,
  weights: [Int],
  rooms: [Int],
  shares: [Int],
  stopped: [Bool],
) -> Bool {
  rest = amount - (rooms.sum() - zeroed(rooms, stopped).sum())
  open = zeroed(weights, stopped)
  rooms.size == weights.size
    and shares.size == weights.size
    and stopped.size == weights.size
    and open.sum() > 0
    and is_fair(rest, open, zeroed(shares, stopped))
    and every i, is_stopped in stopped {
      is_stopped == (rest * weights[i] > rooms[i] * open.sum())
        and if is_stopped { shares[i] == rooms[i] }
    }
}

// The numbers, with 0 in place of those that are marked.
pub spec fn zeroed(numbers: [Int], marks: [Bool]) -> [Int] {
  range_list(0, numbers.size).map(i => if marks.get(i) == true { 0 } else { numbers[i] })
}

// Stopping a share leaves some weight open, since there's room for the whole amount. It raises the
// other shares, so any that would have passed its room still would.
proof fn stopping_one(rest: Int, open: [Int], rooms: [Int], at: Int) {
  require open.size == rooms.size, 0 <= at < open.size, 0 <= rest <= usable_room(open, rooms)
  require every weight in open { weight >= 0 }, every room in rooms { room >= 0 }
  require rest * open[at] > rooms[at] * open.sum()
  claim 0 < open[at] < open.sum() and rooms[at] < rest
  claim usable_room(open.with_item_at(at, 0), rooms) == usable_room(open, rooms) - rooms[at]

  after = open.with_item_at(at, 0)
  prove 0 < open[at] <= open.sum()
  sum_differs_at(
    range_list(0, open.size),
    at,
    i => if open[i] > 0 { rooms[i] } else { 0 },
    i => if after[i] > 0 { rooms[i] } else { 0 },
  )

  room_needs_weight(after, rooms)
}

proof fn room_needs_weight(weights: [Int], rooms: [Int]) {
  require every weight in weights { weight >= 0 }, usable_room(weights, rooms) > 0
  claim weights.sum() > 0
}

// The rate goes from `rest / whole` to `(rest - room) / (whole - weight)`, which is higher.
proof fn still_passes(
  rest: Int,
  whole: Int,
  weight: Int,
  room: Int,
  other_weight: Int,
  other_room: Int,
) {
  require 0 < weight < whole, rest * weight > room * whole, other_weight >= 0
  require rest * other_weight > other_room * whole
  claim (rest - room) * other_weight > other_room * (whole - weight)

  prove rest * other_weight * (whole - weight) > other_room * whole * (whole - weight)
}

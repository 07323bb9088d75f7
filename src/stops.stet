// Divides a whole number into shares that each have only so much room. A share that would pass its
// room stops there, and the others divide what's left.

must only panic explicitly

import big { Integer }
import ./shares { Share, is_fair, largest_remainder }

// How far a cell can move, which is at most from one end of an Int's range to the other.
pub type Room = i128 where 0 <= it <= 0xffff_ffff_ffff_ffff

// The size of an Int.
pub type Weight = i128 where 0 <= it <= 0x8000_0000_0000_0000

// Divides an amount in proportion to the weights. A weight of zero gets nothing, so the others have
// to have room for it all.
pub fn divide_within(amount: i128, weights: [Weight], rooms: [Room]) -> List<Share> {
  proved require rooms.size == weights.size and 0 < amount <= usable_room(weights, rooms)
  claim result.size == weights.size and result.sum() == amount
  claim every i, share in result { 0 <= share <= rooms[i] }
  claim is_fair_within(amount, weights, rooms, result)

  (rest, open) = stop_shares(amount, weights, rooms)
  var shares = largest_remainder(rest, open, open.sum()) catch _ { never }
  for at, weight in weights {
    if open[at] != weight { shares[at] = rooms[at] }
  }

  shares
}

// Returns what's left for the shares that don't stop, and the weights with 0 for those that do.
//
// Stopping one share only raises the others, so the order doesn't matter, and none has to start
// again. A pass does at least as much as stopping all those that pass at once, which either halves
// the weight that's open or halves how far the shares overshoot. So there are few passes however
// many shares stop, and no need to sort them.
fn stop_shares(amount: i128, weights: [Weight], rooms: [Room]) -> (i128, List<i128>) {
  var rest = amount, open = weights.map(weight => i128(weight)), whole = open.sum()
  loop {
    decreases whole

    whole_before = whole
    for at, room in rooms {
      if would_pass(rest, open[at], whole, room) {
        rest -= room
        whole -= open[at]
        open[at] = 0
      }
    }

    if whole == whole_before { return (rest, open) }
  }
}

// Whether the exact share, which is `amount * weight / whole`, is more than the room.
fn would_pass(amount: i128, weight: i128, whole: i128, room: i128) -> Bool {
  proved require whole >= 0 and room >= 0
  claim result == (amount * weight > room * whole)

  if amount.checked_mul(weight) is some(wanted) {
    return room.checked_mul(whole) is some(allowed) and wanted > allowed
  }

  wide_product(amount, weight).compare(wide_product(room, whole)) > 0
}

fn wide_product(a: i128, b: i128) -> Integer { Integer.from_i128(a).mul(Integer.from_i128(b)) }

// The room of the shares that have any weight.
pub spec fn usable_room(weights: [Int], rooms: [Int]) -> Int {
  range_list(0, min(weights.size, rooms.size)).sum(i => if weights[i] > 0 { rooms[i] } else { 0 })
}

// Some shares stop, and the others are fair shares of the rest.
pub spec fn is_fair_within(amount: Int, weights: [Int], rooms: [Int], shares: [Int]) -> Bool {
  any stopped: List<Bool> { is_fair_with_stops(amount, weights, rooms, shares, stopped) }
}

// A share stops just if it would pass its room, at the rate that the others get.
spec fn is_fair_with_stops(
  amount: Int,
  weights: [Int],
  rooms: [Int],
  shares: [Int],
  stopped: [Bool],
) -> Bool {
  rest = amount - (rooms.sum() - zeroed(rooms, stopped).sum())
  open = zeroed(weights, stopped)
  rooms.size == weights.size
    and shares.size == weights.size
    and stopped.size == weights.size
    and open.sum() > 0
    and is_fair(rest, open, zeroed(shares, stopped))
    and every i, is_stopped in stopped {
      is_stopped == (rest * weights[i] > rooms[i] * open.sum())
        and if is_stopped { shares[i] == rooms[i] }
    }
}

// The numbers, with 0 in place of those that are marked.
pub spec fn zeroed(numbers: [Int], marks: [Bool]) -> [Int] {
  range_list(0, numbers.size).map(i => if marks.get(i) == true { 0 } else { numbers[i] })
}

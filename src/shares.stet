// Divides a whole number into whole shares, by the largest remainder method.

must only panic explicitly

import big { Integer }
import ./bounds { max_move }

// No two Ints are this far apart, so no cell could absorb a larger share.
const max_share: i128 = max_move + 1

// Rounding can take a share one unit past the limit.
pub type Share = i128 where -max_share - 1 <= it <= max_share + 1

pub type ShareProblem = weights_add_up_to_zero | share_too_large

// Divides an amount in proportion to the weights. A negative amount is divided as the positive one
// would be, so that taking units away favors the same positions as handing them out.
pub fn divide(amount: i128, weights: [Int]) -> List<Share> fails ShareProblem {
  require amount > i128.min_value()
  claim if succeeds { result.size == weights.size and result.sum() == amount }
  claim if succeeds { is_fair(amount, weights, result) }
  claim (fails :weights_add_up_to_zero) == (weights.sum() == 0)
  claim if fails :share_too_large {
    any weight in weights { is_too_large(amount, weight, weights.sum()) }
  }

  whole = weights.sum(weight => i128(weight))
  if whole == 0 { fail :weights_add_up_to_zero }

  // Negating every weight changes no proportion.
  parts = weights.map(weight => if whole < 0 { -i128(weight) } else { i128(weight) })
  shares = largest_remainder(amount.abs(), parts, whole.abs())
  if amount < 0 { shares.map(share => -share) } else { shares }
}

// Each share is less than a unit from the exact one. And if one was rounded up while another
// wasn't, it had the larger remainder, or an equal one and the earlier position.
pub spec fn is_fair(amount: Int, weights: [Int], shares: [Int]) -> Bool {
  unit = weights.sum().abs()
  shares.size == weights.size and every i in 0..shares.size {
    raised = excess(amount, weights[i], weights.sum(), shares[i])
    -unit < raised < unit and every j in 0..shares.size {
      lowered = excess(amount, weights[j], weights.sum(), shares[j])
      if raised > 0 and lowered <= 0 { goes_first(unit - raised, i, -lowered, j) }
    }
  }
}

// How far a share goes past the exact one, in the amount's direction, times the size of `whole`.
spec fn excess(amount: Int, weight: Int, whole: Int, share: Int) -> Int {
  past = share * whole - amount * weight
  if (amount < 0) == (whole < 0) { past } else { -past }
}

spec fn goes_first(remainder: Int, at: Int, other_remainder: Int, other_at: Int) -> Bool {
  remainder > other_remainder or (remainder == other_remainder and at < other_at)
}

pub fn largest_remainder(amount: i128, parts: [i128], whole: i128) -> List<Share>
    fails ShareProblem {
  require whole > 0
  proved require whole == parts.sum() and amount >= 0
  claim if succeeds { result.size == parts.size and result.sum() == amount }
  claim if succeeds {
    every share in result { -max_share <= share <= max_share + 1 }
  }

  claim if succeeds { is_fair(amount, parts, result) }
  claim if fails {
    fails :share_too_large and any part in parts { is_too_large(amount, part, whole) }
  }

  var shares = List<Share>(), remainders = List<i128>()
  for at, part in parts {
    invariant shares.size == at and remainders.size == at
    invariant shares.sum() * whole + remainders.sum() == amount * parts[..at].sum()
    invariant every i in 0..at { shares[i] * whole + remainders[i] == amount * parts[i] }
    invariant every share in shares { -max_share <= share <= max_share }
    invariant every remainder in remainders { 0 <= remainder < whole }
    invariant 0 <= remainders.sum() <= remainders.count(remainder => remainder > 0) * whole

    (share, remainder) = exact_share(amount, part, whole)
    shares.push(share)
    remainders.push(remainder)
  }

  // The remainders add up to the leftover units. Each is less than a unit, so there are enough
  // shares with a remainder that none needs two units, and an exact share needs none.
  prove (amount - shares.sum()) * whole == remainders.sum()
  prove 0 <= amount - shares.sum() <= remainders.count(remainder => remainder > 0)
  leftover = amount - shares.sum()
  spec floors = shares
  hand_out(Int(leftover), remainders, edit shares)
  prove every i in 0..parts.size {
    excess(amount, parts[i], whole, shares[i])
      == if shares[i] > floors[i] { whole - remainders[i] } else { -remainders[i] }
  }

  shares
}

// Returns `amount * part / whole` rounded down, and its remainder.
fn exact_share(amount: i128, part: i128, whole: i128) -> (i128, i128) fails ShareProblem {
  require whole > 0
  claim if succeeds {
    result.0 * whole + result.1 == amount * part and 0 <= result.1 < whole
  }

  claim if succeeds { -max_share <= result.0 <= max_share }
  claim if fails { fails :share_too_large and is_too_large(amount, part, whole) }

  (share, remainder) = if amount.checked_mul(part) is some(product) {
    (product.floor_div(whole), product.floor_mod(whole))
  } else {
    wide_share(amount, part, whole) else fail :share_too_large
  }

  prove share * whole + remainder == amount * part and 0 <= remainder < whole
  if not (-max_share <= share <= max_share) { fail :share_too_large }
  (share, remainder)
}

// The same, for a product that needs more than 128 bits. It's none if the share does too.
fn wide_share(amount: i128, part: i128, whole: i128) -> (i128, i128)? {
  require whole > 0
  claim if result is some((share, remainder)) {
    share * whole + remainder == amount * part and 0 <= remainder < whole
  } else {
    is_too_large(amount, part, whole)
  }

  product = Integer.from_i128(amount).mul(Integer.from_i128(part))
  division = product.div_rem_floor(Integer.from_i128(whole)) else never
  (try division.quotient.to_i128(), division.remainder.to_i128() else never)
}

// Adds a unit to each of the shares with the largest remainders.
fn hand_out(units: Int, remainders: [i128], edit shares: List<Share>) {
  proved require shares.size == remainders.size
  proved require 0 <= units <= remainders.count(remainder => remainder > 0)
  proved require every share in shares { share <= max_share }
  claim shares.size == remainders.size and shares.sum() == (old shares).sum() + units
  claim every i in 0..shares.size {
    shares[i] == (old shares)[i] or (shares[i] == (old shares)[i] + 1 and remainders[i] > 0)
  }

  claim every i in 0..shares.size {
    every j in 0..shares.size {
      if shares[i] > (old shares)[i] and shares[j] == (old shares)[j] {
        goes_first(remainders[i], i, remainders[j], j)
      }
    }
  }

  order = remainders.sorted_indexes((a, b) => a > b)
  for rank in 0..units {
    invariant shares.size == remainders.size and shares.sum() == (old shares).sum() + rank
    invariant every k in 0..order.size {
      shares[order[k]] == (old shares)[order[k]] + Int(k < rank)
    }

    shares[order[rank]] += 1
  }
}

// Whether the exact share is more than any cell could absorb.
pub spec fn is_too_large(amount: Int, weight: Int, whole: Int) -> Bool {
  (amount * weight).abs() > max_share * whole.abs()
}

// The rule leaves no choice, since only one list of shares is fair and adds up to a given sum.
pub proof fn fair_shares_are_unique(amount: Int, weights: [Int], one: [Int], other: [Int]) {
  require is_fair(amount, weights, one), is_fair(amount, weights, other), one.sum() == other.sum()
  claim one == other

  // If they differed, each list would round up a share that the other rounds down, and each of
  // those two shares would have to go before the other.
  some_item_is_larger(one, other)
  some_item_is_larger(other, one)
}

proof fn some_item_is_larger(one: [Int], other: [Int]) {
  require one.size == other.size, one.sum() >= other.sum()
  claim one == other or any i in 0..one.size { one[i] > other[i] }

  if one.size > 0 {
    last = one.size - 1
    if one[last] <= other[last] { some_item_is_larger(one[..last], other[..last]) }
  }
}

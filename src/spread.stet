// Works out the new values of the cells that absorb a change to their total.

must only panic explicitly

import ./shares { divide, fair_shares_are_unique, is_fair, is_too_large }

pub type Spread = evenly | in_proportion

// Why the unlocked cells can't absorb a write.
pub type Refusal = all_locked | no_proportions | out_of_range

Refusal is Shown {
  fn text(self) -> Text {
    match self {
      :all_locked => "there is no unlocked cell under this total"
      :no_proportions => "the unlocked cells cancel out, so they have no proportions to keep"
      :out_of_range => "a cell would not fit in a 64-bit integer"
    }
  }
}

// Adds an amount to the unlocked cells' values, and returns what they become.
pub fn absorb(values: [Int], amount: i128, spread: Spread) -> List<Int> fails Refusal {
  require amount > i128.min_value()
  claim if succeeds {
    result.size == values.size and result.sum() == values.sum() + amount
  }

  claim if succeeds { is_spread_fairly(values, amount, spread, result) }
  claim if fails refusal { is_justified(refusal, values, amount, spread) }

  if values.is_empty() { fail :all_locked }
  shares = divide(amount, weights(values, spread)) catch problem {
    match problem {
      :weights_add_up_to_zero => fail :no_proportions
      :share_too_large => {
        proof no_cell_absorbs_a_huge_share(values, amount, spread)
        fail :out_of_range
      }
    }
  }

  proof only_these_shares_are_fair(values, amount, spread, shares)

  var after = List<Int>()
  for at, value in values {
    invariant every i in 0..at { after[i] == values[i] + shares[i] }

    after.push(Int.of(value + shares[at]) else fail :out_of_range)
  }

  prove gains(values, after) == shares
  after
}

// Cells that are all zero are equal, so their proportional shares are equal too.
fn weights(values: [Int], spread: Spread) -> List<Int> {
  claim result == weights_of(values, spread)

  if spread is :in_proportion and values.any(value => value != 0) {
    values
  } else {
    List.filled(values.size, 1)
  }
}

pub spec fn is_spread_fairly(before: [Int], amount: Int, spread: Spread, after: [Int]) -> Bool {
  after.size == before.size and is_fair(amount, weights_of(before, spread), gains(before, after))
}

pub spec fn is_justified(refusal: Refusal, values: [Int], amount: Int, spread: Spread) -> Bool {
  match refusal {
    :all_locked => values.size == 0
    :no_proportions =>
      spread is :in_proportion and values.sum() == 0 and values.any(value => value != 0)
    :out_of_range => is_out_of_range(values, amount, spread)
  }
}

// Whether no list of Ints holds a fair spread of the amount. Weights that add up to zero give no
// shares, which is a different refusal.
spec fn is_out_of_range(values: [Int], amount: Int, spread: Spread) -> Bool {
  weights_of(values, spread).sum() != 0 and every after: List<Int> {
    not (after.sum() == values.sum() + amount and is_spread_fairly(values, amount, spread, after))
  }
}

spec fn weights_of(values: [Int], spread: Spread) -> [Int] {
  if spread is :evenly or values.all(value => value == 0) { values.map(_ => 1) } else { values }
}

spec fn gains(before: [Int], after: [Int]) -> [Int] {
  range_list(0, min(before.size, after.size)).map(i => after[i] - before[i])
}

proof fn only_these_shares_are_fair(values: [Int], amount: Int, spread: Spread, shares: [Int]) {
  require is_fair(amount, weights_of(values, spread), shares), shares.sum() == amount
  claim every after: List<Int> {
    if after.sum() == values.sum() + amount and is_spread_fairly(values, amount, spread, after) {
      gains(values, after) == shares
    }
  } by {
    fair_shares_are_unique(amount, weights_of(values, spread), gains(values, after), shares)
  }
}

proof fn no_cell_absorbs_a_huge_share(values: [Int], amount: Int, spread: Spread) {
  spec weights = weights_of(values, spread)

  require every value in values { Int.min_value() <= value <= Int.max_value() }
  require any weight in weights { is_too_large(amount, weight, weights.sum()) }

  claim every after: List<Int> { not is_spread_fairly(values, amount, spread, after) } by {
    prove every gain in gains(values, after) { -(1 << 64) < gain < 1 << 64 }
  }
}

// Works out the new values of the cells that absorb a change to their total.

must only panic explicitly

import ./shares { divide, is_fair }

pub type Spread = evenly | in_proportion

// Why the unlocked cells can't absorb a write.
pub type Refusal = all_locked | no_proportions | out_of_range

Refusal is Shown {
  fn text(self) -> Text {
    match self {
      :all_locked => "there is no unlocked cell under this total"
      :no_proportions => "the unlocked cells cancel out, so they have no proportions to keep"
      :out_of_range => "a cell would not fit in a 64-bit integer"
    }
  }
}

// Adds an amount to the unlocked cells' values, and returns what they become.
pub fn absorb(values: [Int], amount: i128, spread: Spread) -> List<Int> fails Refusal {
  require amount > i128.min_value()
  claim if succeeds {
    result.size == values.size and result.sum() == values.sum() + amount
  }

  claim if succeeds { is_spread_fairly(values, amount, spread, result) }
  claim if fails refusal { is_justified(refusal, values, amount, spread) }

  if values.is_empty() { fail :all_locked }
  shares = divide(amount, weights(values, spread)) catch problem {
    match problem {
      :weights_add_up_to_zero => fail :no_proportions
      :share_too_large => fail :out_of_range
    }
  }

  var after = List<Int>()
  for at, value in values {
    invariant every i in 0..at { after[i] == values[i] + shares[i] }

    after.push(Int.of(value + shares[at]) else fail :out_of_range)
  }

  prove gains(values, after) == shares
  after
}

// Cells that are all zero are equal, so their proportional shares are equal too.
fn weights(values: [Int], spread: Spread) -> List<Int> {
  claim result == weights_of(values, spread)

  if spread is :in_proportion and values.any(value => value != 0) {
    values
  } else {
    List.filled(values.size, 1)
  }
}

pub spec fn is_spread_fairly(before: [Int], amount: Int, spread: Spread, after: [Int]) -> Bool {
  after.size == before.size and is_fair(amount, weights_of(before, spread), gains(before, after))
}

pub spec fn is_justified(refusal: Refusal, values: [Int], amount: Int, spread: Spread) -> Bool {
  match refusal {
    :all_locked => values.size == 0
    :no_proportions =>
      spread is :in_proportion and values.sum() == 0 and values.any(value => value != 0)
    :out_of_range => is_out_of_range(values, amount, weights_of(values, spread))
  }
}

// Whether some cell's exact share would take it outside an Int's range. Weights that add up to zero
// give no shares.
spec fn is_out_of_range(values: [Int], amount: Int, weights: [Int]) -> Bool {
  weights.sum() != 0 and any i in 0..min(values.size, weights.size) {
    overflows(values[i], amount, weights[i], weights.sum())
  }
}

spec fn overflows(value: Int, amount: Int, weight: Int, whole: Int) -> Bool {
  // This is the cell's exact new value, times the size of `whole`.
  scaled = if whole < 0 {
    -(value * whole + amount * weight)
  } else {
    value * whole + amount * weight
  }

  scaled < Int.min_value() * whole.abs() or scaled > Int.max_value() * whole.abs()
}

spec fn weights_of(values: [Int], spread: Spread) -> [Int] {
  if spread is :evenly or values.all(value => value == 0) { values.map(_ => 1) } else { values }
}

spec fn gains(before: [Int], after: [Int]) -> [Int] {
  range_list(0, min(before.size, after.size)).map(i => after[i] - before[i])
}

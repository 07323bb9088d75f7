const most = Int.max_value()
const least = Int.min_value()

fn absorb_unlimited(values: [Int], amount: i128, spread: Spread) -> List<Int> {
  absorb(values, values.map(_ => Limits {}), amount, spread)
}

test "a cell at the end of its range passes its share on" {
  (end, unit) = each((most, 1), (least, -1))
  expect absorb_unlimited([0, 0, end], unit, :evenly) == [unit, 0, end]
  expect absorb_unlimited([0, 0, end], 2 * unit, :evenly) == [unit, unit, end]
  expect absorb_unlimited([0, 0, end], 3 * unit, :evenly) == [2 * unit, unit, end]
  expect absorb_unlimited([end, 0, 0], unit, :evenly) == [end, unit, 0]
  expect absorb_unlimited([end, end], unit, each(Spread.all)) fails :out_of_range
}

test "in proportion too, a cell stops at the end of its range" {
  // The exact shares are 1.33 and 0.67, so the first cell takes just the unit that it has room for.
  expect absorb_unlimited([most - 1, most / 2], 2, :in_proportion) == [most, most / 2 + 1]
  expect absorb_unlimited([most - 1, most / 2], 3, :in_proportion) == [most, most / 2 + 2]
  expect absorb_unlimited([least, -1], -3, :in_proportion) == [least, -4]
}

test "cells at zero share evenly what the others have no room for, and stop too" {
  sign = each(1, -1)
  limits = [2, 12, 99, 99].map(size => Limits { floor: -size, ceiling: size })
  values = [0, 10 * sign, 0, 0]
  expect absorb(values, limits, 2 * sign, :in_proportion) == [0, 12 * sign, 0, 0]
  expect absorb(values, limits, 3 * sign, :in_proportion) == [sign, 12 * sign, 0, 0]
  expect absorb(values, limits, 13 * sign, :in_proportion) == [2, 12, 5, 4].map(n => n * sign)

  // The other cell goes through zero, and all the way to its far limit, before they move.
  expect absorb(values, limits, -22 * sign, :in_proportion) == [0, -12 * sign, 0, 0]
  expect absorb(values, limits, -24 * sign, :in_proportion) == [-1, -12, -1, 0].map(n => n * sign)
}

test "where cells differ in sign none stops, and it's the rounded share that has to fit" {
  // The exact shares of 1 are 1.5 and -0.5, and those of -1 are the opposite.
  expect absorb([3, -1], [Limits {}, Limits { floor: -1 }], 1, :in_proportion) fails :no_proportions
  expect absorb([-1, 3], [Limits { floor: -1 }, Limits {}], 1, :in_proportion) == [-1, 4]
  expect absorb([3, -1], [Limits { floor: 2 }, Limits {}], -1, :in_proportion) fails :no_proportions
  expect absorb_unlimited([most, -1], 1, :in_proportion) fails :no_proportions
  expect absorb_unlimited([most, 1 - most], 4, :in_proportion) fails :no_proportions
}

test "an amount that's out of reach is out of range, even where cells cancel out" {
  limits = List.filled(2, Limits { ceiling: 5 })
  expect absorb([5, -5], limits, 10, :in_proportion) fails :no_proportions
  expect absorb([5, -5], limits, 11, :in_proportion) fails :out_of_range
}

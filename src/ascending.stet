// Positions, members, cells and subtotals are all numbered from 0, and are passed around as lists
// of those numbers. This says what such a list looks like, for the other modules' claims.

// Each number is in `0..limit`, and is larger than those before it.
pub spec fn is_ascending_below(numbers: [Int], limit: Int) -> Bool {
  every j in 0..numbers.size {
    0 <= numbers[j] < limit and every i in 0..j { numbers[i] < numbers[j] }
  }
}

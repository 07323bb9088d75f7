// How large the package's numbers can get. It all follows from the size of a list and of an Int.
//
// A claim that states one of README.md's numbers spells it out and doesn't use these, so that a
// slip here can't change the claim too.

// This is the most items that a list can have.
pub const max_subtotals = 1 << 48

// No Int is further than this from zero.
pub const max_magnitude: i128 = 1 << 63

// The distance from one end of an Int's range to the other.
pub const max_move: i128 = (1 << 64) - 1

// No list of Ints adds up to more than this, which is 2^111, so a subtotal always fits in an i128.
pub const max_sum: i128 = max_subtotals * max_magnitude

// Lines up two numbers whose exponents differ, so that they can be added a column at a time.

import ../node { Node }
import ../stream { Stream, digit_bits, radix }

// After n columns, the total so far is off by at most 2^9 units of column n, since each of the two
// numbers is off by at most its weight.
pub const error_bits = digit_bits + 1

// Column n holds digit n - skip of each number, times its weight. The column's unit is
// 2^exponent / 256^(n + 1), where exponent is the greater of the two numbers'.
pub data Alignment { skip: Skip, weight: Weight }

pub type Skip = Int where 0 <= it <= 1 << 58
pub type Weight = Int where -256 <= it <= 256

pub inline fn Alignment.new(number: Node, other: Node, sign: Int = 1) -> Alignment {
  proved require sign == 1 or sign == -1
  claim never panics

  lower_by = max(other.exponent - number.exponent, 0)
  Alignment {
    skip: lower_by / digit_bits,
    weight: Weight(sign * (radix >> (lower_by % digit_bits))),
  }
}

// For a number whose exponent is less than a digit's bits below the other's.
pub inline fn Alignment.near(lower_by: Int, sign: Int = 1) -> Alignment {
  require 0 <= lower_by < digit_bits

  Alignment { skip: 0, weight: (sign * radix) >> lower_by }
}

// Returns the number's share of the first columns, in the units of the last of them.
pub inline fn Alignment.total(self, number: Node, columns: Int) -> Int {
  claim result == @share(number, columns)

  if columns > 2 { return number.prefix(columns - @skip) * @weight }

  // These are what a sign or an order first asks for, and a branch on the skip is hard to predict.
  (Int(@skip == 0) * number.prefix(columns) + Int(@skip == 1) * number.prefix(columns - 1))
    * @weight
}

// Returns how many of the number's digits fall in the first columns.
pub inline fn Alignment.places(self, columns: Int) -> Int {
  proved require columns >= 0
  claim never panics

  max(columns - @skip, 0)
}

// Returns the next column that could change `gap`, which is the difference of two numbers so far.
// If one has ended as 0, that's where the other's digits begin, which may be 2^58 columns away.
pub inline fn next_column(
  column: Int,
  gap: Int,
  left: Alignment,
  left_error: Int,
  right: Alignment,
  right_error: Int,
) -> Int {
  if gap == 0 and left_error == 0 { return max(column, right.skip) + 1 }
  if gap == 0 and right_error == 0 { return max(column, left.skip) + 1 }
  column + 1
}

pub spec fn Alignment.share(self, number: Node, columns: Int) -> Int {
  if 1 <= columns - @skip <= node.lead_size { number.prefix(columns - @skip) * @weight } else { 0 }
}

// The products of pairs of digits, which multipliers, dividers and square roots all add up.
//
// The textbook method multiplies each new digit by all of the other number, into a residual that
// grows longer with each step. Here the residual is one Int. When the operands have been read as
// far as place n, it counts in units of 256^-(n + guard_places), and the product of digits i and j
// is put off until it's a whole number of units, that is until i + j <= n + guard_places. So a step
// has two kinds of product to add:
// - each new digit times the other number's first few digits, which are kept as an Int, its *head*
// - one *column* of older digits, whose places add up to n + guard_places
//
// The products that are put off total less than 255 * n units. That's under 2^40 for any n up to
// 2^32, and each operation's error allows for it.

import ./stream { Digit, digit_bits }

pub const guard_places = 5

const max_place = 1 << 32

// Returns what a digit adds to a head that holds the first `places` digits as a whole number.
pub fn head_part(digit: Int, place: Int, places: Int) -> Int {
  if place <= places { digit << (digit_bits * (places - place)) } else { 0 }
}

// Returns the column that's due when the operands reach `place`. It leaves out the digits at that
// place and after it, and those past the end of either list.
pub fn column(xs: [Digit], ys: [Digit], place: Int) -> Int {
  require place <= max_place

  total = place + guard_places
  first = total - min(ys.size, place - 1)
  last = min(xs.size, place - 1)
  if first > last { return 0 }
  (x_part, y_part) = (xs[first - 1..last], ys[total - last - 1..total - first])
  reversed_dot(x_part, y_part)
}

// Whether no product of these digits is put off past `place`, apart from those that are 0.
pub fn all_are_due(xs: [Digit], ys: [Digit], place: Int) -> Bool {
  last_x = xs.find_last_where(digit => digit != 0) else return true
  last_y = ys.find_last_where(digit => digit != 0) else return true
  (last_x + 1) + (last_y + 1) <= place + guard_places
}

fn reversed_dot(xs: [Digit], ys: [Digit]) -> Int {
  require xs.size == ys.size

  var total = 0
  for at, x in xs { total += Int(x) * ys[ys.size - 1 - at] }
  total
}

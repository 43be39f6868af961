// The products of pairs of digits, which multipliers, dividers and square roots all add up.
//
// The textbook method multiplies each new digit by all of the other number, into a residual that
// grows longer with each step. Here the residual is one Int. When the operands have been read as
// far as place n, it counts in units of 256^-(n + guard_places), and the product of digits i and j
// is put off until it's a whole number of units, that is until i + j <= n + guard_places. So a step
// has two kinds of product to add:
// - each new digit times the other number's first few digits, which are kept as an Int, its *head*
// - one *column* of older digits, whose places add up to n + guard_places
//
// The products that are put off total less than 255 * n units. That's under 2^40 for any n up to
// 2^32, and each operation's error allows for it.

part proofs/columns, proofs/products

import ../stream { Digit, Stream, digit_at, digit_bits, radix, radix_power }

pub const guard_places = 5

pub const max_place = 1 << 32

// This many digits fill the widest vector, and the narrowest.
pub const wide = 32
pub const narrow = 8

// This many products of two digits can be added up in an i32.
pub const block = 1 << 15

// Returns what a digit adds to a head that holds the first `places` digits as a whole number. It
// works for a prefix that ends at this place too.
pub inline fn head_part(digit: Int, place: Int, places: Int) -> Int {
  claim result == if place <= places { digit * radix_power(places - place) } else { 0 }

  proof if place <= places { stream.power_is_shift(places - place) }
  if place <= places { digit << (digit_bits * (places - place)) } else { 0 }
}

// Returns the column that's due when the operands reach `place`. It leaves out the digits at that
// place and after it, and those past the end of either list.
pub inline fn column(xs: [Digit], ys: [Digit], place: Int) -> Int {
  require place <= max_place
  claim result == column_of(xs, ys, place)

  total = place + guard_places
  first = total - min(ys.size, place - 1)
  last = min(xs.size, place - 1)
  proof column_has_ends(xs, ys, place)
  if first > last { return 0 }

  // With a float, a column has at most two products, which aren't worth a call.
  if first == last { return Int(xs[first - 1]) * ys[total - first - 1] }
  if first + 1 == last {
    return Int(xs[first - 1]) * ys[total - first - 1] + Int(xs[last - 1]) * ys[total - last - 1]
  }

  reversed_dot(xs[first - 1..last], ys[total - last - 1..total - first])
}

// Whether no product of these digits is put off past `place`, apart from those that are 0.
pub fn all_are_due(xs: [Digit], ys: [Digit], place: Int) -> Bool {
  claim if result { none_put_off(xs, ys, place) }

  last_x = xs.find_last_where(digit => digit != 0) else return true
  last_y = ys.find_last_where(digit => digit != 0) else return true
  (last_x + 1) + (last_y + 1) <= place + guard_places
}

// Returns the first of xs times the last of ys, plus the second times the last but one, and so on.
simd fn reversed_dot(xs: [Digit], ys: [Digit]) -> Int {
  require xs.size == ys.size
  claim result == dot(xs, ys, xs.size)

  if xs.size < narrow {
    plain_dot(xs, ys)
  } else if xs.size < wide {
    vector_dot<narrow>(xs, ys)
  } else if xs.size <= block {
    vector_dot<wide>(xs, ys)
  } else {
    long_dot(xs, ys)
  }
}

inline fn plain_dot(xs: [Digit], ys: [Digit]) -> Int {
  require xs.size == ys.size
  claim result == dot(xs, ys, xs.size)

  var total = 0
  for at, x in xs { total += Int(x) * ys[ys.size - 1 - at] }

  total
}

simd fn long_dot(xs: [Digit], ys: [Digit]) -> Int {
  require xs.size == ys.size
  claim result == dot(xs, ys, xs.size)

  var total = 0
  for from in 0..xs.size by block {
    size = min(block, xs.size - from)
    proof slices_shift(xs, ys, from, from + size, ys.size - from - size)
    (x_part, y_part) = (xs[from..from + size], ys[ys.size - from - size..ys.size - from])
    total += if size < wide { plain_dot(x_part, y_part) } else { vector_dot<wide>(x_part, y_part) }
  }

  total
}

// Adds in 32 bits, which a block's products can't overflow, so that one instruction can multiply a
// vector of digits and add the products in pairs.
pub inline fn vector_dot<lanes>(xs: [Digit], ys: [Digit]) -> Int {
  require xs.size == ys.size, lanes <= xs.size <= block
  claim result == dot(xs, ys, xs.size)

  // The last vector overlaps the one before it, so the digits that they share are left out of it.
  rest = (xs.size - 1) % lanes + 1
  shared = i16(lanes - rest)
  var last = [i16(0); lanes], sums = [i32(0); lanes / 2]
  for k in 0..lanes { last[k] = xs[xs.size - lanes + k] }
  for k in 0..lanes {
    last[k] = if i16(k) < shared { 0 } else { last[k] }
  }

  add_products<lanes>(edit sums, last, ys[..lanes])
  proof row_shifts(xs, ys, last, xs.size - lanes, lanes - rest, lanes)

  var at: Size = 0
  while at + lanes < xs.size {
    invariant at % lanes == 0 and at < xs.size and are_within(sums, at / lanes + 1)
    invariant sums.sum() == dot(xs, ys, at) + dot(xs, ys, xs.size) - dot(xs, ys, xs.size - rest)

    var row = [i16(0); lanes]
    for k in 0..lanes { row[k] = xs[at + k] }
    proof row_shifts(xs, ys, row, at, 0, lanes)
    add_products<lanes>(edit sums, row, ys[ys.size - at - lanes..ys.size - at])
    at += lanes
  }

  var total: i32 = 0
  for k in 0..lanes / 2 {
    invariant total == sums[..k].sum() and Int(total).abs() <= k * max_pair * (block / lanes)

    total = total +% sums[k]
  }

  total
}

inline fn add_products<lanes>(edit sums: [i32; lanes / 2], xs: [i16; lanes], ys: [Digit]) {
  require ys.size == lanes
  proved require every x in xs { -255 <= x <= 255 }
  proved require are_within(sums, block / lanes - 1)
  claim every k in 0..lanes / 2 { (sums[k] - (old sums)[k]).abs() <= max_pair }
  claim sums.sum() == (old sums).sum() + row_dot(xs, ys, lanes)

  var back = [i16(0); lanes]
  for k in 0..lanes { back[k] = ys[lanes - 1 - k] }
  for k in 0..lanes / 2 {
    invariant every done in 0..k { (sums[done] - (old sums)[done]).abs() <= max_pair }
    invariant sums.sum() == (old sums).sum() + row_dot(xs, ys, 2 * k)

    proof stream.product_is_within(xs[2 * k + 1], 255, back[2 * k + 1], 255)
    pair = i32(xs[2 * k]) * i32(back[2 * k]) +% i32(xs[2 * k + 1]) * i32(back[2 * k + 1])
    sums[k] = sums[k] +% pair
  }
}

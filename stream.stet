// The digits that one number has given so far, once they've outgrown its node.
//
// A number is 2^exponent * (d1 / 256 + d2 / 256^2 + …). Comments count places from 1, as that does,
// and call the part in parentheses the mantissa. Every stream keeps this promise, and it's all that
// an operation assumes of its operands: the first n digits are within 256^-n of the mantissa. With
// n = 0, that says that the mantissa is between -1 and 1.

part proofs/stream

import big { Integer }

pub const digit_bits = 8
pub const radix = 1 << digit_bits

// There are nearly twice as many digits as the radix needs. So a digit that turns out to be one too
// high or too low can be made up for by those after it.
pub type Digit = i16 where -255 <= it <= 255

// Does what Digit(value) does, with one test in place of two.
pub inline fn to_digit(value: Int) -> Digit {
  if value is not -255..=255 { panic("a unit's error bound keeps its digits in range") }
  Digit(value)
}

// This leaves room to add two exponents in an Int.
pub const max_exponent = 1 << 60
pub type Exponent = Int where -max_exponent <= it <= max_exponent

// A number of digits, or a limit on them. The error bounds in units/ hold up to 2^32, and this
// leaves room for delays.
pub const max_count = 1 << 30
pub type Count = Int where 1 <= it <= max_count

pub type Stream {
  pub readonly digits: List<Digit> = [],
  // The digits are the exact value, so all later ones are 0.
  pub readonly is_finished: Bool = false,
}

// Most streams never need room for more digits than this, so they allocate once.
pub const first_capacity = 16

pub fn Stream.new() -> Stream {
  var stream = Stream {}
  stream.digits.reserve(first_capacity)
  stream
}

pub inline fn Stream.of(take digits: List<Digit>, is_finished: Bool) -> Stream {
  Stream { digits, is_finished }
}

// Returns the digits and the exponent of a whole number, with a mantissa from 3/8 to 3/4 in size.
pub fn binary_digits(whole: Int) -> (List<Digit>, Int) {
  claim 0 <= result.1 <= 72 and result.0.size <= 9
  claim Stream.of(result.0, is_finished: true).prefix(9) == whole * (1 << (72 - result.1))

  // The bits are moved to the top of nine digits, which is room for any Int.
  width = bits_to_hold(u64(i128(whole).abs()))
  var rest = i128(whole) << (9 * digit_bits - width), shift = 9 * digit_bits
  var digits = List<Digit>()
  digits.reserve(9)
  while rest != 0 {
    invariant shift == 72 - 8 * digits.size and digits.size <= 9
    invariant Stream.of(digits, is_finished: true).prefix(9) + rest == whole * (1 << (72 - width))

    shift -= digit_bits
    digit = (((rest << 1) >> shift) + 1) >> 1
    digits.push(Digit(digit))
    rest -= digit << shift
  }

  (digits, width)
}

// Does the same for a whole number of any size, with a mantissa from 1/2 to 1 in size.
pub fn big_digits(whole: Integer) -> (List<Digit>, Int) {
  claim 0 <= result.1 <= 1 << 54
  claim Stream.of(result.0, is_finished: true).prefix(result.0.size) * big.power(2, result.1)
    == whole.value() * big.power(2, digit_bits * result.0.size)

  width = whole.magnitude.bit_length()
  size = width.ceil_div(digit_bits)
  raised = whole.magnitude.shl(digit_bits * size - width)
  bytes = raised.padded_bytes(size) else panic("the top bit was only moved to the top of its byte")

  // Zeros at the end would put off the place where the number is known to be exact.
  var digits = bytes.map(byte => Digit(if whole.negative { -Int(byte) } else { Int(byte) }))
  proof {
    bytes_make_prefix(
      Stream.of(digits, is_finished: true),
      bytes,
      if whole.negative { -1 } else { 1 },
      size,
    )
    big.exponents_add(2, digit_bits * size - width, width)
  }

  while digits.last() == 0 {
    invariant Stream.of(digits, is_finished: true).prefix(digits.size) * big.power(2, width)
      == whole.value() * big.power(2, digit_bits * digits.size)

    spec longer = Stream.of(digits, is_finished: true)
    _ = digits.pop()
    proof {
      same_digits(Stream.of(digits, is_finished: true), longer, digits.size)
    }
  }

  (digits, width)
}

// Returns the least width for which size < 3/4 * 2^width.
pub inline fn bits_to_hold(size: u64) -> Int { (size + size / 3).bit_width() }

// Returns a ratio, rounded to the nearest whole number, and up from a half.
pub inline fn nearest(dividend: Int, divisor: Int) -> Int {
  claim 2 * (dividend - result * divisor).abs() <= divisor.abs()

  (2 * dividend + divisor).floor_div(2 * divisor)
}

// Returns the digit at a place, which is 0 before the first place or after an exact number's last.
pub fn Stream.at(self, place: Int) -> Int {
  if place < 1 or (@is_finished and place > @digits.size) { 0 } else { @digits[place - 1] }
}

// Whether the first `count` digits can be read.
pub fn Stream.has(self, count: Int) -> Bool { @digits.size >= count or @is_finished }

// Whether every digit after this place is known to be 0.
pub fn Stream.ends_by(self, place: Int) -> Bool { @is_finished and @digits.size <= place }

pub fn Stream.push(edit self, digit: Digit) {
  require not @is_finished

  @digits.push(digit)
}

// Gives digits until there are `count`. It passes `digit` the number that there will then be.
pub inline fn Stream.extend(edit self, count: Int, digit: fn(Int) -> Digit) {
  require not @is_finished
  claim @extends(old self) and @digits.size == max(count, old @digits.size) and not @is_finished

  for size in @digits.size + 1..=count { @digits.push(digit(size)) }
}

pub fn Stream.finish(edit self) { @is_finished = true }

// Returns the digit at a place, or 0 if there isn't one.
pub spec fn Stream.digit(self, place: Int) -> Int { digit_at(@digits, place) }

pub spec fn digit_at(digits: [Digit], place: Int) -> Int {
  if 1 <= place <= digits.size { digits[place - 1] } else { 0 }
}

// Returns the first `count` digits as a whole number.
pub spec fn Stream.prefix(self, count: Int) -> Int {
  if count <= 0 { 0 } else { @prefix(count - 1) * radix + @digit(count) }
}

// Returns 256^count, or 1 for a count below 0.
pub spec fn radix_power(count: Int) -> Int {
  claim result >= 1

  if count <= 0 { 1 } else { radix_power(count - 1) * radix }
}

// Whether the first `count` digits can be read.
pub spec fn Stream.reaches(self, count: Int) -> Bool { @digits.size >= count or @is_finished }

// Returns a prefix's stated error, in units of its last place. It's 0 if the prefix is exact.
pub spec fn Stream.error(self, count: Int) -> Int {
  if @is_finished and @digits.size <= max(count, 0) { 0 } else { 1 }
}

// Whether the first `count` digits are within their error of the mantissa top / bottom.
pub spec fn Stream.is_near(self, count: Int, top: Int, bottom: Int) -> Bool {
  bottom > 0
    and (top * radix_power(count) - @prefix(count) * bottom).abs() <= @error(count) * bottom
}

// Whether the digits so far keep the promise at the top of this file. Their shorter prefixes then
// do too.
pub spec fn Stream.encloses(self, top: Int, bottom: Int) -> Bool {
  @is_near(@digits.size, top, bottom)
}

// The same, for a mantissa that's the square root of top / bottom.
pub spec fn Stream.encloses_root(self, top: Int, bottom: Int) -> Bool {
  size = @digits.size
  (low, high) = (@prefix(size) - @error(size), @prefix(size) + @error(size))
  bottom > 0
    and low >= 0
    and low * low * bottom <= top * radix_power(size) * radix_power(size) <= high * high * bottom
}

// Everything that the earlier stream gave still stands: its digits, and the zeros that follow an
// exact number.
pub spec fn Stream.continues(self, earlier: Stream) -> Bool {
  @digits.size >= earlier.digits.size
    and (every at, digit in earlier.digits { @digits[at] == digit })
    and (if earlier.is_finished { @is_finished and @digits.size == earlier.digits.size })
}

// It continues the earlier stream, and has only come to an end with a new digit.
pub spec fn Stream.extends(self, earlier: Stream) -> Bool {
  @continues(earlier)
    and (@is_finished == earlier.is_finished or @digits.size > earlier.digits.size)
}

// It has been extended to `count` digits, or to its end if that came sooner, and no further.
pub spec fn Stream.has_grown_to(self, count: Int, earlier: Stream) -> Bool {
  @extends(earlier) and @reaches(count) and @digits.size <= max(count, earlier.digits.size)
}

// Whether a prefix is further from 0 than its error.
pub spec fn Stream.shows_sign_at(self, count: Int) -> Bool {
  @reaches(count) and @prefix(count).abs() > @error(count)
}

pub spec fn Stream.shows_sign_by(self, limit: Int) -> Bool {
  any count in 1..=limit { @shows_sign_at(count) }
}

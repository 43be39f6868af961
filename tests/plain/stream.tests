// The digits that one number has given so far.
//
// A number is 2^exponent * (d1 / 256 + d2 / 256^2 + …). Comments count places from 1, as that does,
// and call the part in parentheses the mantissa. Every stream keeps this promise, and it's all that
// an operation assumes of its operands: the first n digits are within 256^-n of the mantissa. With
// n = 0, that says that the mantissa is between -1 and 1.

import ../../msdf
import ../../problem { Problem }

pub const digit_bits = 8
pub const radix = 1 << digit_bits

// There are nearly twice as many digits as the radix needs. So a digit that turns out to be one too
// high or too low can be made up for by those after it.
pub type Digit = msdf.Digit

// This leaves room to add two exponents in an Int.
pub const max_exponent = 1 << 60
pub type Exponent = Int where -max_exponent <= it <= max_exponent

pub type Stream {
  pub readonly digits: List<Digit> = [],
  // This is chosen along with the first digit, and means nothing until then.
  pub readonly exponent: Exponent = 0,
  // The digits are the exact value, so all later ones are 0.
  pub readonly is_finished: Bool = false,
}

pub fn Stream.new() -> Stream { Stream {} }

// Zero has no digits and the lowest exponent, so that it never sets the scale of a sum or of a
// comparison.
pub fn Stream.exact(take digits: List<Digit>, exponent: Exponent) -> Stream {
  if digits.all(digit => digit == 0) {
    return Stream { exponent: -max_exponent, is_finished: true }
  }

  Stream { digits, exponent, is_finished: true }
}

// Returns whole * 2^power, with a mantissa whose size is from 3/8 to 3/4.
pub fn Stream.of_binary(whole: Int, power: Int) -> Stream {
  // The bits are moved to the top of nine digits, which is room for any Int.
  width = bits_to_hold(u64(i128(whole).abs()))
  var rest = i128(whole) << (9 * digit_bits - width), shift = 9 * digit_bits
  var digits = List<Digit>()
  digits.reserve(9)
  while rest != 0 {
    shift -= digit_bits
    digit = (((rest << 1) >> shift) + 1) >> 1
    digits.push(Digit(digit))
    rest -= digit << shift
  }

  Stream.exact(digits, width + power)
}

// Returns the least width for which size < 3/4 * 2^width.
pub fn bits_to_hold(size: u64) -> Int { (size + size / 3).bit_width() }

// Returns the digit at a place, which is 0 before the first place or after an exact number's last.
pub fn Stream.at(self, place: Int) -> Int {
  if place < 1 or (@is_finished and place > @digits.size) { 0 } else { @digits[place - 1] }
}

// Returns the first two digits as a whole number, which is within 1 of the mantissa times 256^2.
pub fn Stream.first_two(self) -> Int { @at(1) * radix + @at(2) }

// Whether the first `count` digits can be read.
pub fn Stream.has(self, count: Int) -> Bool { @digits.size >= count or @is_finished }

// Whether every digit after this place is known to be 0.
pub fn Stream.ends_by(self, place: Int) -> Bool { @is_finished and @digits.size <= place }

// Whether it's the constant 0. A result that cancels to 0 has digits, so it doesn't count.
pub fn Stream.is_constant_zero(self) -> Bool { @ends_by(0) }

// Whether the digits up to this place show that the value is exactly 0.
pub fn Stream.is_zero_by(self, place: Int) -> Bool {
  @ends_by(place) and @digits.all(digit => digit == 0)
}

pub fn Stream.start(edit self, exponent: Int) fails Problem {
  require not @has(1)

  @exponent = Exponent.of(exponent) else fail :out_of_range
  @digits.reserve(16)  // Most numbers never need more, so they allocate once.
}

pub fn Stream.push(edit self, digit: Digit) {
  require not @is_finished

  @digits.push(digit)
}

pub fn Stream.finish(edit self) { @is_finished = true }

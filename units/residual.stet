// The part of a result that has been worked out but not yet given as digits. Adders and multipliers
// differ only in what they add to it.
//
// Each digit is the residual rounded to the nearest whole place value. The scale is chosen so that
// what's still unknown is at most 1/4 of a place. So after each digit at most 3/4 of a place is
// left to give, and the next digit is at most 3/4 * 256 + 1 in size. That's why no carry ever has
// to go back into a digit that was given.

import ../node { Node, Shift }
import ../stream { Digit, bits_to_hold, digit_bits, radix, to_digit }

// The next digit's place value is 2^shift of the value's units. Those get 256 times smaller with
// each digit, so shift stays the same.
pub type Residual { pub readonly value: Value, pub readonly shift: Shift }

type Value = Int where -(1 << 53) <= it <= 1 << 53

// Chooses the shift from a first estimate of the whole result. That and every later one must be off
// by at most 2^error_bits units. The scale is the finest that keeps the mantissa within 3/4 and the
// error within 1/4 of a place, so a result has no leading zeros unless its estimate is near its
// error.
pub inline fn choose_shift(estimate: Int, error_bits: Int) -> Int {
  largest = estimate.abs() + (1 << error_bits)
  max(bits_to_hold(u64(largest)) - digit_bits, error_bits + 2)
}

pub fn Residual.new(value: Int, shift: Shift) -> Residual { Residual { value, shift } }

// Returns what's left of `total` once the digits in out's lead have been given.
pub inline fn Residual.after_lead(total: i128, out: Node) -> Residual {
  Residual { value: Int(total - i128(out.prefix(out.known)) * (1 << out.shift)), shift: out.shift }
}

// Moves on a place, adds what has just become known, and takes out the next digit.
pub inline fn Residual.next_digit(edit self, amount: Int) -> Digit {
  claim @shift == old @shift and @value == old @value * radix + amount - result * (1 << @shift)
  claim is_rounded(@value, @shift)

  half = 1 << (@shift - 1)
  raised = @value * radix + half + amount
  @value = (raised & (2 * half - 1)) - half
  to_digit(raised >> @shift)
}

pub inline fn Residual.is_zero(self) -> Bool { @value == 0 }

// Whether what's left after a digit is at most half of that digit's place value.
pub spec fn is_rounded(rest: Int, shift: Shift) -> Bool { 2 * rest.abs() <= 1 << shift }

// Two roundings in a row differ by a digit that's in range, if what came in between is small.
pub proof fn digit_is_in_range(prefix: Int, next: Int, total: Int, next_total: Int, shift: Shift) {
  require is_rounded(total - prefix * (1 << shift), shift)
  require is_rounded(next_total - next * (1 << shift), shift)
  require (next_total - total * radix).abs() <= 64 * (1 << shift)
  claim (next - prefix * radix).abs() <= 192
}

// The part of a result that has been worked out but not yet given as digits. Adders and multipliers
// differ only in what they add to it.
//
// Each digit is the residual rounded to the nearest whole place value. The scale is chosen so that
// what's still unknown is at most 1/4 of a place. So after each digit at most 3/4 of a place is
// left to give, and the next digit is at most 3/4 * 256 + 1 in size. That's why no carry ever has
// to go back into a digit that was given.

import ./stream { Digit, bits_to_hold, digit_bits, radix }

// The next digit's place value is 2^shift of the value's units. Those get 256 times smaller with
// each digit, so shift stays the same.
pub type Residual { value: Int, pub readonly shift: Shift }

type Shift = Int where 1 <= it <= 54

pub fn Residual.unstarted() -> Residual { Residual { value: 0, shift: 1 } }

// Starts from a first estimate of the whole result. It and every later one must be off by at most
// 2^error_bits units. The scale is the finest that keeps the mantissa within 3/4 and the error
// within 1/4 of a place, so a result has no leading zeros unless its estimate is near its error.
pub fn Residual.new(estimate: Int, error_bits: Int) -> Residual {
  largest = estimate.abs() + (1 << error_bits)
  Residual { value: estimate, shift: max(bits_to_hold(u64(largest)) - digit_bits, error_bits + 2) }
}

// Moves on a place, and adds what has just become known.
pub fn Residual.absorb(edit self, amount: Int) { @value = @value * radix + amount }

pub fn Residual.take_digit(edit self) -> Digit {
  digit = (@value + (1 << (@shift - 1))) >> @shift
  @value -= digit << @shift
  Digit(digit)
}

pub fn Residual.is_zero(self) -> Bool { @value == 0 }

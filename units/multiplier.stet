// Multiplies. Digit n needs n + 1 digits of each operand, and takes time in proportion to n.

import ../stream { Stream, digit_bits, radix }
import ./products { all_are_due, column, guard_places, head_part }
import ./residual { Residual }

// The unread digits of each operand can change the product by up to 2^40 units, and so can the
// products that have been put off.
const error_bits = digit_bits * guard_places + 2

pub type Multiplier { x_head: Int, y_head: Int, residual: Residual }

pub fn Multiplier.new() -> Multiplier {
  Multiplier { x_head: 0, y_head: 0, residual: Residual.unstarted() }
}

// Gives digits until `out` has `count` of them or is exact.
pub simd fn Multiplier.run(edit self, x: Stream, y: Stream, edit out: Stream, count: Int) {
  claim out.continues(old out)

  while not out.has(count) {
    place = out.digits.size + 2
    if place == 2 {
      self = Multiplier()  // An earlier start may have failed after it had read these digits.
      first = @read(x, y, 1)
      @residual = Residual(first * radix + @read(x, y, 2), error_bits)
      out.start(x.exponent + y.exponent + @residual.shift - digit_bits * (guard_places + 1))
    } else {
      amount = @read(x, y, place)
      @residual.absorb(amount)
    }

    out.push(@residual.take_digit())
    if @residual.is_zero() and x.ends_by(place) and y.ends_by(place) {
      if all_are_due(x.digits, y.digits, place) { out.finish() }
    }
  }
}

// Takes in both operands' digits at a place, and returns the products that are due.
inline fn Multiplier.read(edit self, x: Stream, y: Stream, place: Int) -> Int {
  (x_digit, y_digit) = (x.at(place), y.at(place))
  @y_head += head_part(y_digit, place, guard_places)
  amount = x_digit * @y_head + y_digit * @x_head + column(x.digits, y.digits, place)
  @x_head += head_part(x_digit, place, guard_places)
  amount
}

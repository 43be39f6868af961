// Divides by a scaled divisor. Digit n needs n + 1 digits of each operand, and takes time in
// proportion to n.
//
// The residual is x / 2^scale - quotient * y, in the units of products.stet, and each digit is the
// residual divided by y's head and rounded. The unread digits of x can change the residual by
// 8 * 2^40 units, those of y by 2^40, and the products that are put off by 2^40. The head is at
// least 2^46, so that's 10/64 of a place. The head is right to 1 part in 2^14, which adds under
// 1/64. So as in residual.stet, the error is under 1/4 of a place.

import ../stream { Digit, Stream, bits_to_hold, digit_bits, radix }
import ./products { all_are_due, column, guard_places, head_part }
import ./scaler { is_scaled }

// Scaling x up by more than 8 would make its unread digits count for too much.
const least_scale = -3

// x_weight is what one unit of x's newest digit adds to the residual.
pub type Divider { x_weight: Int = 0, y_head: Int = 0, quotient_head: Int = 0, residual: Int = 0 }

pub fn Divider.new() -> Divider { Divider {} }

// Gives digits until `out` has `count` of them or is exact.
pub simd fn Divider.run(edit self, x: Stream, y: Stream, edit out: Stream, count: Int) {
  claim out.continues(old out)

  if not out.has(1) { @start(x, y, edit out) }
  while not out.has(count) {
    place = out.digits.size + 2
    y_digit = y.at(place)
    @y_head += head_part(y_digit, place, guard_places + 1)
    due = y_digit * @quotient_head + column(out.digits, y.digits, place)
    @residual = @residual * radix + x.at(place) * @x_weight - due

    digit = (2 * @residual + @y_head).floor_div(2 * @y_head)
    @residual -= digit * @y_head
    @quotient_head += head_part(digit, place - 1, guard_places)
    out.push(Digit(digit))
    if @residual == 0 and x.ends_by(place) and y.ends_by(place) {
      if all_are_due(out.digits, y.digits, place) { out.finish() }
    }
  }
}

// Chooses a scale that keeps the quotient's mantissa within 3/4, and takes in the first digits.
fn Divider.start(edit self, x: Stream, y: Stream, edit out: Stream) {
  require is_scaled(y)

  fraction_bits = 16
  largest = ((x.first_two().abs() + 1) << fraction_bits).ceil_div(y.first_two().abs() - 1)
  scale = max(bits_to_hold(u64(largest)) - fraction_bits, least_scale)
  out.start(x.exponent - y.exponent + scale)
  @x_weight = 1 << (digit_bits * guard_places - scale)
  @y_head = head_part(y.at(1), 1, guard_places + 1)
  @residual = x.at(1) * @x_weight
}

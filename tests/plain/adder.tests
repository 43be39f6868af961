// Adds or subtracts. Digit n needs n + 1 columns of the operands, and takes constant time.

import ./stream { Stream, digit_bits }
import ./alignment { Alignment }
import ./residual { Residual }

// `sign` is 1 to add the right operand, and -1 to subtract it.
pub type Adder { sign: Int, residual: Residual }

pub fn Adder.new(sign: Int) -> Adder { Adder { sign, residual: Residual.unstarted() } }

// Gives digits until `out` has `count` of them or is exact.
pub fn Adder.run(edit self, x: Stream, y: Stream, edit out: Stream, count: Int) {
  left = Alignment(x, y)
  right = Alignment(y, x, @sign)
  while not out.has(count) {
    column = out.digits.size + 2
    total = left.term(x, column) + right.term(y, column)
    if column == 2 {
      estimate = (left.term(x, 1) + right.term(y, 1)) * stream.radix + total
      @residual = Residual(estimate, alignment.error_bits)
      out.start(max(x.exponent, y.exponent) + @residual.shift - 2 * digit_bits)
    } else {
      @residual.absorb(total)
    }

    out.push(@residual.take_digit())
    if @residual.is_zero() and left.ends_by(x, column) and right.ends_by(y, column) { out.finish() }
  }
}

// Takes the square root of a scaled, positive number. Digit n needs n + 1 digits of the operand,
// and takes time in proportion to n.
//
// The residual is x / 2^scale - given^2, in the units of products.stet, where `given` is the root's
// digits so far. What's left to give is exactly residual / (root + given), so each digit is that
// ratio, rounded, with a first estimate standing in for the root. The unread digits of x and the
// products that are put off can change the residual by 2^41 units, and the divisor is about 2^46 or
// more, so that's 1/32 of a place. The estimate is right to 1 part in 2^14, which adds under 1/64.
// So as in residual.stet, the error is under 1/4 of a place.

part proofs/square_root

import ../node { Node }
import ../problem { Problem }
import ../stream { Digit, Stream, digit_bits, nearest, radix, radix_power }
import ./products { all_are_due, column, due, guard_places, head_of, head_part, max_place, put_off }
import ./scaler { is_scaled }

// x_weight is what one unit of x's newest digit adds to the residual. The estimate has the same
// units as the head.
pub type SquareRoot { pub readonly x_weight: Int, estimate: Int, head: Int = 0, residual: Int }

// Chooses a scale that makes the exponent even and the root's mantissa from 1/4 to 3/4, and takes
// in the first digit.
pub fn SquareRoot.start(x: Node, edit out: Node) -> SquareRoot fails Problem {
  require is_scaled(x), x.prefix(1) > 0
  claim succeeds or fails :out_of_range
  claim if succeeds { out.is_scaled_from(old out) } else { identical(out, old out) }
  claim if succeeds { has_scale(x, out, result.x_weight) and result.starts_from(x) }

  scale = 2 - x.exponent.floor_mod(2)
  out.start((x.exponent + scale) / 2, scale)
  x_weight = 1 << (digit_bits * guard_places - scale)
  three_places = (x.prefix(2) << (4 * digit_bits - scale)).isqrt()
  SquareRoot {
    x_weight,
    estimate: head_part(three_places, 3, guard_places + 1),
    residual: x.prefix(1) * x_weight,
  }
}

// Gives digits until `out` has `count` of them or is exact.
pub simd fn SquareRoot.run(edit self, x: Stream, edit out: Stream, count: Int) {
  claim out.has_grown_to(count, old out)
  claim @x_weight == old @x_weight
  claim if (old self).has_rooted(x, old out) { @has_rooted(x, out) }

  while not out.has(count) {
    // The residual stays within 3/2 of the head, and the head stays near the estimate.
    invariant if (old self).has_rooted(x, old out) { @has_rooted(x, out) }

    spec (was, given) = (self, out)
    place = out.digits.size + 2
    @residual = @residual * radix + x.at(place) * @x_weight - column(out.digits, out.digits, place)

    digit = nearest(@residual, @estimate + @head)
    part = head_part(digit, place - 1, guard_places + 1)
    @residual -= digit * (2 * @head + part)
    @head += part
    out.push(Digit(digit))
    if @residual == 0 and x.ends_by(place) and all_are_due(out.digits, out.digits, place) {
      out.finish()
    }

    proof if was.has_rooted(x, given) { step_roots(self, was, x, out, given) }
  }
}

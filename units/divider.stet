// Divides by a scaled divisor. Digit n needs n + 1 digits of each operand, and takes time in
// proportion to n.
//
// The residual is x / 2^scale - quotient * y, in the units of products.stet, and each digit is the
// residual divided by y's head and rounded. The unread digits of x can change the residual by
// 8 * 2^40 units, those of y by 2^40, and the products that are put off by 2^40. The head is at
// least 2^46, so that's 10/64 of a place. The head is right to 1 part in 2^14, which adds under
// 1/64. So as in residual.stet, the error is under 1/4 of a place.

part proofs/divider

import ../node { Node }
import ../problem { Problem }
import ../stream { Digit, Stream, bits_to_hold, digit_bits, nearest, radix, radix_power }
import ./products { all_are_due, column, due, guard_places, head_of, head_part, max_place, put_off }
import ./scaler { is_scaled }

// Scaling x up by more than 8 would make its unread digits count for too much.
const least_scale = -3

// Up to here, each prefix is a ratio of two prefixes, rounded, and working it out fits in an Int.
pub const max_lead = 3

// Extends out's lead to `count` digits, and returns how many it computed.
pub inline fn lead<count>(x: Node, y: Node, edit out: Node) -> Int fails Problem {
  require is_scaled(y)
  proved require out.can_reach(count)
  claim succeeds or fails :out_of_range
  claim if succeeds {
    out.has_reached(count, old out) and out.size() <= count
  } else {
    identical(out, old out)
  }

  claim if succeeds and can_lead(x, y, old out, count) { is_lead(x, y, out) }

  given = Int(out.known)
  if given == 0 {
    // This scale keeps the quotient's mantissa within 3/4.
    fraction_bits = 16
    largest = ((x.prefix(2).abs() + 1) << fraction_bits).ceil_div(y.prefix(2).abs() - 1)
    scale = max(bits_to_hold(u64(largest)) - fraction_bits, least_scale)
    proof first_digit_is_in_range(x.prefix(2), y.prefix(2), largest, scale)
    out.start(x.exponent - y.exponent + scale, digit_bits - scale)
  }

  shift = Int(out.shift)
  out.extend(given, count, size => nearest(dividend(x, size, shift), y.prefix(size + 1)))
  proof if can_lead(x, y, old out, count) { rounding_gives_a_lead(x, y, out, old out, count) }
  if x.ends_by(count + 1) and y.ends_by(count + 1) { return end_if_exact(x, y, edit out, given) }
  count - given
}

// Returns how many digits there are after the first `given`.
fn end_if_exact(x: Node, y: Node, edit out: Node, given: Int) -> Int {
  shift = out.shift
  out.end_if_exact(given, (size, prefix) => {
    x.ends_by(size + 1)
      and y.ends_by(size + 1)
      and dividend(x, size, shift) == prefix * y.prefix(size + 1)
  })

  out.size() - given
}

// Returns what to divide by y's next longer prefix, to get a prefix of the quotient.
inline fn dividend(x: Node, size: Int, shift: Int) -> Int {
  claim if 1 <= size <= max_lead and 1 <= shift <= 54 {
    result == exact_dividend(x, size, node.Shift(shift))
  }

  x.prefix(size + 1) << (shift + digit_bits * (size - 1))
}

// x_weight is what one unit of x's newest digit adds to the residual.
pub type Divider { pub readonly x_weight: Int, y_head: Int, quotient_head: Int, residual: Int }

// Carries on from out's lead.
pub fn Divider.new(x: Node, y: Node, out: Node) -> Divider {
  claim if 1 <= out.known <= max_lead { result.carries_on(x, y, out) }

  place = Int(out.known) + 1
  x_weight = 1 << (digit_bits * (guard_places - 1) + out.shift)
  y_head = head_part(y.prefix(place), place, guard_places + 1)
  quotient = out.prefix(place - 1)
  Divider {
    x_weight,
    y_head,
    quotient_head: head_part(quotient, place - 1, guard_places),
    residual: Int(i128(x.prefix(place)) * x_weight - i128(quotient) * y_head),
  }
}

// Gives digits until `out` has `count` of them or is exact.
pub simd fn Divider.run(edit self, x: Stream, y: Stream, edit out: Stream, count: Int) {
  claim out.has_grown_to(count, old out)
  claim @x_weight == old @x_weight
  claim if (old self).has_divided(x, y, old out) { @has_divided(x, y, out) }

  while not out.has(count) {
    // The residual stays within half of the divisor's head.
    invariant if (old self).has_divided(x, y, old out) { @has_divided(x, y, out) }

    spec (was, given) = (self, out)
    place = out.digits.size + 2
    y_digit = y.at(place)
    @y_head += head_part(y_digit, place, guard_places + 1)
    newly_due = y_digit * @quotient_head + column(out.digits, y.digits, place)
    @residual = @residual * radix + x.at(place) * @x_weight - newly_due

    digit = nearest(@residual, @y_head)
    @residual -= digit * @y_head
    @quotient_head += head_part(digit, place - 1, guard_places)
    out.push(Digit(digit))
    if @residual == 0 and x.ends_by(place) and y.ends_by(place) {
      if all_are_due(out.digits, y.digits, place) { out.finish() }
    }

    proof if was.has_divided(x, y, given) { step_divides(self, was, x, y, out, given) }
  }
}

// Adds or subtracts. Digit n needs n + 1 columns of the operands, and takes constant time.

part proofs/adder

import ../node { Node, lead_size, rounded }
import ../problem { Problem }
import ../stream { Stream, digit_bits, radix_power }
import ./alignment { Alignment, Skip, Weight, error_bits }
import ./residual { Residual, choose_shift, is_rounded }

// The most digits that the operands' leads are enough for.
pub const max_lead = lead_size - 1

// The shifts that choose_shift can come to, for a sum.
type Shift = Int where error_bits + 2 <= it <= 2 * digit_bits + 2

// Extends out's lead to `count` digits, and returns how many it computed. It has straight-line code
// for the usual case, where the operands are of like size and the sum can't be exact yet.
pub inline fn lead<count>(x: Node, y: Node, edit out: Node) -> Int fails Problem {
  proved require out.can_reach(count)
  claim succeeds or fails :out_of_range
  claim if succeeds {
    out.has_reached(count, old out) and out.size() <= count
  } else {
    identical(out, old out)
  }

  claim if succeeds and can_lead(x, y, old out, count) { is_lead(x, y, out) }

  top = max(x.exponent, y.exponent)
  (x_lower, y_lower) = (top - x.exponent, top - y.exponent)
  if x_lower + y_lower >= digit_bits or (x.ends_by(count + 1) and y.ends_by(count + 1)) {
    return any_lead<count>(x, y, edit out)
  }

  extend(x, Alignment.near(x_lower), y, Alignment.near(y_lower, sign(out)), edit out, count)
}

simd fn any_lead<count>(x: Node, y: Node, edit out: Node) -> Int fails Problem {
  proved require out.can_reach(count)
  claim succeeds or fails :out_of_range
  claim if succeeds {
    out.has_reached(count, old out) and out.size() <= count
  } else {
    identical(out, old out)
  }

  claim if succeeds and can_lead(x, y, old out, count) { is_lead(x, y, out) }

  (left, right) = (Alignment(x, y), Alignment(y, x, sign(out)))
  given = Int(out.known)
  _ = extend(x, left, y, right, edit out, count)
  if not (x.ends_by(count + 1) and y.ends_by(count + 1)) { return count - given }

  shift = out.shift
  out.end_if_exact(given, (size, prefix) => {
    x.ends_by(left.places(size + 1))
      and y.ends_by(right.places(size + 1))
      and left.total(x, size + 1) + right.total(y, size + 1) == prefix << shift
  })

  out.size() - given
}

// Each prefix is the total of one more column, rounded. Returns how many it stored.
inline fn extend(
  x: Node,
  left: Alignment,
  y: Node,
  right: Alignment,
  edit out: Node,
  count: Int,
) -> Int fails Problem {
  proved require out.can_reach(count) and count <= max_lead and out.is_sum()
  proved require left == Alignment(x, y) and right == Alignment(y, x, sign(out))
  claim succeeds or fails :out_of_range
  claim if succeeds {
    out.has_reached(count, old out) and out.size() == count and not out.is_whole()
  } else {
    identical(out, old out)
  }

  claim if succeeds and can_lead(x, y, old out, count) { is_lead(x, y, out) }

  given = Int(out.known)
  if given > 0 {
    shift = Shift(out.shift)
    out.extend(
      given,
      count,
      size => rounded(left.total(x, size + 1) + right.total(y, size + 1), shift),
    )
    proof if can_lead(x, y, old out, count) { rounding_gives_a_lead(x, y, out, old out, count) }
    count - given
  } else {
    shift = Shift(choose_shift(left.total(x, 2) + right.total(y, 2), error_bits))
    out.start(max(x.exponent, y.exponent) + shift - 2 * digit_bits, shift)
    out.extend(0, count, size => rounded(left.total(x, size + 1) + right.total(y, size + 1), shift))
    proof if can_lead(x, y, old out, count) { rounding_gives_a_lead(x, y, out, old out, count) }
    count
  }
}

// Returns what the second operand is multiplied by.
pub inline fn sign(out: Node) -> Int {
  require out.is_sum()

  1 - 2 * Int(out.kind)
}

pub type Adder { residual: Residual, x_weight: Weight, y_weight: Weight }

// Carries on from out's lead.
pub fn Adder.new(x: Node, left: Alignment, y: Node, right: Alignment, out: Node) -> Adder {
  require left.skip == 0
  claim if not out.is_whole() { result.carries_on(x, left, y, right, out) }

  columns = Int(out.known) + 1
  Adder {
    residual: Residual.after_lead(left.total(x, columns) + right.total(y, columns), out),
    x_weight: left.weight,
    y_weight: right.weight,
  }
}

// Does what `run` does, if an operand is still going, and the other has a digit in every new column
// or in none of them. Otherwise it does nothing, and returns false.
pub inline fn Adder.run_steadily(
  edit self,
  x: Stream,
  y: Stream,
  skip: Skip,
  edit out: Stream,
  count: Int,
) -> Bool {
  require x.has(count + 1)
  claim if result { out.has_grown_to(count, old out) and not out.is_finished }

  claim result or (identical(self, old self) and identical(out, old out))
  claim @has_scale_of(old self)
  claim if (old self).has_summed(x, y, skip, old out) { @has_summed(x, y, skip, out) }

  (xs, ys) = (x.digits[..], y.digits[..])
  if x.is_finished {
    if y.is_finished or xs.size > out.digits.size or skip > out.digits.size { return false }
    out.extend(count, size => @residual.next_digit(ys[size - skip] * @y_weight))
  } else if skip <= out.digits.size and count - skip < ys.size {
    out.extend(
      count,
      size => @residual.next_digit(xs[size] * @x_weight + ys[size - skip] * @y_weight),
    )
  } else if skip > count or y.ends_by(out.digits.size - skip) {
    out.extend(count, size => @residual.next_digit(xs[size] * @x_weight))
  } else {
    return false
  }

  true
}

// Gives digits until `out` has `count` of them or is exact. y's digits are `skip` columns behind.
pub simd fn Adder.run(edit self, x: Stream, y: Stream, skip: Skip, edit out: Stream, count: Int) {
  claim out.has_grown_to(count, old out)
  claim @has_scale_of(old self)
  claim if (old self).has_summed(x, y, skip, old out) { @has_summed(x, y, skip, out) }

  while not out.has(count) {
    invariant out.extends(old out)
      and out.digits.size <= max(count, (old out).digits.size)
      and @has_scale_of(old self)
    invariant if (old self).has_summed(x, y, skip, old out) { @has_summed(x, y, skip, out) }

    spec given = out
    column = out.digits.size + 2
    out.push(@residual.next_digit(x.at(column) * @x_weight + y.at(column - skip) * @y_weight))
    if @residual.is_zero() and x.ends_by(column) and y.ends_by(max(column - skip, 0)) {
      out.finish()
    }

    proof stream.prefix_stays(out, given, given.digits.size)
  }
}

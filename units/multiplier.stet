// Multiplies. Digit n needs n + 1 digits of each operand, and takes time in proportion to n.

part proofs/multiplier

import ../node { Node, rounded }
import ../problem { Problem }
import ../stream { Digit, Stream, digit_bits, radix_power }
import ./products {
  all_are_due, block, column, due, guard_places, head_of, head_part, max_place, narrow, put_off,
  vector_dot, wide,
}
import ./residual { Residual, choose_shift, is_rounded }

// The unread digits of each operand can change the product by up to 2^40 units, and so can the
// products that have been put off.
const error_bits = digit_bits * guard_places + 2

// No product of digits is put off this early, so each prefix is a product of two prefixes, rounded.
pub const max_lead = guard_places - 1

// The shifts that choose_shift can come to, for a product.
type Shift = Int where error_bits + 2 <= it <= error_bits + 7

// Extends out's lead to `count` digits, and returns how many it computed.
pub inline fn lead<count>(x: Node, y: Node, edit out: Node) -> Int fails Problem {
  proved require out.can_reach(count)
  claim succeeds or fails :out_of_range
  claim if succeeds {
    out.has_reached(count, old out) and out.size() <= count
  } else {
    identical(out, old out)
  }

  claim if succeeds and can_lead(x, y, old out, count) { is_lead(x, y, out) }

  given = Int(out.known)
  if given > 0 {
    shift = Shift(out.shift)
    out.extend(given, count, size => product(x, y, size, shift))
  } else {
    // The first estimate ends with this many zeros, and it's quicker to leave them off.
    zeros = digit_bits * (guard_places - 2)
    shift = Shift(choose_shift(x.prefix(2) * y.prefix(2), error_bits - zeros) + zeros)
    out.start(x.exponent + y.exponent + shift - digit_bits * (guard_places + 1), shift)
    out.extend(0, count, size => product(x, y, size, shift))
  }

  proof if can_lead(x, y, old out, count) { rounding_gives_a_lead(x, y, out, old out, count) }
  if x.ends_by(count + 1) and y.ends_by(count + 1) { return end_if_exact(x, y, edit out, given) }
  count - given
}

// Returns total(x, y, size + 1) / 2^shift, rounded, in the fewest bits that will do.
inline fn product(x: Node, y: Node, size: Int, shift: Shift) -> Int {
  proved require 1 <= size <= max_lead
  claim is_rounded(exact_total(x, y, size + 1) - result * (1 << shift), node.Shift(shift))

  dropped = shift - digit_bits * (max_lead - size)
  if size < 3 {
    return rounded(x.prefix(size + 1) * y.prefix(size + 1), dropped)
  }

  rounded(Int((i128(x.prefix(size + 1)) * y.prefix(size + 1)) >> 32), dropped - 32)
}

// Returns how many digits there are after the first `given`.
fn end_if_exact(x: Node, y: Node, edit out: Node, given: Int) -> Int {
  shift = out.shift
  out.end_if_exact(given, (size, prefix) => {
    x.ends_by(size + 1) and y.ends_by(size + 1) and total(x, y, size + 1) == i128(prefix) << shift
  })

  out.size() - given
}

// Returns the product of the digits as far as a place, in the residual's units.
inline fn total(x: Node, y: Node, place: Int) -> i128 { i128(x.prefix(place)) * head(y, place) }

inline fn head(x: Node, place: Int) -> Int { head_part(x.prefix(place), place, guard_places) }

type Head = Int where -(1 << 40) < it < 1 << 40

pub type Multiplier { x_head: Head, y_head: Head, residual: Residual }

// Carries on from out's lead.
pub fn Multiplier.new(x: Node, y: Node, out: Node) -> Multiplier {
  claim if 1 <= out.known <= max_lead { result.carries_on(x, y, out) }

  place = Int(out.known) + 1
  Multiplier {
    x_head: head(x, place),
    y_head: head(y, place),
    residual: Residual.after_lead(total(x, y, place), out),
  }
}

// Does what `run` does, if the product can't come out exact and each operand is either still going
// or no longer than a float. Otherwise it does nothing, and returns false.
pub inline fn Multiplier.run_steadily(
  edit self,
  x: Stream,
  y: Stream,
  edit out: Stream,
  count: Int,
) -> Bool {
  require out.digits.size > guard_places  // So the heads are complete.
  claim if result { out.has_grown_to(count, old out) and not out.is_finished }

  claim result or (identical(self, old self) and identical(out, old out))
  claim @has_scale_of(old self)
  claim if (old self).has_multiplied(x, y, old out) { @has_multiplied(x, y, out) }

  if not (x.is_finished or y.is_finished) {
    shortest_column = out.digits.size + 1 - guard_places
    if count > block or shortest_column < narrow { return false }
    if shortest_column >= wide {
      @run_long<wide>(x.digits, y.digits, edit out, count)
    } else {
      @run_long<narrow>(x.digits, y.digits, edit out, count)
    }
  } else if x.ends_by(short_size) and not y.is_finished {
    run_short(x, @x_head, y.digits, edit @residual, edit out, count)
  } else if y.ends_by(short_size) and not x.is_finished {
    proof products.due_commutes(x, y, out.digits.size + 1)
    run_short(y, @y_head, x.digits, edit @residual, edit out, count)
  } else {
    return false
  }

  true
}

// A float has at most this many digits, so its columns have two products.
const short_size = guard_places + 2

inline fn run_short(
  short: Stream,
  head: Head,
  long: [Digit],
  edit residual: Residual,
  edit out: Stream,
  count: Int,
) {
  spec y = unfinished(long)
  spec was_sound = head == short.prefix(guard_places) and is_left(old residual, short, y, old out)

  require count < long.size, count < max_place
  proved require short.ends_by(short_size) and out.digits.size > guard_places
  claim out.has_grown_to(count, old out) and not out.is_finished
  claim residual.shift == old residual.shift
  claim if was_sound { is_left(residual, short, y, out) }

  (sixth, seventh) = (short.at(guard_places + 1), short.at(guard_places + 2))
  out.extend(count, size => {
    invariant size == out.digits.size + 1 and residual.shift == old residual.shift
    invariant if was_sound { is_left(residual, short, y, out) }

    proof short_step(short, y, size + 1)
    residual.next_digit(long[size] * head + long[size - 1] * sixth + long[size - 2] * seventh)
  })
}

simd fn Multiplier.run_long<lanes>(
  edit self,
  xs: [Digit],
  ys: [Digit],
  edit out: Stream,
  count: Int,
) {
  spec x = unfinished(xs)
  spec y = unfinished(ys)

  require out.digits.size >= guard_places + lanes - 1, count <= block
  require count < xs.size, count < ys.size
  claim out.has_grown_to(count, old out) and not out.is_finished
  claim @has_scale_of(old self)
  claim if (old self).has_multiplied(x, y, old out) { @has_multiplied(x, y, out) }

  out.extend(count, size => {
    invariant size == out.digits.size + 1 and @has_scale_of(old self)
    invariant if (old self).has_multiplied(x, y, old out) { @has_multiplied(x, y, out) }

    proof products.due_grows(x, y, size + 1)
    proof products.slices_shift(xs, ys, guard_places, size, guard_places)
    older = vector_dot<lanes>(xs[guard_places..size], ys[guard_places..size])
    @residual.next_digit(xs[size] * @y_head + ys[size] * @x_head + older)
  })
}

// Gives digits until `out` has `count` of them or is exact.
pub simd fn Multiplier.run(edit self, x: Stream, y: Stream, edit out: Stream, count: Int) {
  claim out.has_grown_to(count, old out)
  claim @has_scale_of(old self)
  claim if (old self).has_multiplied(x, y, old out) { @has_multiplied(x, y, out) }

  while not out.has(count) {
    invariant out.extends(old out)
      and out.digits.size <= max(count, (old out).digits.size)
      and @has_scale_of(old self)
    invariant if (old self).has_multiplied(x, y, old out) { @has_multiplied(x, y, out) }

    // A long pull changes to the short loops once its columns fill a vector. This second call also
    // keeps run_long from being inlined in the pipeline, where it would lose its AVX-512 version.
    if out.digits.size == guard_places + wide and @run_steadily(x, y, edit out, count) { return }

    spec given = out
    place = out.digits.size + 2
    (x_digit, y_digit) = (x.at(place), y.at(place))
    var amount = y_digit * @x_head
    if place <= guard_places {
      @x_head += head_part(x_digit, place, guard_places)
      @y_head += head_part(y_digit, place, guard_places)
    } else {
      amount += column(x.digits, y.digits, place)
    }

    out.push(@residual.next_digit(amount + x_digit * @y_head))
    if @residual.is_zero() and x.ends_by(place) and y.ends_by(place) {
      if all_are_due(x.digits, y.digits, place) { out.finish() }
    }

    proof {
      stream.prefix_stays(out, given, place - 2)
      products.due_grows(x, y, place)
      products.head_grows(x, place, guard_places)
      products.head_grows(y, place, guard_places)
      if place <= max_place { products.little_is_put_off(x, y, place) }
    }
  }
}

// Why a sum's digits are within their errors, whichever path computes them.

part of adder

// The digits of `out` are the total of one more column of x and y, rounded.
pub spec fn is_sum(
  out: Stream,
  x: Stream,
  left: Alignment,
  y: Stream,
  right: Alignment,
  shift: node.Shift,
) -> Bool {
  columns = out.digits.size + 1
  rest = stream_rest(out, x, left, y, right, shift)
  shift >= error_bits + 2
    and x.reaches(columns - left.skip)
    and y.reaches(columns - right.skip)
    and is_rounded(rest, shift)
    and if out.is_finished {
      rest == 0 and x.error(columns - left.skip) == 0 and y.error(columns - right.skip) == 0
    }
}

spec fn stream_rest(
  out: Stream,
  x: Stream,
  left: Alignment,
  y: Stream,
  right: Alignment,
  shift: node.Shift,
) -> Int {
  columns = out.digits.size + 1
  x.prefix(columns - left.skip) * left.weight
    + y.prefix(columns - right.skip) * right.weight
    - out.prefix(out.digits.size) * (1 << shift)
}

// The adder has given `out`, and holds just what's left.
pub spec fn Adder.has_summed(self, x: Stream, y: Stream, skip: Skip, out: Stream) -> Bool {
  (left, right) = (Alignment { skip: 0, weight: @x_weight }, Alignment { skip, weight: @y_weight })
  is_sum(out, x, left, y, right, @residual.shift)
    and @residual.value == stream_rest(out, x, left, y, right, @residual.shift)
}

// Whether it lines up its operands and scales its result in this way.
pub spec fn Adder.is_set_to(self, left: Alignment, right: Alignment, skip: Int, out: Node) -> Bool {
  left.skip == 0
    and right.skip == skip
    and @x_weight == left.weight
    and @y_weight == right.weight
    and @residual.shift == out.shift
}

pub spec fn Adder.has_scale_of(self, other: Adder) -> Bool {
  @x_weight == other.x_weight
    and @y_weight == other.y_weight
    and @residual.shift == other.residual.shift
}

// The same as `is_sum`, for each prefix of a lead.
pub spec fn is_lead(x: Node, y: Node, out: Node) -> Bool {
  opaque

  claim if result { out.has_digits_in_range() }

  out.is_sum() and {
    (left, right) = (Alignment(x, y), Alignment(y, x, sign(out)))
    size = out.size()
    1 <= size <= max_lead
      and has_columns(x, y, size + 1)
      and has_scale(x, y, out)
      and out.has_digits_in_range()
      and (every count in 1..=max_lead {
        count > size or is_rounded(rest(x, left, y, right, out, count), out.shift)
      })
      and if out.is_whole() {
        rest(x, left, y, right, out, size) == 0
          and x.ends_by(left.places(size + 1))
          and y.ends_by(right.places(size + 1))
      }
  }
}

pub spec fn can_lead(x: Node, y: Node, out: Node, count: Int) -> Bool {
  out.is_sum()
    and x.has_digits_in_range()
    and y.has_digits_in_range()
    and has_columns(x, y, count + 1)
    and if out.has_started() { is_lead(x, y, out) }
}

pub spec fn has_columns(x: Node, y: Node, columns: Int) -> Bool {
  x.known >= max(columns - Alignment(x, y).skip, 1)
    and y.known >= max(columns - Alignment(y, x).skip, 1)
}

pub spec fn has_scale(x: Node, y: Node, out: Node) -> Bool {
  out.shift >= error_bits + 2
    and out.exponent == max(x.exponent, y.exponent) + out.shift - 2 * digit_bits
}

spec fn rest(x: Node, left: Alignment, y: Node, right: Alignment, out: Node, count: Int) -> Int {
  require 0 <= count <= lead_size

  left.share(x, count + 1) + right.share(y, count + 1) - out.prefix(count) * (1 << out.shift)
}

pub spec fn Adder.carries_on(
  self,
  x: Node,
  left: Alignment,
  y: Node,
  right: Alignment,
  out: Node,
) -> Bool {
  @is_set_to(left, right, right.skip, out)
    and @residual.value == rest(x, left, y, right, out, out.size().clamp(0, lead_size))
}

proof fn rounding_gives_a_lead(x: Node, y: Node, out: Node, was: Node, count: Int) {
  require can_lead(x, y, was, count), was.can_reach(count), out.has_reached(count, was)
  require 1 <= count <= max_lead, out.known == count, not out.is_whole(), has_scale(x, y, out)
  require was.has_started() or out.prefix(1).abs() <= 255
  require every size in 1..=max_lead {
    size <= was.known
      or size > count
      or is_rounded(rest(x, Alignment(x, y), y, Alignment(y, x, sign(out)), out, size), out.shift)
  }

  claim is_lead(x, y, out)

  (left, right) = (Alignment(x, y), Alignment(y, x, sign(out)))
  prove every size in 1..=max_lead {
    size > count or is_rounded(rest(x, left, y, right, out, size), out.shift)
  }

  prove every size in 2..=max_lead { size > count or out.at(size).abs() <= 255 } by {
    if size <= count { digit_is_in_range(x, left, y, right, out, size) }
  }
}

proof fn digit_is_in_range(
  x: Node,
  left: Alignment,
  y: Node,
  right: Alignment,
  out: Node,
  size: Int,
) {
  require 2 <= size <= max_lead, out.shift >= error_bits + 2
  require x.has_digits_in_range(), x.known >= size + 1 - left.skip
  require y.has_digits_in_range(), y.known >= size + 1 - right.skip
  require is_rounded(rest(x, left, y, right, out, size - 1), out.shift)
  require is_rounded(rest(x, left, y, right, out, size), out.shift)
  claim out.at(size).abs() <= 255

  column_is_small(x, left, size)
  column_is_small(y, right, size)
  residual.digit_is_in_range(
    out.prefix(size - 1),
    out.prefix(size),
    left.share(x, size) + right.share(y, size),
    left.share(x, size + 1) + right.share(y, size + 1),
    out.shift,
  )
}

proof fn column_is_small(x: Node, left: Alignment, columns: Int) {
  require 1 <= columns <= max_lead, x.has_digits_in_range(), x.known >= columns + 1 - left.skip
  claim (left.share(x, columns + 1) - left.share(x, columns) * 256).abs() <= 255 * 256

  place = columns + 1 - left.skip
  if place >= 1 { stream.product_is_within(x.at(place), 255, left.weight, 256) }
}

// A sum is within its error, for any mantissas that its operands' digits allow. Here those are
// a / bottom and b / bottom once they've been moved down by their skips.
pub proof fn sum_is_within(
  out: Stream,
  x: Stream,
  left: Alignment,
  y: Stream,
  right: Alignment,
  shift: node.Shift,
  a: Int,
  b: Int,
  bottom: Int,
) {
  require is_sum(out, x, left, y, right, shift)
  require x.encloses(a * radix_power(left.skip), bottom),
    y.encloses(b * radix_power(right.skip), bottom)
  claim out.encloses((a * left.weight + b * right.weight) * 256, bottom * (1 << shift))

  size = out.digits.size
  share_is_near(x, left, size + 1, a, bottom)
  share_is_near(y, right, size + 1, b, bottom)
  mul_monotonic(left.weight.abs(), 256, x.error(size + 1 - left.skip) * bottom)
  mul_monotonic(right.weight.abs(), 256, y.error(size + 1 - right.skip) * bottom)
  left_over = stream_rest(out, x, left, y, right, shift)
  stream.product_is_within(2 * left_over, 1 << shift, bottom, bottom)
}

pub proof fn share_is_near(x: Stream, left: Alignment, columns: Int, a: Int, bottom: Int) {
  spec place = columns - left.skip

  require columns >= 0, x.reaches(place), x.encloses(a * radix_power(left.skip), bottom)

  claim (a * left.weight * radix_power(columns) - x.prefix(place) * left.weight * bottom).abs()
    <= left.weight.abs() * x.error(place) * bottom

  stream.every_prefix_is_near(x, place, a * radix_power(left.skip), bottom)
  if place >= 0 {
    stream.powers_multiply(left.skip, place)
  } else {
    stream.powers_multiply(columns, -place)
  }

  stream.product_is_within(
    a * radix_power(columns) - x.prefix(place) * bottom,
    x.error(place) * bottom,
    left.weight,
    left.weight.abs(),
  )
}

// What a lead has worked out is what the pipeline carries on from.
pub proof fn lead_is_sum(x: Node, y: Node, out: Node, xs: Stream, ys: Stream, outs: Stream) {
  spec left = Alignment(x, y)
  spec right = Alignment(y, x, sign(out))

  require is_lead(x, y, out), out.is_valid(), x.is_lead_of(xs), y.is_lead_of(ys), out.matches(outs)

  claim is_sum(outs, xs, left, ys, right, out.shift)
    and is_sum(outs, ys, right, xs, left, out.shift)
  claim every unit: Adder {
    (if unit.carries_on(x, left, y, right, out) { unit.has_summed(xs, ys, right.skip, outs) })
      and if unit.carries_on(y, right, x, left, out) { unit.has_summed(ys, xs, left.skip, outs) }
  }

  node.lead_has_prefixes(x, xs)
  node.lead_has_prefixes(y, ys)
  node.lead_has_prefixes(out, outs)
  prove outs.digits.size == out.size()
  prove left.share(x, out.size() + 1) == xs.prefix(out.size() + 1 - left.skip) * left.weight
  prove right.share(y, out.size() + 1) == ys.prefix(out.size() + 1 - right.skip) * right.weight
}

pub proof fn lead_stays(x: Node, y: Node, was_x: Node, was_y: Node, out: Node) {
  require is_lead(was_x, was_y, out), x.continues(was_x), y.continues(was_y)
  claim is_lead(x, y, out)
}

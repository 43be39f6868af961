// Why a quotient's digits are within their errors, in the node and in the pipeline.

part of divider

// The digits of `out` leave a residual of at most half of y's head.
pub spec fn is_quotient(out: Stream, x: Stream, y: Stream, x_weight: Int) -> Bool {
  place = out.digits.size + 1
  rest = stream_rest(out, x, y, x_weight)
  0 < x_weight <= 1 << 43
    and 2 <= place <= max_place
    and x.reaches(place)
    and y.reaches(place)
    and y.digit(1).abs() > 64
    and 2 * rest.abs() <= head_of(y, place, guard_places + 1).abs()
    and if out.is_finished {
      rest == 0 and put_off(out, y, place) == 0 and x.error(place) == 0 and y.error(place) == 0
    }
}

spec fn stream_rest(out: Stream, x: Stream, y: Stream, x_weight: Int) -> Int {
  x.prefix(out.digits.size + 1) * x_weight - due(out, y, out.digits.size + 1)
}

// The divider has given `out`, and holds just what's left.
pub spec fn Divider.has_divided(self, x: Stream, y: Stream, out: Stream) -> Bool {
  is_quotient(out, x, y, @x_weight)
    and @residual == stream_rest(out, x, y, @x_weight)
    and @y_head == head_of(y, out.digits.size + 1, guard_places + 1)
    and @quotient_head == head_of(out, out.digits.size + 1, guard_places)
}

// The same as `is_quotient`, for each prefix of a lead.
pub spec fn is_lead(x: Node, y: Node, out: Node) -> Bool {
  opaque

  claim if result { out.has_digits_in_range() }

  size = out.size()
  1 <= size <= max_lead
    and x.known > size
    and y.known > size
    and y.prefix(1).abs() > 64
    and has_scale(x, y, out)
    and out.has_digits_in_range()
    and (every count in 1..=max_lead { count > size or is_nearest(x, y, out, count) })
    and if out.is_whole() {
      rest(x, y, out, size) == 0 and x.ends_by(size + 1) and y.ends_by(size + 1)
    }
}

pub spec fn can_lead(x: Node, y: Node, out: Node, count: Int) -> Bool {
  out.kind == :divide
    and x.has_digits_in_range()
    and y.has_digits_in_range()
    and x.known > count
    and y.known > count
    and if out.has_started() { is_lead(x, y, out) }
}

pub spec fn has_scale(x: Node, y: Node, out: Node) -> Bool {
  out.shift <= 11 and out.exponent == x.exponent - y.exponent + digit_bits - out.shift
}

pub spec fn weight_of(out: Node) -> Int { (1 << 32) * (1 << out.shift) }

spec fn exact_dividend(x: Node, count: Int, shift: node.Shift) -> Int {
  require 1 <= count <= max_lead

  x.prefix(count + 1) * (1 << shift) * radix_power(count - 1)
}

spec fn rest(x: Node, y: Node, out: Node, count: Int) -> Int {
  require 1 <= count <= max_lead

  exact_dividend(x, count, out.shift) - out.prefix(count) * y.prefix(count + 1)
}

spec fn is_nearest(x: Node, y: Node, out: Node, count: Int) -> Bool {
  require 1 <= count <= max_lead

  2 * rest(x, y, out, count).abs() <= y.prefix(count + 1).abs()
}

pub spec fn Divider.carries_on(self, x: Node, y: Node, out: Node) -> Bool {
  require 1 <= out.known <= max_lead

  padding = radix_power(guard_places - out.known)
  @x_weight == weight_of(out)
    and @y_head == y.prefix(out.known + 1) * padding
    and @quotient_head == out.prefix(out.known) * padding
    and @residual == x.prefix(out.known + 1) * @x_weight - out.prefix(out.known) * @y_head
}

// `largest` is at least x / y, in units of 2^-16.
proof fn first_digit_is_in_range(x: Int, y: Int, largest: Int, scale: Int) {
  claim if -3 <= scale <= 7
      and y.abs() > 1
      and (x.abs() + 1) * (1 << 16) <= largest * (y.abs() - 1)
      and 4 * largest <= 3 << (scale + 16) {
    (x * (1 << (digit_bits - scale))).abs() <= 192 * y.abs()
  }

  if -3 <= scale <= 7 and y.abs() > 1 and 4 * largest <= 3 << (scale + 16) {
    mul_monotonic(4 * largest, 3 << (scale + 16), y.abs() - 1)
  }
}

proof fn rounding_gives_a_lead(x: Node, y: Node, out: Node, was: Node, count: Int) {
  require can_lead(x, y, was, count), was.can_reach(count), out.has_reached(count, was)
  require 1 <= count <= max_lead, out.known == count, not out.is_whole(), has_scale(x, y, out)
  require y.prefix(1).abs() > 64
  require was.has_started() or (x.prefix(2) * (1 << out.shift)).abs() <= 192 * y.prefix(2).abs()
  require every size in 1..=max_lead {
    size <= was.known or size > count or is_nearest(x, y, out, size)
  }

  claim is_lead(x, y, out)

  if not was.has_started() {
    stream.quotient_is_within(out.prefix(1), 193, y.prefix(2).abs())
  }

  if count >= 2 { digit_is_in_range(x, y, out, 2) }
  if count >= 3 { digit_is_in_range(x, y, out, 3) }
}

proof fn digit_is_in_range(x: Node, y: Node, out: Node, size: Int) {
  require 2 <= size <= max_lead, out.shift <= 11, y.prefix(1).abs() > 64
  require x.has_digits_in_range(), x.known > size, y.has_digits_in_range(), y.known > size
  require out.prefix(size - 1).abs() < radix_power(size - 1)
  require is_nearest(x, y, out, size - 1), is_nearest(x, y, out, size)
  claim out.at(size).abs() <= 255

  stream.small_powers()
  power = radix_power(size - 1)
  divisor = y.prefix(size + 1)
  stream.product_is_within(y.at(size + 1), 255, out.prefix(size - 1), power)
  stream.product_is_within(x.at(size + 1), 255, 1 << out.shift, 1 << 11)

  // A digit times the divisor is the last residual, less the new one, plus what was just read.
  prove out.at(size) * divisor
    == 65_536 * rest(x, y, out, size - 1)
      - rest(x, y, out, size)
      + x.at(size + 1) * (1 << out.shift) * power
      - 256 * (y.at(size + 1) * out.prefix(size - 1))

  stream.quotient_is_within(out.at(size), 255, divisor.abs())
}

// What a lead has worked out is what the pipeline carries on from.
pub proof fn lead_is_quotient(x: Node, y: Node, out: Node, xs: Stream, ys: Stream, outs: Stream) {
  require is_lead(x, y, out), out.is_valid(), x.is_lead_of(xs), y.is_lead_of(ys), out.matches(outs)
  claim is_quotient(outs, xs, ys, weight_of(out))
  claim every unit: Divider {
    if not out.is_whole() and unit.carries_on(x, y, out) { unit.has_divided(xs, ys, outs) }
  }

  size = out.size()
  node.lead_has_prefixes(x, xs)
  node.lead_has_prefixes(y, ys)
  products.due_at_first(outs, ys, size + 1)
  stream.powers_multiply(size + 1, guard_places - size - 1)
  stream.small_powers()
  prove outs.digits.size == size and outs.prefix(size + 1) == out.prefix(size) * 256
  prove stream_rest(outs, xs, ys, weight_of(out))
    == rest(x, y, out, size) * radix_power(guard_places - size)
}

proof fn step_divides(
  unit: Divider,
  was: Divider,
  x: Stream,
  y: Stream,
  out: Stream,
  given: Stream,
) {
  spec place = given.digits.size + 2
  spec digit = out.digit(place - 1)

  require was.has_divided(x, y, given), unit.x_weight == was.x_weight, place <= max_place
  require out.continues(given), out.digits.size == place - 1, x.reaches(place), y.reaches(place)
  require unit.y_head
    == was.y_head + if place <= 6 { y.digit(place) * radix_power(6 - place) } else { 0 }
  require unit.quotient_head
    == was.quotient_head + if place <= 6 { digit * radix_power(6 - place) } else { 0 }
  require unit.residual
    == was.residual * radix
      + x.digit(place) * was.x_weight
      - y.digit(place) * was.quotient_head
      - products.column_of(given.digits, y.digits, place)
      - digit * unit.y_head
  require 2 * unit.residual.abs() <= unit.y_head.abs()
  require if out.is_finished {
    unit.residual == 0
      and x.error(place) == 0
      and y.error(place) == 0
      and products.none_put_off(out.digits, y.digits, place)
  }

  claim unit.has_divided(x, y, out)

  products.due_grows(given, y, place)
  products.due_gains_digit(out, given, y, place)
  products.head_grows(y, place, guard_places + 1)
  products.head_gains_digit(out, given, guard_places)
  products.little_is_put_off(out, y, place)
  prove unit.y_head == head_of(y, place, guard_places + 1)
  prove unit.residual == stream_rest(out, x, y, unit.x_weight)
}

// A quotient is within its error, for any mantissas a / c and b / d that its operands' digits
// allow. Those don't allow a divisor of 0.
pub proof fn quotient_is_within(
  out: Stream,
  x: Stream,
  y: Stream,
  x_weight: Int,
  a: Int,
  c: Int,
  b: Int,
  d: Int,
) {
  require is_quotient(out, x, y, x_weight), x.encloses(a, c), y.encloses(b, d)
  claim b != 0 and out.encloses(a * d * x_weight * b.sign(), c * b.abs() * (1 << 40))

  size = out.digits.size
  place = size + 1
  (power, error) = (radix_power(place), out.error(size))
  (quotient, head, left_over) =
    (out.prefix(place), head_of(y, place, 6), stream_rest(out, x, y, x_weight))
  stream.every_prefix_is_near(x, place, a, c)
  stream.every_prefix_is_near(y, place, b, d)
  stream.scaled_is_large(y, b, d)
  stream.prefix_is_small(out, place)
  products.little_is_put_off(out, y, place)
  products.head_is_near(y, place, b, d)
  prove power == radix_power(size) * 256 and quotient == out.prefix(size) * 256

  // Each term is one source of error, in the residual's units times c * d * power.
  from_x = (a * power - x.prefix(place) * c) * x_weight * d * power
  from_y = (b * power - y.prefix(place) * d) * quotient * c * (1 << 40)
  off = a * d * x_weight * power - quotient * b * c * (1 << 40)
  prove off * power == from_x - from_y + (left_over * power - put_off(out, y, place)) * (c * d)
  errors_add_up(
    off,
    power,
    c,
    d,
    a * power - x.prefix(place) * c,
    x_weight,
    b * power - y.prefix(place) * d,
    quotient,
    left_over,
    put_off(out, y, place),
    head,
    b,
    error,
  )
}

proof fn errors_add_up(
  off: Int,
  power: Int,
  c: Int,
  d: Int,
  x_off: Int,
  x_weight: Int,
  y_off: Int,
  quotient: Int,
  residual: Int,
  lost: Int,
  head: Int,
  b: Int,
  error: Int,
) {
  require power > 0, c > 0, d > 0, 0 <= error <= 1, 0 < x_weight <= 1 << 43, quotient.abs() < power
  require x_off.abs() <= error * c,
    y_off.abs() <= error * d,
    lost.abs() <= error * (1 << 40) * power
  require 2 * residual.abs() <= error * head.abs()
  require 4 * b.abs() >= d, (b * (1 << 48) - head * d).abs() <= (1 << 32) * d
  require off * power
    == x_off * x_weight * d * power
      - y_off * quotient * c * (1 << 40)
      + (residual * power - lost) * (c * d)
  claim off.abs() <= error * (1 << 48) * (b.abs() * c)

  if error == 1 {
    stream.product_is_within(x_off * x_weight, c * (1 << 43), d * power, d * power)
    stream.product_is_within(y_off, d, quotient, power)
    stream.quotient_is_within(off - residual * (c * d), 10 * (1 << 40) * (c * d), power)
    stream.product_is_within(2 * residual, head.abs(), d, d)
    prove (residual * d).abs() + 10 * (1 << 40) * d <= (1 << 48) * b.abs()
  }
}

pub proof fn quotient_stays(
  unit: Divider,
  x: Stream,
  y: Stream,
  was_x: Stream,
  was_y: Stream,
  out: Stream,
) {
  require unit.has_divided(was_x, was_y, out), x.continues(was_x), y.continues(was_y)
  claim unit.has_divided(x, y, out)

  place = out.digits.size + 1
  stream.prefix_stays(x, was_x, place)
  products.due_stays(out, y, out, was_y, place)
}

pub proof fn lead_stays(x: Node, y: Node, was_x: Node, was_y: Node, out: Node) {
  require is_lead(was_x, was_y, out), x.continues(was_x), y.continues(was_y)
  claim is_lead(x, y, out)
}

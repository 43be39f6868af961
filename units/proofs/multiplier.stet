// Why a product's digits are within their errors, whichever path computes them.

part of multiplier

// The digits of `out` are the products that are due at the next place, rounded.
pub spec fn is_product(out: Stream, x: Stream, y: Stream, shift: node.Shift) -> Bool {
  place = out.digits.size + 1
  shift >= error_bits + 2
    and place <= max_place
    and x.reaches(place)
    and y.reaches(place)
    and is_rounded(stream_rest(out, x, y, shift), shift)
    and if out.is_finished {
      stream_rest(out, x, y, shift) == 0
        and put_off(x, y, place) == 0
        and x.error(place) == 0
        and y.error(place) == 0
    }
}

spec fn stream_rest(out: Stream, x: Stream, y: Stream, shift: node.Shift) -> Int {
  due(x, y, out.digits.size + 1) - out.prefix(out.digits.size) * (1 << shift)
}

spec fn is_left(residual: Residual, x: Stream, y: Stream, out: Stream) -> Bool {
  is_product(out, x, y, residual.shift) and residual.value == stream_rest(out, x, y, residual.shift)
}

// The multiplier has given `out`, and holds just what's left.
pub spec fn Multiplier.has_multiplied(self, x: Stream, y: Stream, out: Stream) -> Bool {
  is_left(@residual, x, y, out)
    and @x_head == head_of(x, out.digits.size + 1, guard_places)
    and @y_head == head_of(y, out.digits.size + 1, guard_places)
}

pub spec fn Multiplier.shift(self) -> node.Shift { @residual.shift }

spec fn Multiplier.has_scale_of(self, other: Multiplier) -> Bool { @shift() == other.shift() }

spec fn unfinished(digits: [Digit]) -> Stream { Stream.of(digits, is_finished: false) }

// The same as `is_product`, for each prefix of a lead.
pub spec fn is_lead(x: Node, y: Node, out: Node) -> Bool {
  opaque

  claim if result { out.has_digits_in_range() }

  size = out.size()
  1 <= size <= max_lead
    and x.known > size
    and y.known > size
    and has_scale(x, y, out)
    and out.has_digits_in_range()
    and (every count in 1..=max_lead {
      count > size or is_rounded(rest(x, y, out, count), out.shift)
    })
    and if out.is_whole() {
      rest(x, y, out, size) == 0 and x.ends_by(size + 1) and y.ends_by(size + 1)
    }
}

pub spec fn can_lead(x: Node, y: Node, out: Node, count: Int) -> Bool {
  out.kind == :multiply
    and x.has_digits_in_range()
    and y.has_digits_in_range()
    and x.known > count
    and y.known > count
    and if out.has_started() { is_lead(x, y, out) }
}

pub spec fn has_scale(x: Node, y: Node, out: Node) -> Bool {
  out.shift >= error_bits + 2 and out.exponent == x.exponent + y.exponent + out.shift - 48
}

spec fn exact_total(x: Node, y: Node, place: Int) -> Int {
  require 1 <= place <= guard_places

  x.prefix(place) * y.prefix(place) * radix_power(guard_places - place)
}

spec fn rest(x: Node, y: Node, out: Node, count: Int) -> Int {
  require 0 <= count <= max_lead

  exact_total(x, y, count + 1) - out.prefix(count) * (1 << out.shift)
}

pub spec fn Multiplier.carries_on(self, x: Node, y: Node, out: Node) -> Bool {
  require out.known <= max_lead

  place = out.known + 1
  @x_head == x.prefix(place) * radix_power(guard_places - place)
    and @y_head == y.prefix(place) * radix_power(guard_places - place)
    and @residual.shift == out.shift
    and @residual.value == rest(x, y, out, out.known)
}

proof fn rounding_gives_a_lead(x: Node, y: Node, out: Node, was: Node, count: Int) {
  require can_lead(x, y, was, count), was.can_reach(count), out.has_reached(count, was)
  require 1 <= count <= max_lead, out.known == count, not out.is_whole(), has_scale(x, y, out)
  require was.has_started() or out.prefix(1).abs() <= 255
  require every size in 1..=max_lead {
    size <= was.known or size > count or is_rounded(rest(x, y, out, size), out.shift)
  }

  claim is_lead(x, y, out)

  prove every size in 1..=max_lead { size > count or is_rounded(rest(x, y, out, size), out.shift) }
  prove every size in 2..=max_lead { size > count or out.at(size).abs() <= 255 } by {
    if size <= count { digit_is_in_range(x, y, out, size) }
  }
}

proof fn digit_is_in_range(x: Node, y: Node, out: Node, size: Int) {
  require 2 <= size <= max_lead, out.shift >= error_bits + 2
  require x.has_digits_in_range(), x.known > size, y.has_digits_in_range(), y.known > size
  require is_rounded(rest(x, y, out, size - 1), out.shift),
    is_rounded(rest(x, y, out, size), out.shift)
  claim out.at(size).abs() <= 255

  node.lead_is_small(x, size)
  node.lead_is_small(y, size + 1)
  stream.product_is_within(y.at(size + 1), 255, x.prefix(size), radix_power(size))
  stream.product_is_within(x.at(size + 1), 255, y.prefix(size + 1), radix_power(size + 1))
  prove (exact_total(x, y, size + 1) - exact_total(x, y, size) * 256).abs() <= 1 << 49

  residual.digit_is_in_range(
    out.prefix(size - 1),
    out.prefix(size),
    exact_total(x, y, size),
    exact_total(x, y, size + 1),
    out.shift,
  )
}

// What a lead has worked out is what the pipeline carries on from.
pub proof fn lead_is_product(x: Node, y: Node, out: Node, xs: Stream, ys: Stream, outs: Stream) {
  require is_lead(x, y, out), out.is_valid(), x.is_lead_of(xs), y.is_lead_of(ys), out.matches(outs)
  claim is_product(outs, xs, ys, out.shift)
  claim every unit: Multiplier {
    if not out.is_whole() and unit.carries_on(x, y, out) { unit.has_multiplied(xs, ys, outs) }
  }

  place = out.size() + 1
  node.lead_has_prefixes(x, xs)
  node.lead_has_prefixes(y, ys)
  node.lead_has_prefixes(out, outs)
  products.due_at_first(xs, ys, place)
  prove due(xs, ys, place) == exact_total(x, y, place)
}

// A float's seven digits leave two products in each column.
proof fn short_step(short: Stream, long: Stream, place: Int) {
  require short.ends_by(short_size), place > short_size
  claim due(short, long, place)
    == due(short, long, place - 1) * 256
      + long.digit(place) * short.prefix(guard_places)
      + long.digit(place - 1) * short.digit(guard_places + 1)
      + long.digit(place - 2) * short.digit(guard_places + 2)

  products.due_grows(short, long, place)
  products.zeros_add_nothing(short.digits, long.digits, place + guard_places, short_size, place - 1)
}

// A product is within its error, for any mantissas a / c and b / d that its operands' digits allow.
pub proof fn product_is_within(
  out: Stream,
  x: Stream,
  y: Stream,
  shift: node.Shift,
  a: Int,
  c: Int,
  b: Int,
  d: Int,
) {
  require is_product(out, x, y, shift), x.encloses(a, c), y.encloses(b, d)
  claim out.encloses(a * b * (1 << 48), c * d * (1 << shift))

  place = out.digits.size + 1
  (power, error) = (radix_power(place), out.error(out.digits.size))
  stream.every_prefix_is_near(x, place, a, c)
  stream.every_prefix_is_near(y, place, b, d)
  stream.prefix_is_small(x, place)
  products.little_is_put_off(x, y, place)
  unread_digits_add_little(
    x.prefix(place),
    y.prefix(place),
    a * power,
    c,
    b * power,
    d,
    power,
    error,
  )
  errors_add_up(
    a * b * power,
    c * d,
    power,
    x.prefix(place) * y.prefix(place),
    due(x, y, place),
    out.prefix(out.digits.size),
    1 << shift,
    error,
  )
}

proof fn unread_digits_add_little(
  x: Int,
  y: Int,
  a: Int,
  c: Int,
  b: Int,
  d: Int,
  power: Int,
  error: Int,
) {
  require c > 0, d > 0, 0 <= error <= 1, x.abs() < power, y.abs() < power
  require (a - x * c).abs() <= error * c, (b - y * d).abs() <= error * d
  claim (a * b - x * y * (c * d)).abs() <= 2 * error * power * (c * d)

  stream.product_is_within(a - x * c, error * c, b, power * d)
  stream.product_is_within(b - y * d, error * d, x * c, power * c)
}

proof fn errors_add_up(
  top: Int,
  bottom: Int,
  power: Int,
  read: Int,
  total: Int,
  prefix: Int,
  unit: Int,
  error: Int,
) {
  require bottom > 0, power > 0, 0 <= error <= 1, unit >= 1 << 44
  require (top * power - read * bottom).abs() <= 2 * error * power * bottom
  require (read * (1 << 40) - total * power).abs() <= error * (1 << 40) * power
  require 2 * (total - prefix * unit).abs() <= error * unit
  claim (top * (1 << 40) - prefix * unit * bottom).abs() <= error * unit * bottom

  stream.quotient_is_within(top * (1 << 40) - total * bottom, 3 * error * (1 << 40) * bottom, power)
}

pub proof fn product_stays(
  unit: Multiplier,
  x: Stream,
  y: Stream,
  was_x: Stream,
  was_y: Stream,
  out: Stream,
) {
  require unit.has_multiplied(was_x, was_y, out), x.continues(was_x), y.continues(was_y)
  claim unit.has_multiplied(x, y, out)

  place = out.digits.size + 1
  stream.prefix_stays(x, was_x, place)
  stream.prefix_stays(y, was_y, place)  // The same goes for both factors.
  products.due_stays(x, y, was_x, was_y, place)
}

pub proof fn lead_stays(x: Node, y: Node, was_x: Node, was_y: Node, out: Node) {
  require is_lead(was_x, was_y, out), x.continues(was_x), y.continues(was_y)
  claim is_lead(x, y, out)
}

// Why a square root's digits are within their errors.

part of square_root

// The digits of `out` leave a residual of at most one and a half times their own head.
pub spec fn is_root(out: Stream, x: Stream, x_weight: Int) -> Bool {
  place = out.digits.size + 1
  (rest, head) = (stream_rest(out, x, x_weight), head_of(out, place, guard_places + 1))
  0 < x_weight <= 1 << 39
    and 2 <= place <= max_place
    and x.reaches(place)
    and x.digit(1) > 64
    and head >= 63 << 40
    and 2 * rest.abs() <= 3 * head
    and if out.is_finished {
      rest == 0 and put_off(out, out, place) == 0 and x.error(place) == 0
    }
}

spec fn stream_rest(out: Stream, x: Stream, x_weight: Int) -> Int {
  x.prefix(out.digits.size + 1) * x_weight - due(out, out, out.digits.size + 1)
}

// The unit has given `out`, holds just what's left, and has an estimate that's near those digits.
pub spec fn SquareRoot.has_rooted(self, x: Stream, out: Stream) -> Bool {
  size = out.digits.size
  x.reaches(2)
    and x.digit(1) > 64
    and @estimates(x.prefix(2))
    and @residual == stream_rest(out, x, @x_weight)
    and @head == head_of(out, size + 1, guard_places + 1)
    and (if size == 0 { not out.is_finished } else { is_root(out, x, @x_weight) })
    and (if size == 1 { (@estimate - @head).abs() <= (1 << 39) + (1 << 26) })
    and (if size >= 2 { (@estimate - out.prefix(2) * (1 << 32)).abs() <= 1 << 34 })
}

// The estimate is the root of x's first two digits, rounded down to three places.
spec fn SquareRoot.estimates(self, x: Int) -> Bool {
  above = @estimate + (1 << 24)
  (@x_weight == 1 << 38 or @x_weight == 1 << 39)
    and 1 << 46 <= @estimate <= 1 << 48
    and @estimate * @estimate <= x * @x_weight * (1 << 40) < above * above
}

pub spec fn has_scale(x: Node, out: Node, x_weight: Int) -> Bool {
  (out.shift == 1 or out.shift == 2)
    and 2 * out.exponent == x.exponent + out.shift
    and x_weight * (1 << out.shift) == 1 << 40
}

pub spec fn SquareRoot.starts_from(self, x: Node) -> Bool {
  x.prefix(1) > 64
    and @head == 0
    and @residual == x.prefix(1) * @x_weight
    and if x.known >= 2 and x.has_digits_in_range() { @estimates(x.prefix(2)) }
}

pub proof fn start_is_root(unit: SquareRoot, x: Node, xs: Stream, out: Stream) {
  require unit.starts_from(x), x.known >= 2, x.has_digits_in_range(), x.is_lead_of(xs)
  require out.digits.is_empty(), not out.is_finished
  claim unit.has_rooted(xs, out)
}

proof fn step_roots(unit: SquareRoot, was: SquareRoot, x: Stream, out: Stream, given: Stream) {
  spec place = given.digits.size + 2
  spec digit = out.digit(place - 1)
  spec raised = was.residual * radix
    + x.digit(place) * was.x_weight
    - products.column_of(given.digits, given.digits, place)
  spec off = raised - digit * (was.estimate + was.head)

  require was.has_rooted(x, given), unit.x_weight == was.x_weight, unit.estimate == was.estimate
  require out.continues(given), out.digits.size == place - 1, x.reaches(place), place <= max_place
  require 2 * off.abs() <= (was.estimate + was.head).abs()
  require unit.head == was.head + if place <= 7 { digit * radix_power(7 - place) } else { 0 }
  require unit.residual == raised - digit * (was.head + unit.head)
  require if out.is_finished {
    unit.residual == 0
      and x.error(place) == 0
      and products.none_put_off(out.digits, out.digits, place)
  }

  claim unit.has_rooted(x, out)

  stream.small_powers()
  products.head_gains_digit(out, given, guard_places + 1)
  products.little_is_put_off(out, out, place)
  prove unit.head == head_of(out, place, guard_places + 1)
  prove unit.residual == stream_rest(out, x, unit.x_weight) by { square_gains_digit(out, given) }
  prove unit.residual == off + digit * (unit.estimate - unit.head)
  if place == 2 {
    prove raised == x.prefix(2) * was.x_weight and was.head == 0 by {
      products.due_at_first(given, given, 1)
    }

    first_digit_is_near(unit.estimate, raised, digit)
    stream.product_is_within(digit, digit, unit.estimate - unit.head, (1 << 39) + (1 << 26))
  } else {
    if place == 3 {
      prove was.residual * (1 << 40)
          == x.prefix(2) * was.x_weight * (1 << 40) - was.head * was.head by {
        products.due_at_first(given, given, 2)
      }

      second_digit_is_near(
        unit.estimate,
        x.prefix(2) * was.x_weight,
        was.head,
        raised,
        x.digit(3) * was.x_weight,
        digit,
      )
    } else {
      stream.prefix_stays(out, given, 2)
      head_is_near_two_digits(given, place - 1)
    }

    head_is_near_two_digits(out, place)
    stream.product_is_within(digit, 255, unit.estimate - unit.head, 1 << 35)
  }
}

proof fn square_gains_digit(out: Stream, given: Stream) {
  spec place = given.digits.size + 2

  require out.continues(given), out.digits.size == place - 1

  claim due(out, out, place)
    == due(given, given, place - 1) * radix
      + products.column_of(given.digits, given.digits, place)
      + out.digit(place - 1) * (head_of(given, place, 6) + head_of(out, place, 6))

  products.due_grows(given, given, place)
  products.due_gains_digit(out, given, given, place)
  products.due_commutes(out, given, place)
  products.due_gains_digit(out, given, out, place)
}

proof fn first_digit_is_near(estimate: Int, x: Int, digit: Int) {
  require estimate >= 1 << 46, 2 * (x - digit * estimate).abs() <= estimate
  require estimate * estimate <= x * (1 << 40) < (estimate + (1 << 24)) * (estimate + (1 << 24))
  claim (estimate - digit * (1 << 40)).abs() <= (1 << 39) + (1 << 26)
}

proof fn second_digit_is_near(
  estimate: Int,
  x: Int,
  head: Int,
  raised: Int,
  added: Int,
  digit: Int,
) {
  require estimate >= 1 << 46, head >= 0, added.abs() <= 1 << 47
  require estimate * estimate <= x * (1 << 40) < (estimate + (1 << 24)) * (estimate + (1 << 24))
  require (raised - added) * (1 << 32) == x * (1 << 40) - head * head
  require 2 * (raised - digit * (estimate + head)).abs() <= estimate + head
  claim (estimate - head - digit * (1 << 32)).abs() <= 1 << 34
}

proof fn head_is_near_two_digits(x: Stream, read: Int) {
  require read >= 2
  claim (head_of(x, read, 6) - x.prefix(2) * (1 << 32)).abs() <= 1 << 32

  place = min(read, 6)
  stream.prefixes_nest(x, 2, place)
}

// A root is within its error, for any mantissa a / c that its operand's digits allow. Those only
// allow one that's above 0.
pub proof fn root_is_within(out: Stream, x: Stream, x_weight: Int, a: Int, c: Int) {
  require is_root(out, x, x_weight), x.encloses(a, c)
  claim a > 0 and out.encloses_root(a * x_weight, c * (1 << 40))

  size = out.digits.size
  (power, root, head) = (radix_power(size), out.prefix(size), head_of(out, size + 1, 6))
  stream.scaled_is_large(x, a, c)
  stream.every_prefix_is_near(x, size + 1, a, c)
  products.little_is_put_off(out, out, size + 1)
  head_is_near_prefix(out)
  off = a * x_weight * power * power - root * root * (1 << 40) * c
  (x_off, left_over) = (a * power * 256 - x.prefix(size + 1) * c, stream_rest(out, x, x_weight))

  // The square is off by x's unread digits, the residual and the products that are put off.
  prove off * 65_536
    == 256 * power * (x_off * x_weight + left_over * c) - put_off(out, out, size + 1) * c
  errors_add_up(
    off,
    power,
    c,
    x_off,
    x_weight,
    left_over,
    put_off(out, out, size + 1),
    head,
    root,
    out.error(size),
  )
}

proof fn head_is_near_prefix(out: Stream) {
  spec size = out.digits.size

  require size >= 1

  claim (out.prefix(size) * (1 << 48) - head_of(out, size + 1, 6) * radix_power(size)).abs()
    <= (1 << 32) * radix_power(size)

  if size >= 2 {
    products.head_is_near(out, size, out.prefix(size), radix_power(size))
  }
}

proof fn errors_add_up(
  off: Int,
  power: Int,
  c: Int,
  x_off: Int,
  x_weight: Int,
  residual: Int,
  lost: Int,
  head: Int,
  root: Int,
  error: Int,
) {
  require power >= 256, c > 0, 0 <= error <= 1, 0 < x_weight <= 1 << 39, head >= 63 << 40
  require x_off.abs() <= error * c,
    lost.abs() <= error * (1 << 48) * power,
    2 * residual.abs() <= 3 * error * head
  require (root * (1 << 48) - head * power).abs() <= (1 << 32) * power
  require off * 65_536 == 256 * power * (x_off * x_weight + residual * c) - lost * c
  claim root >= 1 and off.abs() <= error * (2 * root - 1) * (1 << 40) * c

  if error == 1 {
    stream.product_is_within(
      2 * (x_off * x_weight + residual * c),
      ((1 << 40) + 3 * head) * c,
      power,
      power,
    )
    stream.product_is_within(lost, (1 << 48) * power, c, c)
  }
}

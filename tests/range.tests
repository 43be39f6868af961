// README.md's rule on steps that are out of range, with each of its exceptions.
import ../msdf { Calculator, Number }

// Returns a step whose exponent is too high, or too low.
fn beyond(edit math: Calculator) -> Number {
  t = math.from_digits([255], each(1 << 60, -(1 << 60)))
  math.multiply(t, t)
}

fn cancelled(edit math: Calculator) -> Number { math.subtract(math.int(1), math.int(1)) }

fn is_zero(edit math: Calculator, x: Number) -> Bool {
  text = math.to_decimal(x, 0, 32)
  text.is_certain() and text.low == "0"
}

test "a step that's out of range fails whatever uses it, even if that has a value in range" {
  var math = Calculator()
  (s, zero) = (beyond(edit math), math.int(0))
  users = [
    s,
    math.add(s, zero),
    math.add(zero, s),
    math.add(math.int(1), s),
    math.subtract(s, s),
    math.multiply(s, cancelled(edit math)),
    math.multiply(cancelled(edit math), s),
  ]

  for x in users { expect math.to_decimal(x, 0, 32) fails :out_of_range }
  expect math.divide(zero, s, 32) fails :out_of_range
  expect math.sqrt(s, 32) fails :out_of_range
  expect math.rescale(s, 32) fails :out_of_range
}

test "a step that's out of range, times the constant 0, is 0, however that was made" {
  var math = Calculator()
  (s, zero) = (beyond(edit math), math.int(0))
  zeros = [
    zero,
    math.float(-0.0),
    math.decimal("0.0e5"),
    math.from_digits([0, 0], 9),
    math.negate(zero),
    math.add(zero, zero),
    math.subtract(zero, zero),
    math.multiply(zero, math.int(3)),
    math.divide(zero, math.int(3), 32),
    math.sqrt(cancelled(edit math), 32),
  ]

  for x in zeros {
    for product in [math.multiply(s, x), math.multiply(x, s)] { expect is_zero(edit math, product) }
  }
}

test "a divisor's rescaling is a step, which the constant 0 doesn't need" {
  var math = Calculator()
  tiny = math.from_digits([1], -(1 << 60))
  expect math.sign(math.divide(tiny, tiny, 32), 32) fails :out_of_range
  quotient = math.divide(math.int(0), tiny, 32)
  expect is_zero(edit math, quotient)
}

test "a Number that's only compared with itself takes no digits, and so can't fail" {
  var math = Calculator()
  s = beyond(edit math)
  expect math.compare(s, math.add(s, math.int(0)), 32) == :undecided
  expect math.least([s, s], 100) == [0, 1]
  expect math.least_first([s, s], 1, 32) == [[0, 1]]
  expect math.digits_known(s) == 0

  expect math.sign(s, 32) fails :out_of_range
  expect math.least([math.int(1), s], 32) fails :out_of_range
}

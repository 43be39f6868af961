import random
import ../msdf { Calculator }
import ../test/support/samples
import ./helpers { awkward, expect_prefix, expect_prefixes, known_digits }
import ./reference

test "quotients of awkward digits are within their errors" {
  var rng = random.new(7)
  for _ in 0..1000 {
    var calculator = Calculator()
    x = awkward(edit calculator, edit rng, rng.between(1, 16))
    y = awkward(edit calculator, edit rng, rng.between(1, 16))
    if y.truth.is_zero() {
      expect calculator.divide(x.number, y.number, 16) fails :near_zero
    } else {
      quotient = calculator.divide(x.number, y.number, 16)
      expect_prefixes(edit calculator, quotient, x.truth.divide(y.truth), 24)
    }
  }
}

test "a quotient by the smallest scaled divisor is within its errors, whatever unread digits hide" {
  var calculator = Calculator()
  tail = List.filled(20, each(255, -255))
  x = known_digits(edit calculator, [each(0, 1, 5, 6, 7, 48, 255, -255)] + tail, 0)
  y = known_digits(edit calculator, [65] + List.filled(20, each(255, -255)), 0)
  quotient = calculator.divide(x.number, y.number, 1)
  expect_prefixes(edit calculator, quotient, x.truth.divide(y.truth), 50)
}

test "a quotient of long numbers is within its errors" {
  var calculator = Calculator(), rng = random.new(8)
  x = awkward(edit calculator, edit rng, 1000)
  y = known_digits(edit calculator, List.filled_by(1000, at => 255 - at % 7), 0)
  quotient = calculator.divide(x.number, y.number, 1)
  expect_prefixes(edit calculator, quotient, x.truth.divide(y.truth), 1000)
}

test "an exact quotient stops" (a: Int, b: Int) {
  if b == 0 { return }
  var calculator = Calculator()
  divisor = calculator.int(b)
  quotient = calculator.divide(calculator.multiply(calculator.int(a), divisor), divisor, 1)
  expect_prefix(edit calculator, quotient, reference.of_int(a), 1000)
  expect calculator.digits_known(quotient) <= 20
}

test "a divider reads one digit ahead" {
  var calculator = Calculator()
  x = samples.third(edit calculator)
  y = samples.ratio(edit calculator, 1, 7)
  quotient = calculator.divide(x, y, 1)
  for index in 0..50 {
    _ = calculator.digit(quotient, index)
    expect calculator.digits_known(x) == index + 2 and calculator.digits_known(y) == index + 2
  }
}

test "a divisor that's zero is refused, even if its digits never end" {
  var calculator = Calculator()
  (zero, one, three) = (calculator.int(0), calculator.int(1), calculator.int(3))
  expect calculator.divide(each(zero, one), zero, 100) fails :near_zero

  nearly_one = calculator.multiply(samples.third(edit calculator), three)
  nothing = calculator.subtract(nearly_one, one)
  expect calculator.divide(one, nothing, 100) fails :near_zero
  expect calculator.digits_known(nothing) == 100
  expect calculator.compare(nearly_one, one, 100) == :undecided
}

test "a divisor that's tiny but certain is fine" {
  var calculator = Calculator()
  quotient = calculator.divide(calculator.int(1), calculator.float(1.0e-300), 1)
  truth = reference.of_int(1).divide(reference.of_float(1.0e-300))
  expect_prefixes(edit calculator, quotient, truth, 30)
}

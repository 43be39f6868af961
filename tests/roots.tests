import random
import ../msdf { Calculator }
import ../test/support/samples
import ./helpers { awkward, expect_prefix, expect_prefixes, known_digits }
import ./reference

test "roots of awkward digits are within their errors, and negative ones are refused" {
  var rng = random.new(9)
  for _ in 0..600 {
    var calculator = Calculator()
    x = awkward(edit calculator, edit rng, rng.between(1, 16))
    if x.truth.is_negative() {
      expect calculator.sqrt(x.number, 16) fails :negative_root
    } else {
      root = calculator.sqrt(x.number, 16)
      expect_prefixes(edit calculator, root, x.truth.sqrt(), 24)
    }
  }
}

test "a root at either end of the scaled range is within its errors, whatever unread digits hide" {
  var calculator = Calculator()
  digits = [each(64, 65, 255), each(255, 0, -255)] + List.filled(20, each(255, -255))
  x = known_digits(edit calculator, digits, each(-1, 0))
  root = calculator.sqrt(x.number, 1)
  expect_prefixes(edit calculator, root, x.truth.sqrt(), 50)
}

test "the root of 2 is within its errors, to 1,000 digits" {
  var calculator = Calculator()
  root = calculator.sqrt(calculator.int(2), 1)
  expect_prefixes(edit calculator, root, reference.of_int(2).sqrt(), 1000)
}

test "an exact root stops" (a: Int) {
  var calculator = Calculator()
  x = calculator.int(a)
  root = calculator.sqrt(calculator.multiply(x, x), 1)
  truth = if a < 0 { reference.of_int(a).negate() } else { reference.of_int(a) }
  expect_prefix(edit calculator, root, truth, 1000)
  expect calculator.digits_known(root) <= 20
}

test "a square root reads one digit ahead" {
  var calculator = Calculator()
  x = samples.third(edit calculator)
  root = calculator.sqrt(x, 1)
  for index in 0..50 {
    _ = calculator.digit(root, index)
    expect calculator.digits_known(x) == index + 2
  }
}

test "a radicand near zero is refused, unless it has come out exact" {
  var calculator = Calculator()
  two = calculator.int(2)
  root = calculator.sqrt(two, 1)
  endless_zero = calculator.subtract(calculator.multiply(root, root), two)
  expect calculator.sqrt(endless_zero, 100) fails :near_zero
  expect calculator.sqrt(calculator.from_digits([0, 0, 0, -1], 0), 3) fails :near_zero

  exact_zero = calculator.subtract(calculator.multiply(two, two), calculator.int(4))
  expect calculator.prefix(calculator.sqrt(exact_zero, 100), 4).digits == [0, 0, 0, 0]
}

test "a cancelled 0 times an endless number is refused as a radicand, but the constant 0 isn't" {
  var math = Calculator()
  (third, cancelled) = (samples.third(edit math), math.subtract(math.int(1), math.int(1)))
  expect math.sqrt(math.multiply(cancelled, third), 32) fails :near_zero

  text = math.to_decimal(math.sqrt(math.multiply(math.int(0), third), 32), 3, 32)
  expect text.is_certain() and text.low == "0.000"
}

test "the failure from a negative root prints its reason" {
  var math = Calculator()
  var message = ""
  _ = math.sqrt(math.int(-1), 32) catch problem { message = "{problem}" }
  expect message == "a negative number has no square root"
}

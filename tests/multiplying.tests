import random
import ../msdf { Calculator }
import ./helpers { awkward, expect_prefix, expect_prefixes, known_digits }
import ./reference

test "products of awkward digits are within their errors" {
  var rng = random.new(4)
  for _ in 0..1000 {
    var calculator = Calculator()
    x = awkward(edit calculator, edit rng, rng.between(1, 16))
    y = awkward(edit calculator, edit rng, rng.between(1, 16))
    product = calculator.multiply(x.number, y.number)
    expect_prefixes(edit calculator, product, x.truth.multiply(y.truth), 36)
  }
}

test "a product of Ints is exact, and then computes no more" (a: Int, b: Int) {
  var calculator = Calculator()
  product = calculator.multiply(calculator.int(a), calculator.int(b))
  expect_prefix(edit calculator, product, reference.of_int(a).multiply(reference.of_int(b)), 1000)
  expect calculator.digits_computed() <= 19
}

test "the fullest columns don't spoil a long product" {
  var calculator = Calculator()
  x = known_digits(edit calculator, List.filled(600, 255), 0)
  y = known_digits(edit calculator, List.filled(600, each(255, -255)), 0)
  product = calculator.multiply(x.number, y.number)
  expect_prefixes(edit calculator, product, x.truth.multiply(y.truth), 1000)
}

test "a multiplier reads one digit ahead" {
  var calculator = Calculator(), rng = random.new(5)
  long = awkward(edit calculator, edit rng, 100).number
  x = calculator.add(long, long)
  y = calculator.multiply(long, long)
  product = calculator.multiply(x, y)
  for index in 0..50 {
    _ = calculator.digit(product, index)
    expect calculator.digits_known(x) == index + 2 and calculator.digits_known(y) == index + 2
  }
}

test "the logistic map, which is chaotic, keeps its scale and its accuracy for 100 steps" {
  var calculator = Calculator()
  (one, rate) = (calculator.int(1), calculator.float(3.9))
  var x = calculator.float(0.3), truth = reference.of_float(0.3)
  for _ in 0..100 {
    x = calculator.multiply(calculator.multiply(rate, x), calculator.subtract(one, x))
    truth = reference.of_float(3.9).multiply(truth).multiply(reference.of_int(1).subtract(truth))
  }

  expect_prefixes(edit calculator, x, truth, 10)
  expect calculator.prefix(x, 1).exponent <= 1
}

test "squaring again and again is refused once it's out of range" {
  var calculator = Calculator(), x = calculator.float(each(2.0, 0.5))
  for _ in 0..59 { x = calculator.multiply(x, x) }
  expect calculator.sign(x, 1) == :greater
  for _ in 0..10 { x = calculator.multiply(x, x) }
  expect calculator.sign(x, 1) fails :out_of_range
}

test "a product that's only just too small is refused each time that it's asked for" {
  var calculator = Calculator()
  x = calculator.from_digits([128, 128], -(1 << 59))
  square = calculator.multiply(x, x)
  for _ in 0..10 { expect calculator.prefix(square, 2) fails :out_of_range }
}

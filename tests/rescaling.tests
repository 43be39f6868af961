import random
import ../msdf { Calculator }
import ./helpers { awkward, expect_prefixes, known_digits }

test "rescaling keeps the value, and gives it a large first digit" {
  var rng = random.new(6)
  for _ in 0..1000 {
    var calculator = Calculator()
    x = awkward(edit calculator, edit rng, rng.between(1, 12))
    if x.truth.is_zero() {
      expect calculator.rescale(x.number, 12) fails :near_zero
      continue
    }

    scaled = calculator.rescale(x.number, 12)
    expect Int(calculator.digit(scaled, 0)).abs() >= 65
    expect_prefixes(edit calculator, scaled, x.truth, 16)
  }
}

test "what's left after a cancellation is found only if the limit reaches it" {
  var calculator = Calculator()
  x = known_digits(edit calculator, List.filled(100, 77), 0)
  y = known_digits(edit calculator, List.filled(40, 77), 0)
  rest = calculator.subtract(x.number, y.number)
  expect calculator.rescale(rest, 30) fails :near_zero
  expect calculator.digits_known(rest) == 30

  scaled = calculator.rescale(rest, 41)
  expect calculator.digits_known(rest) <= 43
  expect_prefixes(edit calculator, scaled, x.truth.subtract(y.truth), 70)
}

test "a number is rescaled at most once" {
  var calculator = Calculator()
  x = calculator.from_digits([0, 0, 3, 9], 0)
  scaled = calculator.rescale(x, 8)
  expect scaled != x and calculator.rescale(x, 9) == scaled
  expect calculator.rescale(scaled, 8) == scaled
}

import ../msdf { Calculator, Prefix }
import ./helpers { expect_prefixes }
import ./reference

test "an Int's prefixes are within their errors" (value: Int) {
  var calculator = Calculator()
  x = calculator.int(value)
  expect_prefixes(edit calculator, x, reference.of_int(value), 12)
}

test "the ends of Int's range are kept exactly" {
  var calculator = Calculator()
  value = each(Int.min_value(), Int.max_value(), 0, -1)
  x = calculator.int(value)
  expect_prefixes(edit calculator, x, reference.of_int(value), 12)
}

test "a finite float is kept exactly, and any other is refused" (value: F64) {
  var calculator = Calculator()
  if value.is_finite() {
    x = calculator.float(value)
    expect_prefixes(edit calculator, x, reference.of_float(value), 12)
    expect calculator.prefix(x, 20).to_float() == value
  } else {
    expect calculator.float(value) fails :not_finite
  }
}

test "the largest and smallest floats come back unchanged" {
  var calculator = Calculator()
  value = each(F64.max_value(), F64.from_bits(1), 0.0) * each(1.0, -1.0)
  x = calculator.float(value)
  expect calculator.prefix(x, 8).to_float() == value
}

test "digits are signed" {
  var calculator = Calculator()
  x = calculator.int(1023)
  expect calculator.prefix(x, 3) == Prefix { digits: [128, -32, 0], exponent: 11 }
  expect calculator.digit(x, 1) == -32 and calculator.digit(x, 1000) == 0
}

test "a prefix whose leading digits cancel still makes the right float" {
  expect Prefix { digits: [1] + List.filled(30, -255), exponent: 8 * 31 }.to_float() == 1.0
  expect Prefix { digits: [1], exponent: 1 << 60 }.to_float() == F64.infinity()
  expect Prefix { digits: [1], exponent: -(1 << 60) }.to_float() == 0.0
}

import ../msdf { Calculator, Number }
import ./reference { Interval }

// Checks each of x's first `count` prefixes against its stated error.
pub fn expect_prefixes(edit calculator: Calculator, x: Number, truth: Interval, count: Int) {
  for size in 1..=count { expect_prefix(edit calculator, x, truth, size) }
}

pub fn expect_prefix(edit calculator: Calculator, x: Number, truth: Interval, size: Int) {
  prefix = calculator.prefix(x, size)
  expect prefix.digits.size == size
  expect prefix.error_exponent() == prefix.exponent - 8 * size
  value = reference.of_digits(prefix.digits.map(digit => Int(digit)), prefix.exponent)
  expect truth.subtract(value).is_within(prefix.error_exponent())
}

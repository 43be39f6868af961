import random { Rng }
import ../msdf { Calculator, Number }
import ../test/support/samples
import ./reference { Interval }

// A number, and what the slow calculation says that it is.
pub data Known { number: Number, truth: Interval }

pub fn known_digits(edit calculator: Calculator, digits: [Int], exponent: Int) -> Known {
  Known {
    number: calculator.from_digits(digits.map(digit => msdf.Digit(digit)), exponent),
    truth: reference.of_digits(digits, exponent),
  }
}

// Returns a constant that strains an operation's error bounds. It has long runs of the largest
// digits, and often leading digits that cancel.
pub fn awkward(edit calculator: Calculator, edit rng: Rng, size: Int) -> Known {
  var digits = List<Int>()
  while digits.size < size {
    digit = [255, -255, 0, 1, -1, 64, 128, rng.between(-255, 255)][rng.below(8)]
    digits.grow_by(if rng.chance(0.7) { 1 } else { rng.between(1, size) }, digit)
  }

  known_digits(edit calculator, digits[..size], rng.between(-20, 20))
}

// Checks each of x's first `count` prefixes against its stated error.
pub fn expect_prefixes(edit calculator: Calculator, x: Number, truth: Interval, count: Int) {
  for size in 1..=count { expect_prefix(edit calculator, x, truth, size) }
}

pub fn expect_prefix(edit calculator: Calculator, x: Number, truth: Interval, size: Int) {
  prefix = calculator.prefix(x, size)
  expect prefix.digits.size == size
  expect prefix.error_exponent() == prefix.exponent - 8 * size
  value = reference.of_digits(prefix.digits.map(digit => Int(digit)), prefix.exponent)
  expect truth.subtract(value).is_within(prefix.error_exponent())
}

// Checks that a declared order is the true one, and that only close numbers are left undecided.
pub fn expect_order(edit calculator: Calculator, x: Known, y: Known, limit: Int) {
  gap = x.truth.subtract(y.truth)
  match calculator.compare(x.number, y.number, limit) {
    :less => expect gap.is_negative()
    :greater => expect gap.is_positive()
    :undecided => {
      x_error = calculator.prefix(x.number, limit).error_exponent()
      y_error = calculator.prefix(y.number, limit).error_exponent()
      expect gap.is_within(max(x_error, y_error) + 2)
    }
  }
}

// Returns numbers that are close together or equal. Some are exact, and cancellations leave them
// with very different exponents.
pub fn crowd(edit calculator: Calculator, edit rng: Rng, size: Int) -> List<Number> {
  center = awkward(edit calculator, edit rng, rng.between(1, 4)).number
  third = samples.third(edit calculator)
  List.filled_by(size, _ => {
    nudge = known_digits(edit calculator, [rng.between(-4, 4)], rng.between(-40, 20)).number
    near = if rng.chance(0.8) { calculator.add(center, nudge) } else { nudge }
    if rng.chance(0.3) { return near }

    var large = known_digits(edit calculator, [100], rng.below(60)).number
    if rng.chance(0.5) { large = calculator.multiply(large, third) }
    calculator.subtract(calculator.add(near, large), large)
  })
}

// Returns all that x could be, going by its first `count` digits and whether it ends there.
pub fn range_of(edit calculator: Calculator, x: Number, count: Int) -> Interval {
  prefix = calculator.prefix(x, count)
  value = reference.of_digits(prefix.digits.map(digit => Int(digit)), prefix.exponent)
  _ = calculator.digit(x, count)
  if calculator.digits_known(x) <= count { return value }
  value.add(reference.plus_or_minus(prefix.error_exponent()))
}

import random
import sim
import tasks
import ../msdf { Calculator }
import ../test/support/samples
import ./helpers { awkward, expect_prefixes, known_digits }
import ./reference

test "sums and differences of awkward digits are within their errors" {
  var rng = random.new(1)
  for _ in 0..1000 {
    var calculator = Calculator()
    x = awkward(edit calculator, edit rng, rng.between(1, 12))
    y = awkward(edit calculator, edit rng, rng.between(1, 12))
    sum = calculator.add(x.number, y.number)
    expect_prefixes(edit calculator, sum, x.truth.add(y.truth), 20)
    difference = calculator.subtract(x.number, y.number)
    expect_prefixes(edit calculator, difference, x.truth.subtract(y.truth), 20)
  }
}

test "a negated Int's prefixes are within their errors" (value: Int) {
  var calculator = Calculator()
  negated = calculator.negate(calculator.int(value))
  expect_prefixes(edit calculator, negated, reference.of_int(value).negate(), 12)
}

test "adding or subtracting the constant 0 returns the same Number, but adding to it doesn't" {
  var math = Calculator()
  (third, zero) = (samples.third(edit math), math.int(0))
  expect math.add(third, zero) == third and math.subtract(third, zero) == third

  sum = math.add(zero, third)
  expect sum != third
  expect math.compare(sum, third, 32) == :undecided
  expect math.digits_computed() == 65
}

test "a carry across 500 digits doesn't hold up the first" {
  var calculator = Calculator()
  nearly_one = known_digits(edit calculator, List.filled(500, 255), 0)
  speck = known_digits(edit calculator, [1], -8 * 499)
  one = calculator.add(nearly_one.number, speck.number)
  expect calculator.prefix(one, 1).to_float() == 1.0
  expect calculator.digits_computed() == 1
  expect_prefixes(edit calculator, one, reference.of_int(1), 510)
}

test "an operand is read one digit ahead, and not at all until digits are wanted" {
  var calculator = Calculator(), rng = random.new(2)
  long = awkward(edit calculator, edit rng, 100).number
  inner = calculator.add(long, long)
  outer = calculator.add(inner, inner)
  expect calculator.digits_computed() == 0
  for index in 0..50 {
    _ = calculator.digit(outer, index)
    expect calculator.digits_known(outer) == index + 1
    expect calculator.digits_known(inner) == index + 2
  }
}

test "a far smaller operand isn't asked for digits that can't matter yet" {
  var calculator = Calculator()
  tiny = calculator.from_digits(List.filled(100, 77), -800)
  small = calculator.add(tiny, tiny)
  sum = calculator.add(calculator.int(1), small)
  for index in 0..50 { _ = calculator.digit(sum, index) }
  expect calculator.digits_known(small) == 2
}

test "doubling 100 times computes each digit once, and not 2^100 times" {
  var calculator = Calculator()
  start = known_digits(edit calculator, List.filled(200, 77), 0)
  var x = start.number, truth = start.truth
  for _ in 0..100 { (x, truth) = (calculator.add(x, x), truth.add(truth)) }
  expect_prefixes(edit calculator, x, truth, 10)
  expect calculator.digits_computed() == (10 + 109) * 100 / 2
}

test "a long sum neither overflows the stack nor gathers leading zeros" {
  var calculator = Calculator(), total = calculator.int(0)
  for n in 1..=100_000 { total = calculator.add(total, calculator.int(n)) }
  expect calculator.prefix(total, 5).to_float() == 5_000_050_000.0
}

test "a sum that's out of range fails each time, and harms nothing else" {
  var calculator = Calculator()
  huge = calculator.from_digits([255], 1 << 60)
  beyond = calculator.negate(calculator.add(huge, huge))
  for _ in 0..2 { expect calculator.prefix(beyond, 1) fails :out_of_range }
  two = calculator.add(calculator.int(1), calculator.int(1))
  expect calculator.prefix(two, 2).to_float() == 2.0
}

test "a number from a larger Calculator is a panic, and not a sum that waits for itself" {
  sim.allow_panics(1)
  var other = Calculator()
  stray = [other.int(1), other.int(2)][1]
  is_subtracting = each(false, true)
  expect tasks.isolated(() => {
    var calculator = Calculator()
    one = calculator.int(1)
    _ = if is_subtracting { calculator.subtract(stray, one) } else { calculator.add(stray, one) }
  }) fails tasks.StopReport { .. }
}

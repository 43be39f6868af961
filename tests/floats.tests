import big { Integer }
import random { Rng }
import ../msdf { Calculator, Digit, Number, Prefix, Rounded }
import ../test/support/samples { greatest_limit }
import ./reference { Interval }

test "a far digit decides a near tie, and an exact tie goes to the even float" {
  var math = Calculator()
  halfway = math.add(math.int(1), math.float(1.0.ldexp(-53)))
  (nudge, nearest) = each((1.0, 1.0000000000000002), (0.0, 1.0), (-1.0, 1.0))
  x = math.add(halfway, math.float(nudge.ldexp(-200)))
  expect math.prefix(x, 32).to_float() == nearest
}

test "just over half of the tiniest float rounds up to it, and exactly half rounds to 0" {
  expect Prefix { digits: [128, 0, 0, 0, 0, 0, 0, 0, 1], exponent: -1074 }.to_float() == 5.0e-324
  expect Prefix { digits: [128], exponent: -1074 }.to_float() == 0.0
}

// Returns the value halfway from a finite float that isn't negative to the next one up. The slow
// calculation reads infinity as 2^1024, which is where rounding takes it to be.
fn halfway_above(bits: u64) -> Interval {
  sum = reference.of_float(F64.from_bits(bits)).add(reference.of_float(F64.from_bits(bits + 1)))
  sum.multiply(reference.of_float(0.5))
}

fn expect_nearest(prefix: Prefix) {
  value = reference.of_digits(prefix.digits.map(digit => Int(digit)), prefix.exponent)
  float = prefix.to_float()
  expect not float.is_nan() and (float.bits() >> 63 == 1) == value.is_negative()

  size = if value.is_negative() { value.negate() } else { value }
  bits = float.abs().bits()
  var margins = List<Interval>()
  if bits > 0 { margins.push(size.subtract(halfway_above(bits - 1))) }
  if float.is_finite() { margins.push(halfway_above(bits).subtract(size)) }
  expect margins.all(margin => margin.is_positive() or (margin.is_zero() and bits % 2 == 0))
}

// Writes an exact value in one of the many ways that signed digits allow.
fn any_prefix_of(value: Interval, edit rng: Rng) -> Prefix {
  shift = rng.below(24)
  var rest = value.low.shl(shift), digits = List<Digit>()
  while not rest.is_zero() {
    byte = rest.bit_and(Integer.from_int(255)).to_int() else panic("a byte fits in an Int")
    digit = if byte > 0 and rng.chance(0.5) { byte - 256 } else { byte }
    digits.push(Digit(digit))
    rest = rest.sub_int(digit).shr(8)
  }

  digits.grow_by(rng.below(3), 0)
  Prefix { digits: digits.reversed(), exponent: value.power - shift + 8 * digits.size }
}

test "any prefix gives the nearest float" (digits: List<Digit>, seed: Int) {
  var rng = random.new(seed)
  for center in [-1074, -1022, 0, 1024] {
    expect_nearest(Prefix { digits, exponent: center + rng.between(-70, 70) })
  }
}

test "ties and near ties give the nearest float, at every size" (seed: Int) {
  var rng = random.new(seed)
  for biased in [0, 1, 2, 2046, rng.below(2047)] {
    for fraction in [0, 1, (1 << 52) - 1, rng.below(1 << 52), rng.below(1 << rng.below(52))] {
      halfway = halfway_above(u64((biased << 52) + fraction))
      for side in -1..=1 {
        nudge = reference.exactly(Integer.from_int(side), halfway.power - rng.below(300))
        value = halfway.add(nudge)
        expect_nearest(any_prefix_of(value, edit rng))
        expect_nearest(any_prefix_of(value.negate(), edit rng))
      }
    }
  }
}

test "a run of the largest digits is rounded up, whatever it begins with" {
  for first in 0..=255 {
    digits = [Digit(first)] + List.filled(12, Digit(255))
    for exponent in [-1074, -1073, -1072, 0, 1024] { expect_nearest(Prefix { digits, exponent }) }
  }
}

// This compares bits, so that -0 doesn't pass for +0.
fn expect_certain(edit math: Calculator, x: Number, float: F64, limit: Int = 32) {
  found = math.to_float(x, limit)
  expect found.is_certain()
    and found.low.bits() == float.bits()
    and found.high.bits() == float.bits()
}

test "a decimal's nearest float may be infinite, and is never -0" {
  var math = Calculator()
  (text, float) = each(
    ("0.1", 0.1),
    ("1e309", F64.infinity()),
    ("-1e309", -F64.infinity()),
    ("-1e-400", 0.0),
    ("-0", 0.0),
    ("9007199254740993", 9007199254740992.0),
  )

  expect_certain(edit math, math.decimal(text), float)
}

test "a float that's printed and read is its own nearest float" (float: F64) {
  var math = Calculator()
  if float.is_finite() {
    expect_certain(edit math, math.decimal("{float}"), float + 0.0)
  }
}

test "a cancellation takes as many digits as it needs, and those past the limit play no part" {
  var math = Calculator()
  (large, third) = (math.float(1.0e20), samples.third(edit math))
  x = math.subtract(math.add(large, third), large)
  expect_certain(edit math, x, 0.3333333333333333)
  expect math.to_float(x, 8) == Rounded { low: 0.0, high: 0.5 }
    and not math.to_float(x, 8).is_certain()
}

test "a float with an extreme exponent is answered from the first digit" {
  var math = Calculator()
  root = math.sqrt(math.int(2), 32)
  (power, float) = each((1 << 59, F64.infinity()), (-(1 << 59), 0.0))
  x = math.multiply(root, math.from_digits([128], power + 1))
  expect_certain(edit math, x, float, greatest_limit)
  expect math.digits_known(x) == 1
}

test "a huge difference that can't be told from 0 could be any float" {
  var math = Calculator()
  huge = math.multiply(math.decimal("0.1"), math.from_digits([128], 1 << 59))
  expect math.to_float(math.subtract(huge, huge), 100_000)
    == Rounded { low: -F64.infinity(), high: F64.infinity() }
}

test "to_float fails for an exponent that's out of range" {
  var math = Calculator()
  huge = math.from_digits([255], 1 << 60)
  expect math.to_float(math.multiply(huge, huge), 32) fails :out_of_range
}

test "an endless zero is certain once its error is half of the tiniest float" {
  var math = Calculator()
  x = math.multiply(math.decimal("0.1"), math.from_digits([128], each(0..8)))
  zero = math.subtract(x, x)
  expect_certain(edit math, zero, 0.0, 200)
  expect math.prefix(zero, math.digits_known(zero)).error_exponent() is -1082..=-1075
}

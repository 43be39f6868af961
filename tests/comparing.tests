import random { Rng }
import ../msdf { Calculator, Digit, Number, Order }
import ../test/support/samples { greatest_limit }
import ./helpers { Known, awkward, crowd, expect_order, known_digits, range_of }

test "Ints compare as Ints do" (a: Int, b: Int) {
  var calculator = Calculator()
  expected: Order = if a < b { :less } else if a > b { :greater } else { :undecided }
  expect calculator.compare(calculator.int(a), calculator.int(b), 12) == expected
}

test "numbers that differ only far down are ordered rightly or not at all" {
  var rng = random.new(3)
  for _ in 0..500 {
    var calculator = Calculator()
    x = awkward(edit calculator, edit rng, rng.between(1, 12))
    nudge = known_digits(edit calculator, [rng.between(-3, 3)], -rng.below(100))
    y = Known { number: calculator.add(x.number, nudge.number), truth: x.truth.add(nudge.truth) }
    other = awkward(edit calculator, edit rng, rng.between(1, 12))
    for limit in 1..=16 {
      expect_order(edit calculator, x, y, limit)
      expect_order(edit calculator, y, x, limit)
      expect_order(edit calculator, x, other, limit)
    }
  }
}

test "two spellings of one value are undecided, though their first digits are far apart" {
  var calculator = Calculator()
  from_above = calculator.from_digits([2] + List.filled(20, -255) + [-255], 0)
  from_below = calculator.from_digits([1] + List.filled(20, 0) + [1], 0)
  limit = each(1, 2, 21, 22, greatest_limit)
  expect calculator.compare(from_above, from_below, limit) == :undecided
}

// Returns a sum of 2,000 digits, which are all the same apart from one.
fn long_sum(edit calculator: Calculator, odd_one: Int) -> Number {
  x = calculator.from_digits(List.filled_by(2000, at => if at == odd_one { 90 } else { 50 }), 0)
  calculator.add(x, x)
}

test "a comparison stops at the first digit that settles it" {
  var calculator = Calculator()
  place = each(1, 2, 40)
  x = long_sum(edit calculator, place - 1)
  y = long_sum(edit calculator, 1999)
  expect calculator.compare(x, y, 1000) == :greater
  expect calculator.digits_known(x) == place and calculator.digits_known(y) == place
}

test "equal numbers stop at the limit, and a higher limit carries on from there" {
  var calculator = Calculator()
  x = long_sum(edit calculator, 0)
  y = long_sum(edit calculator, 0)
  for limit in [1, 10, 1000] {
    expect calculator.compare(x, y, limit) == :undecided
    expect calculator.digits_computed() == 2 * limit
  }
}

test "the sign of a tiny number takes one digit" {
  var calculator = Calculator()
  tiny = calculator.from_digits([100, 1], -1_000_000)
  expect calculator.sign(tiny, 1) == :greater
  expect calculator.sign(calculator.negate(tiny), 1) == :less
  expect calculator.sign(calculator.subtract(tiny, tiny), greatest_limit) == :undecided
}

test "two exact zeros of very different scales are undecided at once" {
  var calculator = Calculator()
  (one, tiny) = (calculator.int(1), calculator.from_digits([100], -(1 << 40)))
  (x, y) = (calculator.subtract(one, one), calculator.subtract(tiny, tiny))

  // Running to this limit takes seconds, so doing that a hundred times would time out.
  for _ in 0..100 {
    expect calculator.compare(x, y, greatest_limit) == :undecided
  }
}

test "exact equals don't run to the limit, whatever their exponents and leading zeros" {
  var rng = random.new(13)
  for _ in 0..500 {
    var calculator = Calculator()
    (digit, exponent) = (Digit(rng.between(-255, 255)), any_exponent(edit rng))
    spellings = [0, rng.below(20)].map(zeros => {
      calculator.from_digits(List.filled(zeros, Digit(0)) + [digit], exponent + 8 * zeros)
    })

    other = calculator.from_digits([digit], any_exponent(edit rng))
    nothings = (spellings + [other]).map(x => calculator.subtract(x, x)) + [calculator.int(0)]
    for equals in [spellings, nothings] {
      for x in equals {
        for y in equals {
          expect calculator.compare(x, y, greatest_limit) == :undecided
        }
      }
    }
  }
}

fn any_exponent(edit rng: Rng) -> Int { Int.wrap(rng.next()) >> rng.between(5, 63) }

test "a difference that has come out as exactly 0 is less than any positive number" {
  var calculator = Calculator()
  (size, limit) = each((1.0e-7, 2), (1.0e-100, 32))
  (one, small) = (calculator.int(1), calculator.float(size))
  nothing = calculator.subtract(one, one)
  expect calculator.compare(nothing, small, limit) == :less
  expect calculator.compare(calculator.from_digits([1], -(1 << 60)), nothing, limit) == :greater
}

test "an order is declared exactly when the digits within the limit make it certain" {
  var rng = random.new(14)
  for _ in 0..1000 {
    var calculator = Calculator()
    (xs, limit) = (crowd(edit calculator, edit rng, 5), rng.between(1, 8))
    var spare = copy calculator
    ranges = xs.map(x => range_of(edit spare, x, limit))
    for i, x in xs {
      for j, y in xs {
        gap = ranges[i].subtract(ranges[j])
        order = calculator.compare(x, y, limit)
        expect (order == :less) == gap.is_negative()
        expect (order == :greater) == gap.is_positive()
      }
    }
  }
}

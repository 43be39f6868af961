import random
import ../msdf { Calculator, Number }
import ../test/support/samples { greatest_limit, ratio }
import ./helpers { crowd, range_of }

test "least finds exactly the least numbers, given enough digits" (values: List<Int>) {
  var calculator = Calculator()
  xs = values.map(n => ratio(edit calculator, n, 7))
  expected = List.filled_by(values.size, at => at).filter(at => values[at] == values.min())
  expect calculator.least(xs, 12) == expected
}

test "too few digits never lose the least" (nudges: List<i16>) {
  var calculator = Calculator()
  xs = nudges.map(nudge => ratio(edit calculator, 1_000_000 + Int(nudge), 7))
  for limit in 1..=4 {
    found = calculator.least(xs, limit)
    for at, nudge in nudges { expect nudge != nudges.min() or found.has(at) }
  }
}

test "numbers that tie but lose aren't followed to the limit" {
  var calculator = Calculator()
  xs = [500, 500, 500, 20].map(n => ratio(edit calculator, n, 7))
  expect calculator.least(xs, 1000) == [3]
  expect calculator.digits_computed() == 4
}

test "a tie for the lead stops at the limit, and the losers stop long before" {
  var calculator = Calculator()
  xs = [20, 500, 20].map(n => ratio(edit calculator, n, 7))
  expect calculator.least(xs, 1000) == [0, 2]
  expect xs.map(x => calculator.digits_known(x)) == [1000, 1, 1000]
}

test "the least of one number or none takes no digits" {
  var calculator = Calculator()
  expect calculator.least([], 5) == []
  expect calculator.least([ratio(edit calculator, 1, 7)], 5) == [0]
  expect calculator.digits_computed() == 0
}

test "a clear loser is dropped, though another number can't be told from either" {
  var calculator = Calculator()
  large = calculator.multiply(ratio(edit calculator, 1, 7), calculator.float(1.0e100))
  vague = calculator.subtract(large, large)
  expect calculator.least([vague, calculator.int(1), calculator.int(1000)], 32) == [0, 1]

  close = [101.1, 99.1, 103.1].map(x => calculator.float(x))
  expect calculator.compare(close[1], close[2], 1) == :less
  expect calculator.least(close, 1) == [0, 1]
}

test "least keeps exactly the numbers that no other is certain to beat within the limit" {
  var rng = random.new(15)
  for _ in 0..2000 {
    var calculator = Calculator()
    (pool, limit) = (crowd(edit calculator, edit rng, 6), rng.between(1, 8))
    xs = List.filled_by(rng.below(9), _ => pool[rng.below(pool.size)])
    expect_unbeaten(edit calculator, xs, limit)
  }
}

fn expect_unbeaten(edit calculator: Calculator, xs: [Number], limit: Int) {
  found = calculator.least(xs, limit)
  expect found == Set.of(found).keys().sorted()
  ranges = xs.map(x => range_of(edit calculator, x, limit))
  for at, range in ranges {
    expect found.has(at) == not ranges.any(other => other.subtract(range).is_negative())
  }
}

test "least keeps exactly the unbeaten numbers when repeated ones agree to dozens of digits" {
  var rng = random.new(20)
  for _ in 0..300 {
    var calculator = Calculator()
    (center, scale) = (ratio(edit calculator, 1, 7), calculator.from_digits([1], -8 * 38))
    pool = crowd(edit calculator, edit rng, 6)
      .map(x => calculator.add(center, calculator.multiply(x, scale)))
    xs = List.filled_by(rng.below(16), _ => pool[rng.below(pool.size)])
    expect_unbeaten(edit calculator, xs, rng.between(30, 50))
  }
}

test "many ties take time in proportion to their number" {
  var calculator = Calculator()
  xs = List.filled_by(50_000, _ => ratio(edit calculator, 1, 7))
  expect calculator.least(xs, 4).size == xs.size
}

test "a number ties with itself without any digits" {
  var calculator = Calculator()
  x = ratio(edit calculator, 1, 7)
  expect calculator.least([x, x], greatest_limit) == [0, 1]
  expect calculator.digits_computed() == 0
}

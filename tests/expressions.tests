// Random expressions that mix every operation and share their parts.
import random { Rng }
import ../msdf { Calculator, Number, Prefix }
import ./helpers { Known, awkward, expect_order, expect_prefixes }
import ./reference

const limit = 12

// Returns every number in the expression. The same seed builds the same one.
fn build(edit calculator: Calculator, seed: Int) -> List<Known> {
  var rng = random.new(seed)
  var parts: List<Known> = [Known { number: calculator.int(0), truth: reference.of_int(0) }]
  for _ in 0..4 {
    parts.push(awkward(edit calculator, edit rng, rng.between(1, 8)))
  }

  for _ in 0..25 {
    x = parts[parts.size - 1 - rng.below(5)]
    y = parts[rng.below(parts.size)]
    if combine(edit calculator, x, y, rng.below(6)) is some(part) { parts.push(part) }
  }

  parts
}

// Returns none if the operation was refused, after checking that it had to be.
fn combine(edit calculator: Calculator, x: Known, y: Known, choice: Int) -> Known? {
  (a, b) = (x.number, y.number)
  {
    match choice {
      0 => Known { number: calculator.add(a, b), truth: x.truth.add(y.truth) }
      1 => Known { number: calculator.subtract(a, b), truth: x.truth.subtract(y.truth) }
      2 => Known { number: calculator.multiply(a, b), truth: x.truth.multiply(y.truth) }
      3 => Known { number: calculator.divide(b, a, limit), truth: y.truth.divide(x.truth) }
      4 => Known { number: calculator.sqrt(a, limit), truth: x.truth.sqrt() }
      else => Known { number: calculator.rescale(a, limit), truth: x.truth }
    }
  } catch problem {
    if problem == :negative_root {
      expect x.truth.is_negative()
    } else {
      expect problem == :near_zero
      expect x.truth.is_within(calculator.prefix(a, limit).error_exponent() + 1)
    }

    return none
  }
}

test "every prefix of every part is within its error" {
  for seed in 0..300 {
    var calculator = Calculator()
    for part in reverse build(edit calculator, seed) {
      expect_prefixes(edit calculator, part.number, part.truth, 20)
    }
  }
}

test "every order that's declared agrees with the slow calculation" {
  var rng = random.new(10)
  for seed in 300..500 {
    var calculator = Calculator()
    parts = build(edit calculator, seed)
    for x in parts {
      for y in parts { expect_order(edit calculator, x, y, rng.between(1, 20)) }
    }
  }
}

test "digits never change, whatever is asked for in between, and in whatever order" {
  var rng = random.new(11)
  for seed in 500..600 {
    var at_once = Calculator(), piecemeal = Calculator()
    expected = build(edit at_once, seed).map(part => at_once.prefix(part.number, 30))
    parts = build(edit piecemeal, seed)
    for _ in 0..200 {
      (at, other, count) = (rng.below(parts.size), rng.below(parts.size), rng.between(1, 30))
      expect piecemeal.prefix(parts[at].number, count)
        == Prefix { digits: expected[at].digits[..count], exponent: expected[at].exponent }
      _ = piecemeal.compare(parts[at].number, parts[other].number, count)
    }
  }
}

test "asking again computes nothing" {
  var calculator = Calculator()
  parts = build(edit calculator, each(600..620))
  for part in parts { _ = calculator.prefix(part.number, 30) }
  before = calculator.digits_computed()
  for part in parts { _ = calculator.prefix(part.number, 30) }
  expect calculator.digits_computed() == before
}

// Returns the order of two parts of an expression, and how many digits it took in all.
fn order_and_work(seed: Int, x: Int, y: Int, most: Int) -> (msdf.Order, Int) {
  var calculator = Calculator()
  parts = build(edit calculator, seed)
  order = calculator.compare(parts[x % parts.size].number, parts[y % parts.size].number, most)
  (order, calculator.digits_computed())
}

test "a higher limit costs nothing once a lower one is enough" {
  var rng = random.new(12)
  for seed in 620..720 {
    (x, y) = (rng.below(100), rng.below(100))
    enough =
      [1, 2, 3, 4, 6, 9].first_where(most => order_and_work(seed, x, y, most).0 != :undecided)
    if enough is some(most) {
      expect order_and_work(seed, x, y, 1000) == order_and_work(seed, x, y, most)
    }
  }
}

test "every digit that's computed is one that some number keeps" {
  var calculator = Calculator(), rng = random.new(each(0..50))
  var parts = List.filled_by(3, _ => awkward(edit calculator, edit rng, 40).number)
  var operations = List<Number>()
  for _ in 0..40 {
    (x, y) = (parts[rng.below(parts.size)], parts[rng.below(parts.size)])
    part = if rng.chance(0.5) { calculator.subtract(x, y) } else { calculator.multiply(x, y) }
    if not parts.has(part) { operations.push(part) }
    parts.push(part)
    _ = calculator.prefix(parts[rng.below(parts.size)], rng.between(1, 12))
    expect calculator.digits_computed() == operations.sum(made => calculator.digits_known(made))
  }
}

import sim
import tasks
import ../msdf { Calculator, Rounded }
import ../test/support/samples { greatest_limit, split_shot, third }

fn certain(text: Str) -> Rounded<Text> { Rounded { low: text, high: text } }

fn rewritten(text: Str, places: Int, limit: Int = 32) -> Rounded<Text> {
  var math = Calculator()
  math.to_decimal(math.decimal(text), places, limit)
}

test "a tenth and its float differ in the 18th place" {
  var math = Calculator()
  expect math.to_decimal(math.decimal("0.1"), 20, 32) == certain("0.10000000000000000000")
  expect math.to_decimal(math.float(0.1), 20, 32) == certain("0.10000000000000000555")
}

test "a shot that splits two balls has no winner, though it has with floats" {
  var math = Calculator()
  times = split_shot(edit math, :decimals)
  expect math.compare(times[0], times[1], 32) == :undecided
  for time in times {
    expect math.to_decimal(time, 15, 32) == certain("0.056915780150965")
  }

  floats = split_shot(edit math, :floats)
  expect math.compare(floats[0], floats[1], 32) == :greater
}

test "a constant is written with no digits computed" {
  var math = Calculator()
  expect math.to_decimal(math.decimal(each("+0052.50", "5.25E+1")), 1, 32) == certain("52.5")
  expect math.digits_computed() == 0
}

test "a root gives just the digits that are needed, and those past the limit play no part" {
  var math = Calculator()
  root = math.sqrt(math.int(2), 32)
  expect math.to_decimal(root, 3, 32) == certain("1.414") and math.digits_known(root) == 2
  expect math.to_decimal(root, 30, 32) == certain("1.414213562373095048801688724210")
  expect math.to_decimal(root, 3, 1) == Rounded { low: "1.406", high: "1.438" }
  expect math.to_decimal(root, 3, 2).is_certain() and not math.to_decimal(root, 3, 1).is_certain()
}

// An exact tie goes to the even digit, and no digits can settle an endless one.
expect rewritten("0.125", 2) == certain("0.12") and rewritten("0.375", 2) == certain("0.38")
expect rewritten("2.5", 0) == certain("2") and rewritten("-0.5", 0) == certain("0")
expect rewritten("0.15", 1) == Rounded { low: "0.1", high: "0.2" }
expect rewritten("-0.15", 1) == Rounded { low: "-0.2", high: "-0.1" }
expect rewritten("-0.05", 1) == Rounded { low: "-0.1", high: "0.0" }

expect rewritten("9.9996", 3) == certain("10.000") and rewritten("-0.0004", 3) == certain("0.000")
expect rewritten("0", 0) == certain("0") and rewritten("-12e5", 2) == certain("-1200000.00")

test "an endless number is certain, even where its order or its sign is undecided" {
  var math = Calculator()
  one = math.multiply(third(edit math), math.int(3))
  zero = math.subtract(third(edit math), third(edit math))
  expect math.to_decimal(one, 3, 32) == certain("1.000")
  expect math.to_decimal(zero, 3, 32) == certain("0.000") and math.sign(zero, 32) == :undecided
}

test "a long tie takes a steady time for each digit" {
  expect rewritten("0.15", 1, 300_000) == Rounded { low: "0.1", high: "0.2" }
}

test "a decimal with an extreme exponent is answered from the first digit" {
  var math = Calculator()
  root = math.multiply(math.sqrt(math.int(2), 32), math.int(each(1, -1)))
  huge = math.multiply(root, math.from_digits([128], (1 << 59) + 1))
  tiny = math.multiply(root, math.from_digits([128], 1 - (1 << 59)))
  expect math.to_decimal(huge, 3, greatest_limit) fails :too_long
  expect math.to_decimal(tiny, 3, greatest_limit) == certain("0.000")
  expect math.digits_known(huge) == 1 and math.digits_known(tiny) == 1
}

test "a huge difference that comes out as exactly 0 isn't too long" {
  var math = Calculator()
  huge = math.from_digits(List.filled(20, 77), 1 << 59)
  zero = math.subtract(huge, huge)
  expect math.to_decimal(zero, 1, 10) fails :too_long
  expect math.to_decimal(zero, 1, greatest_limit) == certain("0.0")
  expect math.to_decimal(zero, 1, 10) fails :too_long
}

test "to_decimal fails for an exponent that's out of range" {
  var math = Calculator()
  huge = math.from_digits([255], 1 << 60)
  expect math.to_decimal(math.multiply(huge, huge), 3, 32) fails :out_of_range
}

test "a count of places outside 0 to 100,000 is a panic" {
  places = each(-1, 100_001)
  sim.allow_panics(1)
  expect tasks.isolated(() => rewritten("1", places)) fails tasks.StopReport { reason: :panic, .. }
}

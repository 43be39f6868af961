import runtime
import sim
import tasks
import ../msdf { Calculator, Number, Tag }

test "a root and a ratio give the same digits and orders with no tag and with the highest" {
  var math = if each(false, true) { Calculator(4_294_967_295) } else { Calculator() }
  root = math.sqrt(math.int(2), 32)
  ratio = math.divide(math.int(665_857), math.int(470_832), 32)
  expect math.compare(root, ratio, 32) == :less
  expect math.digits_computed() == 12
  expect math.prefix(root, 4).digits == [91, -126, 122, -102]
  expect math.prefix(root, 8).to_float() == 1.4142135623730951
  expect math.compare(math.multiply(root, root), math.int(2), 32) == :undecided
}

// Makes a call on a copy of the Calculator, and checks that it panics because of a tag.
fn expect_refusal(math: Calculator, call: concurrent fn(edit Calculator) fails msdf.Problem) {
  sim.allow_panics(1)
  expect tasks.isolated(() => {
    var copied = copy math
    call(edit copied)
  }) fails tasks.StopReport { reason: :panic, .. }

  expect runtime.last_stop() is some(stop) and stop.message.contains("different tag")
}

test "last frame's 77 is refused, and isn't read as this frame's 1" {
  var last_frame = Calculator(1), this_frame = Calculator(2)
  stray = last_frame.int(77)
  _ = this_frame.int(1)
  two = this_frame.int(2)
  expect_refusal(this_frame, (edit math) => { _ = math.compare(stray, two, 32) })
  expect_refusal(this_frame, (edit math) => { _ = math.multiply(math.int(0), stray) })
  expect_refusal(this_frame, (edit math) => { _ = math.least([stray], 32) })
  expect_refusal(this_frame, (edit math) => { _ = math.digits_known(stray) })
}

// Returns a number from each way of making one. With some of them a method can answer or fail
// without looking at its other operand.
fn assorted(edit math: Calculator) -> List<Number> {
  (zero, one, huge) = (math.int(0), math.float(1.0), math.from_digits([255], 1 << 60))
  small = math.subtract(math.int(100_001), math.int(100_000))
  [
    zero,
    one,
    huge,
    small,
    math.add(huge, huge),
    math.negate(zero),
    math.multiply(one, zero),
    math.multiply(one, small),
    math.divide(zero, one, 32),
    math.divide(one, small, 32),
    math.sqrt(zero, 32),
    math.sqrt(one, 32),
    math.rescale(small, 32),
    math.decimal("52.5"),
    math.decimal("0.1"),
  ]
}

type Unary =
  | negate
  | sqrt
  | rescale
  | digit
  | prefix
  | sign
  | least
  | least_first
  | to_decimal
  | to_float
  | digits_known

type Binary = add | subtract | multiply | divide | compare | least | least_first

fn Unary.call(self, edit math: Calculator, x: Number) {
  match self {
    :negate => _ = math.negate(x)
    :sqrt => _ = math.sqrt(x, 32)
    :rescale => _ = math.rescale(x, 32)
    :digit => _ = math.digit(x, 0)
    :prefix => _ = math.prefix(x, 32)
    :sign => _ = math.sign(x, 32)
    :least => _ = math.least([x], 32)
    :least_first => _ = math.least_first([x], 1, 32)
    :to_decimal => _ = math.to_decimal(x, 3, 32)
    :to_float => _ = math.to_float(x, 32)
    :digits_known => _ = math.digits_known(x)
  }
}

fn Binary.call(self, edit math: Calculator, x: Number, y: Number) {
  match self {
    :add => _ = math.add(x, y)
    :subtract => _ = math.subtract(x, y)
    :multiply => _ = math.multiply(x, y)
    :divide => _ = math.divide(x, y, 32)
    :compare => _ = math.compare(x, y, 32)
    :least => _ = math.least([x, y], 32)
    :least_first => _ = math.least_first([x, y], 1, 32)
  }
}

test "every method of one Number refuses any with a different tag" {
  (tag, other_tag) = each((0, 1), (1 << 31, 0), (4_294_967_295, 65_535))
  var own = Calculator(tag), other = Calculator(other_tag)
  _ = assorted(edit own)
  method = each(Unary.all)
  for stray in assorted(edit other) {
    expect_refusal(own, (edit math) => method.call(edit math, stray))
  }
}

test "every method of two Numbers refuses a different tag on either, whatever the other is" {
  var own = Calculator(1), other = Calculator()
  (numbers, strays) = (assorted(edit own), assorted(edit other))
  method = each(Binary.all)
  stray = strays[each(0..strays.size)]
  for x in numbers + [stray] {
    expect_refusal(own, (edit math) => method.call(edit math, x, stray))
    expect_refusal(own, (edit math) => method.call(edit math, stray, x))
  }
}

test "Numbers with different tags are never equal" (tag: Tag, other_tag: Tag) {
  var own = Calculator(tag), other = Calculator(other_tag)
  (numbers, strays) = (assorted(edit own), assorted(edit other))
  expect numbers.any(x => strays.has(x)) == (tag == other_tag)
}

test "a copy keeps its tag, and takes all the Numbers that the original made" (tag: Tag) {
  var math = Calculator(tag)
  numbers = assorted(edit math)
  var copied = copy math
  for x in numbers { expect copied.digits_known(x) == math.digits_known(x) }
  expect copied.int(5) == math.int(5)
}

fn written(edit math: Calculator, x: Number) -> Text { math.to_decimal(x, 0, 32).low }

test "a Number from before a copy is good in both, and a later one in its maker" {
  var math = Calculator(tag: 1)
  five = math.int(5)
  var ahead = copy math
  (later, one) = (ahead.int(77), math.int(1))
  expect written(edit math, five) == "5" and written(edit ahead, five) == "5"
  expect written(edit ahead, later) == "77" and written(edit math, one) == "1"

  // README.md warns of this slip, which the tag can't catch.
  expect written(edit math, later) == "1"
}

fn clock_after(math: Calculator, now: Number, step: Str) -> Text {
  var ahead = copy math
  ahead.to_decimal(ahead.add(now, ahead.decimal(step)), 3, 32).low
}

test "README.md's ways to look ahead give the right times" {
  var math = Calculator(tag: 1)
  now = math.decimal("0.1")
  expect clock_after(math, now, "0.025") == "0.125"
  expect math.digits_computed() == 0

  var ahead = copy math
  later = ahead.add(now, ahead.int(77))
  math = ahead
  expect written(edit math, later) == "77" and written(edit math, now) == "0"
}

test "the tag is 0 if none is given" {
  var untagged = Calculator(), tagged = Calculator(0)
  expect untagged.int(5) == tagged.int(5)
}

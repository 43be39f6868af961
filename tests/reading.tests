import big { Integer }
import random { Rng }
import ../msdf { Calculator }
import ../test/support/samples
import ./helpers { expect_prefix, expect_prefixes }
import ./reference

test "a tenth is a tenth, and not the float that's nearest to it" {
  var math = Calculator()
  tenth = math.decimal("0.1")
  expect math.compare(math.add(tenth, math.decimal("0.2")), math.decimal("0.3"), 32) == :undecided
  expect math.compare(tenth, math.float(0.1), 32) == :less
}

test "a text that doesn't have a decimal's form is refused" {
  var math = Calculator()
  for text in [
    "", " 1", "1.", ".5", "1,000", "1e", "--1", "nan", "1 ", "1\n", "+", "-", ".", "e5", "+-1",
    "-.5", "1.e5", "1.2.3", "1.-2", "1.+2", "1e+", "1e+-2", "1e2.0", "1e2e3", "1e 2", "1_000",
    "0x10", "inf", "１", "1e٣", "−1", "1e100001x", "1.e100001",
  ] {
    expect math.decimal(text) fails :not_decimal
  }
}

test "the failure from a text that isn't a decimal prints its reason" {
  var math = Calculator()
  var message = ""
  _ = math.decimal(".5") catch problem { message = "{problem}" }
  expect message == "the text isn't a decimal, such as -52.5 or 5.25e1"
}

// Follows the form from left to right, and shares nothing with the package.
fn has_form(text: Str) -> Bool {
  var shape = ""
  for byte in text.bytes {
    letter = if byte.is_digit() { "d" } else if byte is '+' | '-' { "s" } else { "{Char(byte)}" }
    if letter != "d" or not shape.ends_with("d") { shape.add(letter.lower_ascii()) }
  }

  ["d", "d.d", "ded", "d.ded", "desd", "d.desd"].has(shape.trim_prefix("s"))
}

test "every text of up to six characters is read just if it has the form" {
  alphabet = ["0", "+", "-", ".", "e", "E"]
  var texts: List<Text> = [""]
  for _ in 0..6 {
    texts = texts.flat_map(text => alphabet.map(letter => text + letter))
    var math = Calculator()
    for text in texts {
      if has_form(text) {
        _ = math.decimal(text)
      } else {
        expect math.decimal(text) fails :not_decimal
      }
    }
  }
}

test "the power of ten is limited as it's written, whatever the value" {
  var math = Calculator()
  for text in [
    "1e100001", "0e-100001", "0.001e100001", "1000E-100001", "1e99999999999999999999",
    "1e-9223372036854775808",
  ] {
    expect math.decimal(text) fails :too_long
  }

  for text in ["1000e100000", "0.001e-100000", "1e+0000000000000000000000000100000"] {
    expect math.sign(math.decimal(text), 1) == :greater
  }
}

test "a text may have 250,000 characters, however many bytes those take" {
  var math = Calculator()
  expect math.prefix(math.decimal("7".pad_start(250_000, '0')), 8).to_float() == 7.0
  expect math.decimal("é".repeat(250_000)) fails :not_decimal
  for letter in ["0", "x", "é"] { expect math.decimal(letter.repeat(250_001)) fails :too_long }
}

test "every form of zero is the constant 0" {
  var math = Calculator()
  zero = math.decimal(each("0", "-0.00", "+000", "0e100000", "-0.0E-100000"))
  third = samples.third(edit math)
  expect math.prefix(zero, 1) == math.prefix(math.int(0), 1) and math.add(third, zero) == third
  expect math.prefix(math.sqrt(zero, 32), 8).to_float() == 0.0
  expect math.divide(third, zero, 32) fails :near_zero
}

test "a short value that binary can hold has the digits of its float" {
  var math = Calculator()
  x = math.decimal(each("52.5", "+0052.50", "5.25E+1", "525e-1"))
  expect math.prefix(x, 32) == math.prefix(math.float(52.5), 32)
  expect math.digits_known(x) == 1 and math.digits_computed() == 0
}

test "a long value that binary can hold ends with its last digit that isn't 0" {
  var math = Calculator()
  x = math.decimal(Integer.from_int(-255).shl(800).decimal())
  expect math.digits_known(x) == 1 and math.prefix(x, 1).to_float() == (-255.0).ldexp(800)
}

test "a value that binary can't hold gives digits on demand, and they're counted" {
  var math = Calculator()
  x = math.decimal(each("0.1", "-30.1", "1e-100000", "123456789012345678901234567890.1"))
  expect math.digits_computed() == 0
  for count in [1, 2, 7, 1000] {
    _ = math.prefix(x, count)
    expect math.digits_known(x) == count and math.digits_computed() == count
  }
}

test "the smallest power of ten can be divided by at a limit of 1" {
  var math = Calculator()
  quotient = math.divide(math.int(1), math.decimal("1e-100000"), 1)
  expect math.compare(quotient, math.decimal("1e100000"), 32) == :undecided
  expect math.compare(quotient, math.decimal("1.000000000000000000001e100000"), 32) == :less
}

// Writes whole * 10^power in one of the many ways that the form allows.
fn any_text_of(whole: Integer, power: Int, edit rng: Rng) -> Text {
  zeros = rng.below(3)
  digits = "0".repeat(rng.below(3)) + whole.magnitude.decimal() + "0".repeat(zeros)
  places = if rng.chance(0.3) { 0 } else { rng.below(digits.size) }
  var text: Text = if whole.negative { "-" } else { ["", "+"][rng.below(2)] }
  text.add(digits[..digits.size - places])
  if places > 0 { text.add(".{digits[digits.size - places..]}") }

  exponent = power - zeros + places
  if exponent != 0 or rng.chance(0.5) {
    sign = if exponent < 0 { "-" } else { ["", "+"][rng.below(2)] }
    text.add("{["e", "E"][rng.below(2)]}{sign}{exponent.abs().zero_pad(rng.below(5))}")
  }

  text
}

test "any decimal has its exact value, and one digit settles its sign" (seed: Int) {
  var rng = random.new(seed), math = Calculator()
  for _ in 0..10 {
    // Many are near a power of two, or have enough fives to be exact.
    fives = Integer.from_int(5).pow([0, 0, rng.below(40)][rng.below(3)])
    near = Integer.from_int([1, -1, 3, rng.between(-999, 999)][rng.below(4)]).shl(rng.below(140))
    whole = near.add_int(rng.between(-1, 1)).mul(fives)
    power = rng.between(-30, 30) * [0, 1, 1, 20][rng.below(4)]
    before = math.digits_computed()
    x = math.decimal(any_text_of(whole, power, edit rng))
    expect math.sign(x, 1) == [msdf.Order.less, :undecided, :greater][whole.sign() + 1]

    truth = reference.of_decimal(whole, power)
    expect_prefixes(edit math, x, truth, 10)
    expect_prefix(edit math, x, truth, 300)
    expect math.digits_computed() - before == if truth.low == truth.high { 0 } else { 300 }
  }
}

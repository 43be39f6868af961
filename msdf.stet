// Arithmetic that gives signed digits on demand, most significant digit first.

pub module

import ./stream { Stream, digit_bits, radix }

// A digit in radix 256, from -255 to 255.
pub type Digit = stream.Digit

// A power of two, from -2^60 to 2^60.
pub type Exponent = stream.Exponent

// A number of digits. Past this many, a multiplier's residual would need more than 64 bits.
pub type Count = Int where 1 <= it <= 1 << 30

pub type Problem = not_finite

Problem is Shown {
  fn text(self) -> Text {
    match self {
      :not_finite => "the float is infinite or not a number"
    }
  }
}

// Stands for a real number in the Calculator that made it, and means nothing in any other.
pub type Number { index: u32 }

Number is Equal

// A number's leading digits. They stand for 2^exponent * (digits[0] / 256 + digits[1] / 256^2 + …).
pub data Prefix { digits: List<Digit>, exponent: Exponent }

// The true value is within 2^error_exponent() of the prefix, which is one unit in its last place.
pub fn Prefix.error_exponent(self) -> Int { @exponent - digit_bits * @digits.size }

// Returns the prefix's value to a float's precision, or an infinity if it's too large for one.
pub fn Prefix.to_float(self) -> F64 {
  // Leading digits can cancel, so they're added exactly until there are more bits than a float has.
  var whole: i128 = 0, power: Int = @exponent
  for digit in @digits {
    if whole.abs() >= i128(1) << 100 { break }
    whole = whole * radix + digit
    power -= digit_bits
  }

  F64(whole).ldexp(power)
}

// Holds numbers, and the digits that they've given. Dropping it frees them all.
pub type Calculator { nodes: List<Node> }

type Node { stream: Stream }

pub fn Calculator.new() -> Calculator { Calculator { nodes: [] } }

pub fn Calculator.int(edit self, value: Int) -> Number { @constant(Stream.of_binary(value, 0)) }

// Returns the float's exact value. So 0.1 is the float that's nearest to a tenth, and not a tenth.
pub fn Calculator.float(edit self, value: F64) -> Number fails Problem {
  if not value.is_finite() { fail :not_finite }
  (fraction, power) = value.frexp()
  whole = (fraction * F64(1 << 53)).to_int() else panic("a float has 53 significant bits")
  @constant(Stream.of_binary(whole, power - 53))
}

// Returns exactly 2^exponent * (digits[0] / 256 + digits[1] / 256^2 + …).
pub fn Calculator.from_digits(edit self, take digits: List<Digit>, exponent: Exponent) -> Number {
  @constant(Stream.exact(digits, exponent))
}

// Returns one digit of x. The leading digit has index 0.
pub fn Calculator.digit(edit self, x: Number, index: Int) -> Digit {
  require 0 <= index < 1 << 30

  Digit(@stream(x).at(index + 1))
}

// Returns the first `count` digits of x.
pub fn Calculator.prefix(edit self, x: Number, count: Count) -> Prefix {
  known = @stream(x)
  var digits = copy known.digits.first_items(count)
  digits.grow_to(count, 0)
  Prefix { digits, exponent: known.exponent }
}

fn Calculator.constant(edit self, take value: Stream) -> Number {
  @nodes.push(Node { stream: value })
  Number { index: u32(@nodes.size - 1) }
}

fn Calculator.stream(self, x: Number) -> read Stream { @nodes[x.index].stream }

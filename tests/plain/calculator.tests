// The package without its tuning, for the tests to compare it with. It gives one digit at a time,
// in one way. Keep it plain, and don't let it share its arithmetic with the package. If a change to
// the package alters a count of work, make the same change here.

import ./comparison
import ./network { Network }
import ../../problem
import ./stream { Stream }
import ./adder { Adder }
import ./divider { Divider }
import ./multiplier { Multiplier }
import ./scaler { Scaler, is_scaled }
import ./square_root { SquareRoot }

// A digit in radix 256, from -255 to 255.
pub type Digit = stream.Digit

// A power of two, from -2^60 to 2^60.
pub type Exponent = stream.Exponent

// A number of digits. The error bounds in units/ hold up to 2^32, and this leaves room for delays.
pub type Count = Int where 1 <= it <= 1 << 30

// One of less, greater and undecided.
pub type Order = comparison.Order

// Says why a number or a digit was refused.
pub type Problem = problem.Problem

// Stands for a real number in the Calculator that made it, and means nothing in any other.
pub type Number { id: network.Id }

Number is Equal

// A number's leading digits. They stand for 2^exponent * (digits[0] / 256 + digits[1] / 256^2 + …).
pub data Prefix { digits: List<Digit>, exponent: Exponent }

// Holds numbers, and the digits that they've given. Dropping it frees them all.
pub type Calculator {
  network: Network,
  // What `rescale` returned for each number, so that a shared divisor is only rescaled once.
  rescaled: Map<network.Id, Number>,
}

// Every Calculator begins with this constant.
const zero = Number { id: 0 }

pub fn Calculator.new() -> Calculator {
  var calculator = Calculator { network: Network(), rescaled: Map() }
  _ = calculator.int(0)
  calculator
}

pub fn Calculator.int(edit self, value: Int) -> Number { @constant(Stream.of_binary(value, 0)) }

// Returns the float's exact value. So 0.1 is the float that's nearest to a tenth, and not a tenth.
pub fn Calculator.float(edit self, value: F64) -> Number fails Problem {
  if not value.is_finite() { fail :not_finite }
  (fraction, power) = value.frexp()
  whole = (fraction * F64(1 << 53)).to_int() else panic("a float has 53 significant bits")
  @constant(Stream.of_binary(whole, power - 53))
}

// Returns exactly 2^exponent * (digits[0] / 256 + digits[1] / 256^2 + …).
pub fn Calculator.from_digits(edit self, take digits: List<Digit>, exponent: Exponent) -> Number {
  @constant(Stream.exact(digits, exponent))
}

pub fn Calculator.add(edit self, x: Number, y: Number) -> Number {
  if @is_constant_zero(y) { x } else { @operation(:add(x.id, y.id, Adder(1))) }
}

pub fn Calculator.subtract(edit self, x: Number, y: Number) -> Number {
  if @is_constant_zero(y) { x } else { @operation(:add(x.id, y.id, Adder(-1))) }
}

pub fn Calculator.negate(edit self, x: Number) -> Number { @subtract(zero, x) }

pub fn Calculator.multiply(edit self, x: Number, y: Number) -> Number {
  if @is_constant_zero(x) or @is_constant_zero(y) { return zero }
  @operation(:multiply(x.id, y.id, Multiplier()))
}

// Reads the leading digits of y straight away, and fails with :near_zero if `sign(y, limit)` is
// undecided. The limit has no effect on how many digits the quotient can give.
pub fn Calculator.divide(edit self, x: Number, y: Number, limit: Count) -> Number fails Problem {
  divisor = @rescale(y, limit)
  if @is_constant_zero(x) { zero } else { @operation(:divide(x.id, divisor.id, Divider())) }
}

// Reads the leading digits of x straight away. It fails with :negative_root if `sign(x, limit)` is
// :less, and with :near_zero if that's undecided, unless x has come out as exactly 0 by then.
pub fn Calculator.sqrt(edit self, x: Number, limit: Count) -> Number fails Problem {
  match @sign(x, limit) {
    :less => fail :negative_root
    :undecided => if @stream(x).is_zero_by(limit) { zero } else { fail :near_zero }
    :greater => {
      radicand = @rescale(x, limit)
      @operation(:sqrt(radicand.id, SquareRoot()))
    }
  }
}

// Returns the same value without the leading zeros that cancellation leaves, so that its first
// digit is at least 65 in size. It fails with :near_zero if `sign(x, limit)` is undecided.
pub fn Calculator.rescale(edit self, x: Number, limit: Count) -> Number fails Problem {
  if @sign(x, limit) == :undecided { fail :near_zero }
  if is_scaled(@stream(x)) { return x }
  if @rescaled.get(x.id) is some(scaled) { return scaled }

  // The sign was certain within the limit, so this reads at most two digits past it.
  var scaler = Scaler()
  while not scaler.has_lead() {
    @network.pull(x.id, scaler.places + 1)
    scaler.extend_lead(@stream(x))
  }

  scaled = @operation(:rescale(x.id, scaler))
  @rescaled[x.id] = scaled
  scaled
}

// Returns one digit of x. The leading digit has index 0.
pub fn Calculator.digit(edit self, x: Number, index: Int) -> Digit fails Problem {
  require 0 <= index < 1 << 30

  @network.pull(x.id, index + 1)
  Digit(@stream(x).at(index + 1))
}

// Returns the first `count` digits of x.
pub fn Calculator.prefix(edit self, x: Number, count: Count) -> Prefix fails Problem {
  @network.pull(x.id, count)
  known = @stream(x)
  Prefix {
    digits: List.filled_by(count, index => Digit(known.at(index + 1))),
    exponent: known.exponent,
  }
}

// Pulls digits until the order of x and y is certain, and at most `limit` from each. Equal numbers
// are :undecided. So may be any two that differ by at most 4 units in the last place of their
// prefixes of that length, taking the prefix with the greater exponent.
pub fn Calculator.compare(edit self, x: Number, y: Number, limit: Count) -> Order fails Problem {
  comparison.compare(edit @network, x.id, y.id, limit)
}

// Compares x with zero.
pub fn Calculator.sign(edit self, x: Number, limit: Count) -> Order fails Problem {
  @compare(x, zero, limit)
}

// Returns the positions in xs of the numbers that may be the least, in order. The true least is
// always among them. So one position is a certain answer, and several are undecided within the
// limit.
pub fn Calculator.least(edit self, xs: [Number], limit: Count) -> List<Int> fails Problem {
  comparison.least(edit @network, xs.map(x => x.id), limit)
}

// Returns how many digits x has given so far. An exact result stops at its last one.
pub fn Calculator.digits_known(self, x: Number) -> Int { @stream(x).digits.size }

// Returns how many digits all the operations have computed so far. Constants aren't counted.
pub fn Calculator.digits_computed(self) -> Int { @network.digits_computed }

fn Calculator.constant(edit self, take value: Stream) -> Number {
  Number { id: @network.insert(:constant, value) }
}

fn Calculator.operation(edit self, operation: network.Operation) -> Number {
  Number { id: @network.insert(operation) }
}

fn Calculator.stream(self, x: Number) -> read Stream { @network.stream(x.id) }

fn Calculator.is_constant_zero(self, x: Number) -> Bool { @stream(x).is_constant_zero() }

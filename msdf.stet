// Arithmetic that gives signed digits on demand, most significant digit first.

pub module

import ./comparison
import ./decimals
import ./floats
import ./least
import ./network { Network }
import ./node { Id, Kind }
import ./numeral
import ./pipeline
import ./problem
import ./puller
import ./rescaling
import ./slow { Precision }
import ./sorting
import ./stream { Stream, digit_bits }
import ./units/scaler { is_scaled }

// A digit in radix 256, from -255 to 255.
pub type Digit = stream.Digit

// A power of two, from -2^60 to 2^60.
pub type Exponent = stream.Exponent

// A number of digits, or a limit on them, from 1 to 2^30.
pub type Count = stream.Count

// A number of decimal places, from 0 to 100,000.
pub type Places = decimals.Places

// One of less, greater and undecided.
pub type Order = comparison.Order

// Says why a number or a digit was refused.
pub type Problem = problem.Problem

// Tells one Calculator's numbers from another's. A frame's number makes a good one.
pub type Tag = Int where 0 <= it < 1 << 32

// Stands for a real number in the Calculator that made it, and means nothing in any other. One with
// a different tag panics if it's given this. A copy of the Calculator has the Numbers that were
// made before it was copied. It keeps the tag, so nothing stops the two from misreading later ones.
pub type Number { id: Id, tag: u32 }

Number is Equal

// A number's leading digits. They stand for 2^exponent * (digits[0] / 256 + digits[1] / 256^2 + …).
pub data Prefix { digits: List<Digit>, exponent: Exponent }

// The true value is within 2^error_exponent() of the prefix, which is one unit in its last place.
pub fn Prefix.error_exponent(self) -> Int { @exponent - digit_bits * @digits.size }

// Returns the float that's nearest to the prefix's exact value, and at a tie the one whose last bit
// is 0. A value that rounds past the largest float gives an infinity.
pub fn Prefix.to_float(self) -> F64 { floats.of_digits(@digits, @exponent) }

// The lowest and the highest that a number could round to, going by the digits that were read.
pub data Rounded<T: Owned + Equal> { low: T, high: T }

// Whether the two are the same, and so are the true value, correctly rounded.
pub fn Rounded.is_certain(self) -> Bool { @low == @high }

// The claims on limits are about `Network.pull`, so nothing else may ask for more than one digit.
claim never uses puller.Puller.pull except [Network.pull]
claim never uses pipeline.Pipeline.pull except [Network.pull, Network.start]

// Holds numbers, and the digits that they've given. Dropping it frees them all.
pub type Calculator {
  tag: u32,
  network: Network,
  // What `rescale` returned for each number, so that a shared divisor is only rescaled once.
  rescaled: Map<Id, Number>,
}
  claim every id, scaled in @rescaled {
    id < scaled.id and @has(scaled) and @network.formulas()[scaled.id] == :same(id)
  }
  // No call changes a digit that has been given, even a call that fails.
  claim every method { @network.continues(old @network) }
  claim every method { @tag == old @tag }

pub fn Calculator.new(tag: Tag = 0) -> Calculator {
  claim result.tag == tag

  Calculator { tag: u32(tag), network: Network(), rescaled: Map() }
}

pub fn Calculator.int(edit self, value: Int) -> Number {
  claim @has(result)
    and every precision: Precision { @value(result, precision) == value * precision.power(0) }

  @number(@network.insert_int(value))
}

// Returns the float's exact value. So 0.1 is the float that's nearest to a tenth, and not a tenth.
pub simd fn Calculator.float(edit self, value: F64) -> Number fails Problem {
  claim if value.is_finite() { succeeds } else { fails :not_finite }
  claim every precision: Precision {
    if succeeds {
      @has(result) and @value(result, precision) == precision.of_float(value.bits())
    }
  }

  @number(floats.read(edit @network, value))
}

// Returns the exact value of a text such as "0.1", "-52.5" or "5.25E+1". Any other form fails with
// :not_decimal. More than 250,000 characters fail with :too_long, and so does a written power of
// ten that's outside -100,000 to 100,000.
pub fn Calculator.decimal(edit self, text: Str) -> Number fails Problem {
  claim succeeds == numeral.is_readable(text)
  claim if succeeds { @has(result) } else { fails :not_decimal or fails :too_long }
  claim every precision: Precision {
    if succeeds {
      @value(result, precision)
        == precision.of_decimal(numeral.whole_of(text), numeral.power_of(text))
    }
  }

  @number(decimals.read(edit @network, text))
}

// Returns exactly 2^exponent * (digits[0] / 256 + digits[1] / 256^2 + …).
pub fn Calculator.from_digits(edit self, take digits: List<Digit>, exponent: Exponent) -> Number {
  claim @has(result) and every precision: Precision {
    @value(result, precision) == whole_of(digits) * precision.power(exponent - 8 * digits.size)
  }

  @number(@network.insert_digits(digits, exponent))
}

pub inline fn Calculator.add(edit self, x: Number, y: Number) -> Number {
  claim @shares_tag(x) and @shares_tag(y)
  claim @has(result) or result == x
  claim every precision: Precision {
    @value(result, precision) == @value(x, precision) + @value(y, precision)
  }

  @check_tag(x)
  @check_tag(y)
  if @is_constant_zero(y) { x } else { @operation(:add, x.id, y.id) }
}

pub inline fn Calculator.subtract(edit self, x: Number, y: Number) -> Number {
  claim @shares_tag(x) and @shares_tag(y)
  claim @has(result) or result == x
  claim every precision: Precision {
    @value(result, precision) == @value(x, precision) - @value(y, precision)
  }

  @check_tag(x)
  @check_tag(y)
  if @is_constant_zero(y) { x } else { @operation(:subtract, x.id, y.id) }
}

pub fn Calculator.negate(edit self, x: Number) -> Number {
  claim @shares_tag(x)
  claim @has(result)
  claim every precision: Precision { @value(result, precision) == -@value(x, precision) }

  @subtract(@zero(), x)
}

pub inline fn Calculator.multiply(edit self, x: Number, y: Number) -> Number {
  claim @shares_tag(x) and @shares_tag(y)
  claim @has(result)
  claim every precision: Precision {
    @value(result, precision) == precision.product(@value(x, precision), @value(y, precision))
  }

  @check_tag(x)
  @check_tag(y)
  if @is_constant_zero(x) or @is_constant_zero(y) { return @zero() }
  @operation(:multiply, x.id, y.id)
}

// Reads the leading digits of y straight away, and fails with :near_zero if `sign(y, limit)` is
// undecided. The limit has no effect on how many digits the quotient can give.
pub fn Calculator.divide(edit self, x: Number, y: Number, limit: Count) -> Number fails Problem {
  claim @shares_tag(x) and @shares_tag(y)
  claim before Network.pull(_, _, count) { count <= limit + 2 }
  claim if succeeds { @is_nonzero(y) } else { fails :near_zero or fails :out_of_range }
  claim if fails :near_zero { @is_near_zero(y, limit) }
  claim if succeeds { @has(result) }
  claim every precision: Precision {
    if succeeds {
      @value(result, precision) == precision.quotient(@value(x, precision), @value(y, precision))
    }
  }

  @check_tag(x)
  @check_tag(y)
  divisor = @rescale(y, limit)
  if @is_constant_zero(x) { @zero() } else { @operation(:divide, x.id, divisor.id) }
}

// Reads the leading digits of x straight away. It fails with :negative_root if `sign(x, limit)` is
// :less, and with :near_zero if that's undecided, unless x has come out as exactly 0 by then.
pub fn Calculator.sqrt(edit self, x: Number, limit: Count) -> Number fails Problem {
  claim @shares_tag(x)
  claim before Network.pull(_, _, count) { count <= limit + 2 }
  claim if succeeds { @network.is_less(network.zero, x.id) or @is_zero(x) }
  claim if fails :negative_root { @network.is_less(x.id, network.zero) }
  claim if fails :near_zero { @is_near_zero(x, limit) }
  claim succeeds or fails :negative_root or fails :near_zero or fails :out_of_range
  claim if succeeds { @has(result) }
  claim every precision: Precision {
    if succeeds {
      @value(result, precision) == precision.root(@value(x, precision))
    }
  }

  match @sign(x, limit) {
    :less => fail :negative_root
    :undecided => if @is_zero_by(x, limit) { @zero() } else { fail :near_zero }
    :greater => {
      radicand = @rescale(x, limit)
      @operation(:sqrt, radicand.id, 0)
    }
  }
}

// Returns the same value without the leading zeros that cancellation leaves, so that its first
// digit is at least 65 in size. It fails with :near_zero if `sign(x, limit)` is undecided.
pub inline fn Calculator.rescale(edit self, x: Number, limit: Count) -> Number fails Problem {
  claim @shares_tag(x)
  claim before Network.pull(_, _, count) { count <= limit + 2 }
  claim if succeeds { @is_nonzero(x) } else { fails :near_zero or fails :out_of_range }
  claim if fails :near_zero { @is_near_zero(x, limit) }
  claim if succeeds { (old self).has(x) and @has(result) }
  claim every precision: Precision {
    if succeeds { @value(result, precision) == @value(x, precision) }
  }

  @check_tag(x)
  @network.start(x.id)
  proof { comparison.first_digits_settle(@network, x.id, network.zero) }

  if is_scaled(@network.node(x.id)) { x } else { @drop_leading_zeros(x, limit) }
}

fn Calculator.drop_leading_zeros(edit self, x: Number, limit: Count) -> Number fails Problem {
  claim before Network.pull(_, _, count) { count <= limit + 2 }
  claim if succeeds { @is_nonzero(x) } else { fails :near_zero or fails :out_of_range }
  claim if fails :near_zero { @is_near_zero(x, limit) }
  claim if succeeds { (old self).has(x) and @has(result) }
  claim every precision: Precision {
    if succeeds { @value(result, precision) == @value(x, precision) }
  }

  if @sign(x, limit) == :undecided { fail :near_zero }
  if @rescaled.get(x.id) is some(scaled) { return scaled }

  scaled = @number(rescaling.insert(edit @network, x.id, limit))
  @rescaled[x.id] = scaled
  scaled
}

// Returns one digit of x. The leading digit has index 0.
pub fn Calculator.digit(edit self, x: Number, index: Int) -> Digit fails Problem {
  claim @shares_tag(x)
  require 0 <= index < stream.max_count
  claim @network.keeps_to_delays(x.id, index + 1, old @network)
  claim succeeds or fails :out_of_range
  claim if succeeds { @has_given(x, index, result) }

  @check_tag(x)
  @network.pull(x.id, index + 1)
  Digit(@network.at(x.id, index + 1))
}

// Returns the first `count` digits of x.
pub fn Calculator.prefix(edit self, x: Number, count: Count) -> Prefix fails Problem {
  claim @shares_tag(x)
  claim @network.keeps_to_delays(x.id, count, old @network)
  claim succeeds or fails :out_of_range
  claim if succeeds {
    result.digits.size == count and result.exponent == @network.exponent(x.id)
  }

  claim if succeeds {
    every index, digit in result.digits { @has_given(x, index, digit) }
  }

  claim every precision: Precision {
    if succeeds { result.is_within_error_of(@value(x, precision), precision) }
  } by {
    if succeeds {
      network.prefix_is_within_error(@network, x.id, result.digits, precision)
    }
  }

  @check_tag(x)
  @network.pull(x.id, count)
  Prefix {
    digits: List.filled_by(count, index => Digit(@network.at(x.id, index + 1))),
    exponent: @network.node(x.id).exponent,
  }
}

// Pulls digits until the order of x and y is certain, and at most `limit` from each. Equal numbers
// are :undecided. So are any two whose prefixes of that length differ by no more than their errors
// added together, where a number that has come out exact by then has no error.
pub fn Calculator.compare(edit self, x: Number, y: Number, limit: Count) -> Order fails Problem {
  claim @shares_tag(x) and @shares_tag(y)
  claim before Network.pull(_, _, count) { count <= limit }
  claim succeeds or fails :out_of_range
  claim if succeeds {
    comparison.is_true_order(@network, x.id, y.id, limit, result)
  }

  @check_tag(x)
  @check_tag(y)
  comparison.compare(edit @network, x.id, y.id, limit)
}

// Compares x with zero.
pub inline fn Calculator.sign(edit self, x: Number, limit: Count) -> Order fails Problem {
  claim @shares_tag(x)
  claim if succeeds and result != :undecided {
    @network.has_given(x.id, 1) and @network.record(x.id).shows_sign_by(limit)
  }

  claim before Network.pull(_, _, count) { count <= limit }
  claim succeeds or fails :out_of_range
  claim if succeeds {
    comparison.is_true_order(@network, x.id, network.zero, limit, result)
  }

  @check_tag(x)
  comparison.sign(edit @network, x.id, limit)
}

// Returns the positions in xs of the numbers that may be the least, in order. The true least is
// always among them, and none that `compare` finds greater than another of xs. So one position is a
// certain answer, and several are undecided within the limit.
pub fn Calculator.least(edit self, xs: [Number], limit: Count) -> List<Int> fails Problem {
  claim every x in xs { @shares_tag(x) }
  claim before Network.pull(_, _, count) { count <= limit }
  claim succeeds or fails :out_of_range
  claim if succeeds { least.has_every_least(@network, xs.map(x => x.id), result) }

  for x in xs { @check_tag(x) }
  least.find(edit @network, xs.map(x => x.id), limit)
}

// Returns positions in xs, in groups, with the least numbers first. Numbers that `compare` leaves
// undecided share a group, whose positions are in order. There are just enough whole groups to hold
// `wanted` positions, or all of them. It spends no digits on sorting the rest among themselves.
pub fn Calculator.least_first(edit self, xs: [Number], wanted: Int, limit: Count) -> List<List<Int>>
    fails Problem {
  claim every x in xs { @shares_tag(x) }
  require wanted >= 1
  claim before Network.pull(_, _, count) { count <= limit }
  claim succeeds or fails :out_of_range
  claim if succeeds { sorting.has_positions_once(result, xs.size, wanted) }
  claim if succeeds { sorting.has_just_enough(result, xs.size, wanted) }
  claim if succeeds { sorting.are_in_order(@network, xs.map(x => x.id), result) }

  for x in xs { @check_tag(x) }
  sorting.least_first(edit @network, xs.map(x => x.id), wanted, limit)
}

// Writes x with this many places, rounded to the nearest, and at a tie to the even last digit. It
// pulls digits until the answer is certain, and at most `limit`. It fails with :too_long if either
// text would have more than 100,000 digits before the point.
pub fn Calculator.to_decimal(edit self, x: Number, places: Places, limit: Count) -> Rounded<Text>
    fails Problem {
  claim @shares_tag(x)
  claim before Network.pull(_, _, count) { count <= limit }
  claim succeeds or fails :too_long or fails :out_of_range
  claim if succeeds {
    decimals.has_places(result.low, places) and decimals.has_places(result.high, places)
  }

  claim every precision: Precision {
    if succeeds {
      decimals.rounds_within(@value(x, precision), result.low, result.high, places, precision)
    }
  }

  @check_tag(x)
  (low, high) = decimals.write(edit @network, x.id, places, limit)
  Rounded { low, high }
}

// Rounds x as `Prefix.to_float` rounds a prefix, except that a zero is always +0. It pulls digits
// until the answer is certain, and at most `limit`.
pub fn Calculator.to_float(edit self, x: Number, limit: Count) -> Rounded<F64> fails Problem {
  claim @shares_tag(x)
  claim before Network.pull(_, _, count) { count <= limit }
  claim succeeds or fails :out_of_range
  claim every precision: Precision {
    if succeeds {
      floats.rounds_within(@value(x, precision), result.low, result.high, precision)
    }
  }

  @check_tag(x)
  (low, high) = floats.nearest(edit @network, x.id, limit)
  Rounded { low, high }
}

// Returns how many digits x has given so far. An exact result stops at its last one.
pub fn Calculator.digits_known(self, x: Number) -> Int {
  claim @shares_tag(x)

  @check_tag(x)
  @network.size(x.id)
}

// Returns how many digits all the operations have computed so far. Constants aren't counted.
pub fn Calculator.digits_computed(self) -> Int { @network.digits_computed() }

// Each method does this first, so that a slip shows even where the answer wouldn't depend on x.
inline fn Calculator.check_tag(self, x: Number) {
  if x.tag != @tag {
    panic("this Number is from a Calculator with a different tag")
  }
}

inline fn Calculator.number(self, id: Id) -> Number { Number { id, tag: @tag } }

// Every Calculator begins with this constant.
inline fn Calculator.zero(self) -> Number { @number(network.zero) }

inline fn Calculator.operation(edit self, kind: Kind, x: Id, y: Id) -> Number {
  proved require kind != :constant and kind != :staged and kind != :rescale
  claim x < result.id == (old @network).count()
    and @has(result)
    and identical(@rescaled, old @rescaled)
  claim @network.formulas()[result.id] == pipeline.formula_of(kind, x, y)

  @number(@network.join(kind, x, y))
}

inline fn Calculator.is_constant_zero(self, x: Number) -> Bool {
  proved require @shares_tag(x)
  claim @has(x)
  claim every precision: Precision {
    if result { @value(x, precision) == 0 }
  } by {
    network.zeros_are_zero(@network, x.id, precision)
  }

  @network.node(x.id).is_constant_zero()
}

// Whether the digits up to this place show that the value is exactly 0.
fn Calculator.is_zero_by(self, x: Number, place: Int) -> Bool {
  claim every precision: Precision {
    if result { @value(x, precision) == 0 }
  } by {
    network.zeros_are_zero(@network, x.id, precision)
  }

  @network.ends_by(x.id, place)
    and @network.size(x.id).all_below(index => @network.at(x.id, index + 1) == 0)
}

// This digit of x is on record, where `Network.continues` keeps it from changing.
spec fn Calculator.has_given(self, x: Number, index: Int, digit: Int) -> Bool {
  @network.has_given(x.id, index + 1) and @network.record(x.id).digit(index + 1) == digit
}

// A method that claims this of an argument can neither return nor fail if the tags differ.
spec fn Calculator.shares_tag(self, x: Number) -> Bool { x.tag == @tag }

// Whether x could be one of this Calculator's numbers.
spec fn Calculator.has(self, x: Number) -> Bool { @shares_tag(x) and x.id < @network.count() }

// Returns what the slow calculation in slow.stet says that x is.
spec fn Calculator.value(self, x: Number, precision: Precision) -> Int {
  @network.value(x.id, precision)
}

spec fn Calculator.is_zero(self, x: Number) -> Bool {
  every precision: Precision { @value(x, precision) == 0 }
}

spec fn Calculator.is_nonzero(self, x: Number) -> Bool {
  @network.is_less(x.id, network.zero) or @network.is_less(network.zero, x.id)
}

spec fn Calculator.is_near_zero(self, x: Number, limit: Count) -> Bool {
  @network.are_close(x.id, network.zero, limit)
}

spec fn Prefix.is_within_error_of(self, value: Int, precision: Precision) -> Bool {
  unit = precision.power(@error_exponent())
  (value - whole_of(@digits) * unit).abs() <= unit
}

// Returns digits as a whole number.
spec fn whole_of(digits: [Digit]) -> Int {
  Stream.of(digits, is_finished: true).prefix(digits.size)
}

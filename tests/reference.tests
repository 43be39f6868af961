// The slow calculation that the package is tested against. It's interval arithmetic on big
// integers, rounded outward, and it shares no code with the package.
import big { Integer }

const precision = 10_000  // In bits. The longest prefix that's tested has 8,000.

// The true value is between low * 2^power and high * 2^power.
pub data Interval { low: Integer, high: Integer, power: Int }

pub fn exactly(whole: Integer, power: Int) -> Interval {
  Interval { low: whole, high: whole, power: if whole.is_zero() { 0 } else { power } }
}

pub fn of_int(value: Int) -> Interval { exactly(Integer.from_int(value), 0) }

pub fn of_float(value: F64) -> Interval {
  bits = value.bits()
  biased = Int((bits >> 52) & 0x7ff)
  whole = Int(bits & ((1 << 52) - 1)) + if biased == 0 { 0 } else { 1 << 52 }
  exactly(Integer.from_int(if value < 0.0 { -whole } else { whole }), max(biased, 1) - 1075)
}

pub fn of_digits(digits: [Int], exponent: Int) -> Interval {
  var whole = Integer.from_int(0)
  for digit in digits { whole = whole.mul_int(256).add_int(digit) }
  exactly(whole, exponent - 8 * digits.size)
}

// Returns whole * 10^power.
pub fn of_decimal(whole: Integer, power: Int) -> Interval {
  scale = Integer.from_int(10).pow(power.abs())
  if power >= 0 {
    exactly(whole.mul(scale), 0)
  } else {
    exactly(whole, 0).divide(exactly(scale, 0))
  }
}

// Returns everything from -2^power to 2^power.
pub fn plus_or_minus(power: Int) -> Interval {
  Interval { low: Integer.from_int(-1), high: Integer.from_int(1), power }
}

pub fn Interval.is_zero(self) -> Bool { @low.is_zero() and @high.is_zero() }

pub fn Interval.is_positive(self) -> Bool { @low.sign() > 0 }

pub fn Interval.is_negative(self) -> Bool { @high.sign() < 0 }

pub fn Interval.negate(self) -> Interval {
  Interval { low: @high.neg(), high: @low.neg(), power: @power }
}

pub fn Interval.add(self, other: Interval) -> Interval {
  power = min(@power, other.power)
  rounded(
    @low.shl(@power - power).add(other.low.shl(other.power - power)),
    @high.shl(@power - power).add(other.high.shl(other.power - power)),
    power,
  )
}

pub fn Interval.subtract(self, other: Interval) -> Interval { @add(other.negate()) }

pub fn Interval.multiply(self, other: Interval) -> Interval {
  ends = [@low, @high].flat_map(end => [end.mul(other.low), end.mul(other.high)])
  hull(ends, @power + other.power)
}

pub fn Interval.divide(self, other: Interval) -> Interval {
  expect other.is_positive() or other.is_negative()
  var ends = List<Integer>()
  extra = precision + other.high.magnitude.bit_length()
  for end in [@low, @high] {
    for divisor in [other.low, other.high] {
      division = end.shl(extra).div_rem_floor(divisor) else panic("the divisor isn't zero")
      ends.push(division.quotient)
      if not division.remainder.is_zero() { ends.push(division.quotient.add_int(1)) }
    }
  }

  hull(ends, @power - other.power - extra)
}

pub fn Interval.sqrt(self) -> Interval {
  expect @low.sign() >= 0
  extra = 2 * precision + @power.floor_mod(2)
  high = @high.magnitude.shl(extra)
  root = high.sqrt()
  rounded(
    @low.magnitude.shl(extra).sqrt().to_integer(),
    root.to_integer().add_int(if root.mul(root) == high { 0 } else { 1 }),
    (@power - extra) / 2,
  )
}

// Whether every value in the interval is at most 2^power from zero.
pub fn Interval.is_within(self, power: Int) -> Bool {
  [@low, @high].all(end => {
    end.is_zero()
      or end.magnitude.bit_length() + @power <= power
      or (end.magnitude.count_ones() == 1 and end.magnitude.bit_length() + @power == power + 1)
  })
}

fn hull(take ends: List<Integer>, power: Int) -> Interval {
  ends.sort_with((a, b) => a.compare(b) < 0)
  rounded(ends[0], ends[ends.size - 1], power)
}

fn rounded(low: Integer, high: Integer, power: Int) -> Interval {
  if low.is_zero() and high.is_zero() { return of_int(0) }
  extra = max(max(low.magnitude.bit_length(), high.magnitude.bit_length()) - precision, 0)
  Interval { low: low.shr(extra), high: high.neg().shr(extra).neg(), power: power + extra }
}

expect of_int(8).is_within(3) and of_int(-7).is_within(3) and not of_int(-9).is_within(3)
expect of_float(-0.75).subtract(of_digits([-1, 64], 8)).is_zero()

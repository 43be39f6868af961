// Reads decimals, and rounds a number to a count of decimal places. A rounded value is kept in
// *units* of its last place.

part proofs/decimals

import big { Integer }
import ./dyadic { Dyadic }
import ./network { Network }
import ./node { Id }
import ./numeral { Numeral }
import ./problem { Problem }
import ./proofs/accuracy
import ./rounding { Obstacle, Tie, narrow }
import ./slow { Precision, least_bits }
import ./span { Span }
import ./stream { Count }

pub type Places = Int where 0 <= it <= 100_000

// A text may have this many digits before its point.
const max_digits = 100_000

// A digit holds from 3 to 4 bits, so 2 to these powers is well short of that, and well past it.
const short_bits = 3 * max_digits
const long_bits = 4 * max_digits

// Adds a number that has a text's exact value. That's a quotient, unless binary can hold it.
pub fn read(edit numbers: Network, text: Str) -> Id fails Problem {
  claim succeeds == numeral.is_readable(text)
  claim if succeeds { result < numbers.count() } else { fails :not_decimal or fails :too_long }
  claim numbers.continues(old numbers)
  claim every precision: Precision {
    if succeeds {
      numbers.value(result, precision)
        == precision.of_decimal(numeral.whole_of(text), numeral.power_of(text))
    }
  } by {
    accuracy.tens_are_fives(numeral.whole_of(text), numeral.power_of(text), precision)
  }

  Numeral { whole, power } = numeral.read(text)

  // A power of ten is a power of two, which is only a scale, times a power of five.
  fives = Integer.from_int(5).pow(power.abs())
  if power >= 0 { return numbers.insert_big(whole.mul(fives), power) }

  division = whole.div_rem_truncated(fives) else panic("a power of five isn't 0")
  if division.remainder.is_zero() { return numbers.insert_big(division.quotient, power) }

  dividend = numbers.insert_big(whole, power)
  divisor = numbers.insert_big(fives, 0)
  numbers.join(:divide, dividend, divisor)
}

// Returns the lowest and the highest text that `limit` digits allow a number to round to.
pub fn write(edit numbers: Network, id: Id, places: Places, limit: Count) -> (Text, Text)
    fails Problem {
  claim before Network.pull(_, _, count) { count <= limit }
  claim succeeds or fails :too_long or fails :out_of_range
  claim numbers.continues(old numbers)
  claim if succeeds {
    has_places(result.0, places) and has_places(result.1, places)
  }

  claim every precision: Precision {
    if succeeds {
      rounds_within(numbers.value(id, precision), result.0, result.1, places, precision)
    }
  }

  grid = Grid { places, scale: Integer.from_int(10).pow(places) }
  last = narrow(edit numbers, id, limit, grid.power(), span => grid.obstacle(span))
  (low, high) = (grid.round(last.low), grid.round(last.high))
  if grid.is_too_long(low) or grid.is_too_long(high) { fail :too_long }
  (numeral.write(low, places), numeral.write(high, places))
}

pub spec fn has_places(text: [u8], places: Int) -> Bool {
  numeral.is_decimal(text) and numeral.power_of(text) == -places
}

// Whether a value, correctly rounded, is at least one text and at most another.
pub spec fn rounds_within(
  value: Int,
  low: [u8],
  high: [u8],
  places: Int,
  precision: Precision,
) -> Bool {
  precision.reaches_units(value, numeral.whole_of(low), places)
    and precision.reaches_units(-value, -numeral.whole_of(high), places)
}

// `scale` is 10^places, which is how many units make 1.
type Grid { places: Places, scale: Integer }
  claim @scale.value() == big.power(10, @places)

// Returns the greatest power of two that's less than a unit.
fn Grid.power(self) -> Int { -@scale.magnitude.bit_length() }

// Returns a value in units, rounded. If that's too long, it may return a smaller value that has the
// same sign and is too long as well.
fn Grid.round(self, value: Dyadic) -> Integer {
  claim every precision: Precision {
    if result.value().abs() < big.power(10, max_digits + @places) {
      is_rounding(result.value(), value.value(precision), @places, precision)
    }
  } by {
    if value.power > long_bits and value.whole.value() != 0 {
      is_long(value.whole.value(), max_digits, @places)
    } else if value.power >= 0 {
      whole_is_rounded(result.value(), value.whole.value(), value.power, @places, precision)
    } else {
      quotient_is_rounded(result.value(), value.whole.value(), value.power, @places, precision)
    }
  }

  (scaled, power) = (value.whole.mul(@scale), Int(value.power))
  if power >= 0 { return scaled.shl(min(power, long_bits)) }
  if scaled.magnitude.bit_length() < -power {
    proof big.power_of_two_is_monotonic(scaled.magnitude.bit_length() + 1, -power)
    return Integer.from_int(0)
  }

  scaled.div_rounded(Integer.from_int(1).shl(-power), :half_even) else panic("a power isn't 0")
}

// The first test only saves working out the bound, which takes milliseconds.
fn Grid.is_too_long(self, units: Integer) -> Bool {
  claim result == (units.value().abs() >= big.power(10, max_digits + @places)) by {
    if units.magnitude.bit_length() <= short_bits {
      is_short(units.magnitude.bit_length(), max_digits + @places)
    }
  }

  units.magnitude.bit_length() > short_bits and units.abs().compare(@bound()) >= 0
}

// Returns the fewest units that are too long.
fn Grid.bound(self) -> Integer { Integer.from_int(10).pow(max_digits + @places) }

// Everything that's too long, on one side of 0, counts as the same rounding.
fn Grid.obstacle(self, span: Span) -> Obstacle? {
  (low, high) = (@round(span.low), @round(span.high))
  match (@is_too_long(low), @is_too_long(high)) {
    (true, true) => none  // A span that reached 0 would have been far narrower than this.
    (true, false) => :straddles(@tie_above(@bound().neg()))
    (false, true) => :straddles(@tie_above(@bound().sub_int(1)))
    (false, false) if low == high => none
    (false, false) if span.power() > @power() => :too_wide(@power())
    (false, false) => :straddles(@tie_above(low))
  }
}

fn Grid.tie_above(self, units: Integer) -> Tie {
  Tie { numerator: units.mul_int(2).add_int(1), denominator: @scale, power: -1 }
}

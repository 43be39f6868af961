// Rounds a number to a count of decimal places. A rounded value is kept in *units* of its last
// place.

import big { Integer }
import ./network { Network }
import ./node { Id }
import ./numeral
import ./problem { Problem }
import ./span { Obstacle, Span, Tie, narrow }

pub type Places = Int where 0 <= it <= 100_000

// A text may have this many digits before its point.
const max_digits = 100_000

// A digit holds from 3 to 4 bits, so 2 to these powers is well short of that, and well past it.
const short_bits = 3 * max_digits
const long_bits = 4 * max_digits

// Returns the lowest and the highest text that `limit` digits allow a number to round to.
pub fn write(edit numbers: Network, id: Id, places: Places, limit: Int) -> (Text, Text)
    fails Problem {
  proved require 1 <= limit <= 1 << 30
  claim before Network.pull(_, _, count) { count <= limit }
  claim succeeds or fails :too_long or fails :out_of_range
  claim numbers.continues(old numbers)

  grid = Grid { places, scale: Integer.from_int(10).pow(places) }
  last = narrow(edit numbers, id, limit, grid.power(), span => grid.obstacle(span))
  (low, high) = (grid.round(last.low, last.power), grid.round(last.high, last.power))
  if grid.is_too_long(low) or grid.is_too_long(high) { fail :too_long }
  (numeral.write(low, places), numeral.write(high, places))
}

// `scale` is 10^places, which is how many units make 1.
type Grid { places: Places, scale: Integer }

// Returns the greatest power of two that's less than a unit.
fn Grid.power(self) -> Int { -@scale.magnitude.bit_length() }

// Returns whole * 2^power in units, rounded. If that's too long, it may return a smaller value that
// has the same sign and is too long as well.
fn Grid.round(self, whole: Integer, power: Int) -> Integer {
  scaled = whole.mul(@scale)
  if power >= 0 { return scaled.shl(min(power, long_bits)) }
  if scaled.magnitude.bit_length() < -power { return Integer.from_int(0) }
  scaled.div_rounded(Integer.from_int(1).shl(-power), :half_even) else panic("a power isn't 0")
}

// The first test only saves working out the bound, which takes milliseconds.
fn Grid.is_too_long(self, units: Integer) -> Bool {
  units.magnitude.bit_length() > short_bits and units.abs().compare(@bound()) >= 0
}

// Returns the fewest units that are too long.
fn Grid.bound(self) -> Integer { Integer.from_int(10).pow(max_digits + @places) }

// Everything that's too long, on one side of 0, counts as the same rounding.
fn Grid.obstacle(self, span: Span) -> Obstacle? {
  (low, high) = (@round(span.low, span.power), @round(span.high, span.power))
  match (@is_too_long(low), @is_too_long(high)) {
    (true, true) => none  // A span that reached 0 would have been far narrower than this.
    (true, false) => :straddles(@tie_above(@bound().neg()))
    (false, true) => :straddles(@tie_above(@bound().sub_int(1)))
    (false, false) if low == high => none
    (false, false) if span.power > @power() => :too_wide(@power())
    (false, false) => :straddles(@tie_above(low))
  }
}

fn Grid.tie_above(self, units: Integer) -> Tie {
  Tie { numerator: units.mul_int(2).add_int(1), denominator: @scale, power: -1 }
}

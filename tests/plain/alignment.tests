// Lines up two streams whose exponents differ, so that they can be added a column at a time.

import ./stream { Stream, digit_bits, radix }

// After n columns, the total so far is off by at most 2^9 units of column n, since each of the two
// streams is off by at most its weight.
pub const error_bits = digit_bits + 1

// Column n holds digit n - skip of each stream, times its weight. The column's unit is
// 2^exponent / 256^(n + 1), where exponent is the greater of the two streams'.
pub type Alignment { pub readonly skip: Int, weight: Int }

pub fn Alignment.new(stream: Stream, other: Stream, sign: Int = 1) -> Alignment {
  lower_by = max(other.exponent - stream.exponent, 0)
  Alignment { skip: lower_by / digit_bits, weight: sign * (radix >> (lower_by % digit_bits)) }
}

pub fn Alignment.skipping_at_most(self, columns: Int) -> Alignment {
  Alignment { skip: min(@skip, columns), weight: @weight }
}

pub fn Alignment.term(self, stream: Stream, column: Int) -> Int {
  stream.at(column - @skip) * @weight
}

// Whether every term after this column is 0.
pub fn Alignment.ends_by(self, stream: Stream, column: Int) -> Bool {
  stream.ends_by(max(column - @skip, 0))
}

// Returns the most that the terms after this column can add up to, in this column's units.
pub fn Alignment.error(self, stream: Stream, column: Int) -> Int {
  if @ends_by(stream, column) { 0 } else { @weight.abs() }
}

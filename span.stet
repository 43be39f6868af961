// All that a number could be, going by its first few digits. Rounding and sorting work on these.

part proofs/span

import big { Integer, Nat }
import ./dyadic { Dyadic }
import ./network { Network }
import ./node { Id }
import ./proofs/accuracy
import ./slow { Precision }
import ./stream { Count, Stream, digit_bits, radix }

// A prefix less its error, and plus its error. Both are in units of the prefix's last place.
pub data Span { low: Dyadic, high: Dyadic }

// Returns the span of a number's first `count` digits. Once this and `bytes` are inlined, the loops
// over a long prefix use vectors.
pub inline fn Span.new(numbers: Network, id: Id, count: Count) -> Span {
  proved require numbers.has_given(id, count)
  claim every precision: Precision { result.encloses(numbers.value(id, precision), precision) } by {
    prefix_encloses(numbers, id, count, precision)
  }

  power = numbers.node(id).exponent - digit_bits * count
  error = if numbers.ends_by(id, count) { 0 } else { 1 }
  if count <= short {
    whole = short_prefix(numbers, id, count)
    (low, high) = (Integer.from_int(whole - error), Integer.from_int(whole + error))
    return Span { low: Dyadic(low, power), high: Dyadic(high, power) }
  }

  (plus, minus) = (bytes(numbers, id, count, 1), bytes(numbers, id, count, -1))
  proof bytes_make_prefix(numbers.record(id), plus, minus, count)
  whole = Nat.from_bytes(plus).to_integer().sub(Nat.from_bytes(minus).to_integer())
  Span { low: Dyadic(whole.sub_int(error), power), high: Dyadic(whole.add_int(error), power) }
}

// Returns the place value of the prefix's last digit.
pub fn Span.power(self) -> Int { @low.power }

// Whether there's a gap between the two, with this one below it.
pub fn Span.is_below(self, other: Span) -> Bool { @high.is_below(other.low) }

pub spec fn Span.encloses(self, value: Int, precision: Precision) -> Bool {
  @low.value(precision) <= value <= @high.value(precision)
}

// This many digits fit in an Int, and are all that most numbers give.
const short = 7

fn short_prefix(numbers: Network, id: Id, count: Count) -> Int {
  proved require numbers.has_given(id, count)
  claim result == numbers.record(id).prefix(count)

  var whole = 0
  for done in 0..count { whole = whole * radix + numbers.at(id, done + 1) }

  whole
}

// Returns the sizes of the digits that have this sign, and 0 for the others.
inline fn bytes(numbers: Network, id: Id, count: Count, sign: Int) -> List<u8> {
  proved require numbers.has_given(id, count)
  claim result.size == count
  claim every at, byte in result { byte == max(sign * numbers.record(id).digit(at + 1), 0) }

  List.filled_by(count, at => u8(max(sign * numbers.at(id, at + 1), 0)))
}

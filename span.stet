// Says all that a number could be, and pulls just enough digits for that to round in the same way.
//
// Rounding takes arithmetic on big numbers, which is too slow to do after every digit. So a
// rounding names an obstacle, and digits are pulled until that's out of the way. Each span lies
// within the one before it, so none that's passed over could have been the last that was needed.

part proofs/span

import big { Integer, Nat }
import ./dyadic { Power, Whole, in_least_units }
import ./network { Network }
import ./node { Id }
import ./problem { Problem }
import ./proofs/accuracy
import ./slow { Precision, least_bits }
import ./stream { Count, Exponent, Stream, digit_bits, radix }

// A prefix less its error, and plus its error, in units of 2^power.
pub data Span { low: Whole, high: Whole, power: Power }

pub spec fn Span.encloses(self, value: Int, precision: Precision) -> Bool {
  unit = precision.power(@power)
  @low.value() * unit <= value <= @high.value() * unit
}

// These are its ends in a unit that all spans share.
pub spec fn Span.bottom(self) -> Int { in_least_units(@low.value(), @power) }

pub spec fn Span.top(self) -> Int { in_least_units(@high.value(), @power) }

// Whether a number's value is at most this many of the unit that spans share.
pub spec fn is_at_most(numbers: Network, id: Int, units: Int) -> Bool {
  opaque
  0 <= id < numbers.count() and every precision: Precision {
    numbers.value(id, precision) <= units * precision.power(-least_bits)
  }
}

pub spec fn is_at_least(numbers: Network, id: Int, units: Int) -> Bool {
  opaque
  0 <= id < numbers.count() and every precision: Precision {
    numbers.value(id, precision) >= units * precision.power(-least_bits)
  }
}

// Returns the span of the digits that a started number has given, up to the limit.
pub fn known(numbers: Network, id: Id, limit: Count) -> Span {
  proved require numbers.has_given(id, 1)
  claim is_at_least(numbers, id, result.bottom()) and is_at_most(numbers, id, result.top()) by {
    ends_hold(result, numbers, id)
  }

  count = numbers.size(id).clamp(1, limit)  // The constant 0 has no digits.
  Reader { id, limit, exponent: numbers.node(id).exponent, count }.span(numbers)
}

// A value where the rounding changes, which is numerator / denominator * 2^power.
pub data Tie { numerator: Integer, denominator: Integer, power: Int }

// Says why a span's ends are rounded differently.
pub type Obstacle =
  | too_wide(power: Int)  // They will be for as long as the error is more than 2^power.
  | straddles(Tie)        // They will be until one of them reaches this, or leaves it.

// Returns the first span that has no obstacle, or else the one at the limit. A span that reaches 0
// is taken to have one for as long as its error is more than 2^zero_power.
pub fn narrow(
  edit numbers: Network,
  id: Id,
  limit: Count,
  zero_power: Int,
  find_obstacle: fn(Span) -> Obstacle?,
) -> Span fails Problem {
  claim before Network.pull(_, _, count) { count <= limit }
  claim succeeds or fails :out_of_range
  claim numbers.continues(old numbers)
  claim every precision: Precision {
    if succeeds { result.encloses(numbers.value(id, precision), precision) }
  }

  numbers.start(id)
  var reader = Reader { id, limit, exponent: numbers.node(id).exponent }
  reader.pass_zeros(edit numbers, zero_power)
  loop {
    invariant numbers.continues(old numbers) and reader.is_in(numbers)
    invariant reader.id == id and reader.limit == limit

    span = reader.span(numbers)
    if reader.is_done(numbers) { return span }

    obstacle = find_obstacle(span) else return span
    match obstacle {
      :too_wide(power) => reader.reach(edit numbers, power)
      :straddles(tie) => reader.pass_tie(edit numbers, span, tie)
    }
  }
}

// Has read the first `count` digits of a number, which may know more.
type Reader { id: Id, limit: Count, exponent: Exponent, count: Count = 1 }

// Returns the place value of the last digit that was read.
fn Reader.power(self) -> Int { @exponent - digit_bits * @count }

fn Reader.is_done(self, numbers: Network) -> Bool {
  @count == @limit or numbers.ends_by(@id, @count)
}

fn Reader.next_digit(edit self, edit numbers: Network) -> Int fails Problem {
  proved require @is_in(numbers) and @count < @limit
  claim before Network.pull(_, _, count) { count <= old @limit }
  claim succeeds or fails :out_of_range
  claim numbers.continues(old numbers)
  claim if succeeds { @is_in(numbers) and @id == old @id and @limit == old @limit }

  @count += 1
  numbers.pull(@id, @count)
  numbers.at(@id, @count)
}

// Reads on until the error is at most 2^power.
fn Reader.reach(edit self, edit numbers: Network, power: Int) fails Problem {
  require power < @power()
  proved require @is_in(numbers)
  claim before Network.pull(_, _, count) { count <= old @limit }
  claim succeeds or fails :out_of_range
  claim numbers.continues(old numbers)
  claim if succeeds { @is_in(numbers) and @id == old @id and @limit == old @limit }

  @count = min((@exponent - power).ceil_div(digit_bits), @limit)
  numbers.pull(@id, @count)
}

// Reads on while the span reaches 0, and its error is more than 2^power. After that, a large power
// means a large number, so no big number is ever shifted by anything like an exponent's range.
fn Reader.pass_zeros(edit self, edit numbers: Network, power: Int) fails Problem {
  proved require @is_in(numbers)
  claim before Network.pull(_, _, count) { count <= old @limit }
  claim succeeds or fails :out_of_range
  claim numbers.continues(old numbers)
  claim if succeeds { @is_in(numbers) and @id == old @id and @limit == old @limit }

  var whole = numbers.at(@id, 1)
  while whole.abs() <= 1 and @power() > power and not @is_done(numbers) {
    whole = whole * radix + @next_digit(edit numbers)
  }
}

// Reads on until an end of the span reaches the tie, or leaves it. That may be never, so a digit
// takes the same time however many have been read.
fn Reader.pass_tie(edit self, edit numbers: Network, span: Span, tie: Tie) fails Problem {
  proved require @is_in(numbers) and @count < @limit
  claim before Network.pull(_, _, count) { count <= old @limit }
  claim succeeds or fails :out_of_range
  claim numbers.continues(old numbers)
  claim if succeeds { @is_in(numbers) and @id == old @id and @limit == old @limit }

  // The gap is from the lower end up to the tie, and `unit` is the last place in the same terms.
  unit = tie.denominator.shl(max(span.power - tie.power, 0))
  width = unit.mul_int(2)
  var gap = tie.numerator.shl(max(tie.power - span.power, 0)).sub(span.low.mul(unit))
  sides = (gap.sign(), gap.compare(width))
  loop {
    rise = @next_digit(edit numbers) + radix - 1
    gap = gap.mul_int(radix).sub(unit.mul_int(rise))
    if (gap.sign(), gap.compare(width)) != sides or @is_done(numbers) { return }
  }
}

// Once these are inlined in `known`, the loops over a long prefix use vectors.
inline fn Reader.span(self, numbers: Network) -> Span {
  proved require @is_in(numbers)
  claim result.power == @power()
  claim every precision: Precision {
    result.encloses(numbers.value(@id, precision), precision)
  } by {
    prefix_encloses(numbers, @id, @count, precision)
  }

  error = if numbers.ends_by(@id, @count) { 0 } else { 1 }
  if @count <= short {
    whole = @short_prefix(numbers)
    (low, high) = (Integer.from_int(whole - error), Integer.from_int(whole + error))
    return Span { low, high, power: @power() }
  }

  (plus, minus) = (@bytes(numbers, 1), @bytes(numbers, -1))
  proof bytes_make_prefix(numbers.record(@id), plus, minus, @count)
  whole = Nat.from_bytes(plus).to_integer().sub(Nat.from_bytes(minus).to_integer())
  Span { low: whole.sub_int(error), high: whole.add_int(error), power: @power() }
}

// This many digits fit in an Int, and are all that most numbers give.
const short = 7

fn Reader.short_prefix(self, numbers: Network) -> Int {
  proved require @is_in(numbers)
  claim result == numbers.record(@id).prefix(@count)

  var whole = 0
  for done in 0..@count { whole = whole * radix + numbers.at(@id, done + 1) }

  whole
}

// Returns the sizes of the digits that have this sign, and 0 for the others.
inline fn Reader.bytes(self, numbers: Network, sign: Int) -> List<u8> {
  proved require @is_in(numbers)
  claim result.size == @count
  claim every at, byte in result { byte == max(sign * numbers.record(@id).digit(at + 1), 0) }

  List.filled_by(@count, at => u8(max(sign * numbers.at(@id, at + 1), 0)))
}

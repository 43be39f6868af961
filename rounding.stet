// Pulls just enough digits for both ends of a number's span to round in the same way.
//
// Rounding takes arithmetic on big numbers, which is too slow to do after every digit. So a
// rounding names an obstacle, and digits are pulled until that's out of the way. Each span lies
// within the one before it, so none that's passed over could have been the last that was needed.

import big { Integer }
import ./network { Network }
import ./node { Id }
import ./problem { Problem }
import ./slow { Precision }
import ./span { Span }
import ./stream { Count, Exponent, digit_bits, radix }

// A value where the rounding changes, which is numerator / denominator * 2^power.
pub data Tie { numerator: Integer, denominator: Integer, power: Int }

// Says why a span's ends are rounded differently.
pub type Obstacle =
  | too_wide(power: Int)  // They will be for as long as the error is more than 2^power.
  | straddles(Tie)        // They will be until one of them reaches this, or leaves it.

// Returns the first span that has no obstacle, or else the one at the limit. A span that reaches 0
// is taken to have one for as long as its error is more than 2^zero_power.
pub fn narrow(
  edit numbers: Network,
  id: Id,
  limit: Count,
  zero_power: Int,
  find_obstacle: fn(Span) -> Obstacle?,
) -> Span fails Problem {
  claim before Network.pull(_, _, count) { count <= limit }
  claim succeeds or fails :out_of_range
  claim numbers.continues(old numbers)
  claim every precision: Precision {
    if succeeds { result.encloses(numbers.value(id, precision), precision) }
  }

  numbers.start(id)
  var reader = Reader { id, limit, exponent: numbers.node(id).exponent }
  reader.pass_zeros(edit numbers, zero_power)
  loop {
    invariant numbers.continues(old numbers) and reader.is_in(numbers)
    invariant reader.id == id and reader.limit == limit

    span = Span(numbers, id, reader.count)
    if reader.is_done(numbers) { return span }

    obstacle = find_obstacle(span) else return span
    match obstacle {
      :too_wide(power) => reader.reach(edit numbers, power)
      :straddles(tie) => reader.pass_tie(edit numbers, span, tie)
    }
  }
}

// Has read the first `count` digits of a number, which may know more.
type Reader { id: Id, limit: Count, exponent: Exponent, count: Count = 1 }

// The network has the digits that have been read, and their exponent.
spec fn Reader.is_in(self, numbers: Network) -> Bool {
  @count <= @limit and numbers.has_given(@id, @count) and @exponent == numbers.exponent(@id)
}

// Returns the place value of the last digit that was read.
fn Reader.power(self) -> Int { @exponent - digit_bits * @count }

fn Reader.is_done(self, numbers: Network) -> Bool {
  @count == @limit or numbers.ends_by(@id, @count)
}

fn Reader.next_digit(edit self, edit numbers: Network) -> Int fails Problem {
  proved require @is_in(numbers) and @count < @limit
  claim before Network.pull(_, _, count) { count <= old @limit }
  claim succeeds or fails :out_of_range
  claim numbers.continues(old numbers)
  claim if succeeds { @is_in(numbers) and @id == old @id and @limit == old @limit }

  @count += 1
  numbers.pull(@id, @count)
  numbers.at(@id, @count)
}

// Reads on until the error is at most 2^power.
fn Reader.reach(edit self, edit numbers: Network, power: Int) fails Problem {
  require power < @power()
  proved require @is_in(numbers)
  claim before Network.pull(_, _, count) { count <= old @limit }
  claim succeeds or fails :out_of_range
  claim numbers.continues(old numbers)
  claim if succeeds { @is_in(numbers) and @id == old @id and @limit == old @limit }

  @count = min((@exponent - power).ceil_div(digit_bits), @limit)
  numbers.pull(@id, @count)
}

// Reads on while the span reaches 0, and its error is more than 2^power. After that, a large power
// means a large number, so no big number is ever shifted by anything like an exponent's range.
fn Reader.pass_zeros(edit self, edit numbers: Network, power: Int) fails Problem {
  proved require @is_in(numbers)
  claim before Network.pull(_, _, count) { count <= old @limit }
  claim succeeds or fails :out_of_range
  claim numbers.continues(old numbers)
  claim if succeeds { @is_in(numbers) and @id == old @id and @limit == old @limit }

  var whole = numbers.at(@id, 1)
  while whole.abs() <= 1 and @power() > power and not @is_done(numbers) {
    whole = whole * radix + @next_digit(edit numbers)
  }
}

// Reads on until an end of the span reaches the tie, or leaves it. That may be never, so a digit
// takes the same time however many have been read.
fn Reader.pass_tie(edit self, edit numbers: Network, span: Span, tie: Tie) fails Problem {
  proved require @is_in(numbers) and @count < @limit
  claim before Network.pull(_, _, count) { count <= old @limit }
  claim succeeds or fails :out_of_range
  claim numbers.continues(old numbers)
  claim if succeeds { @is_in(numbers) and @id == old @id and @limit == old @limit }

  // The gap is from the lower end up to the tie, and `unit` is the last place in the same terms.
  unit = tie.denominator.shl(max(span.power() - tie.power, 0))
  width = unit.mul_int(2)
  var gap = tie.numerator.shl(max(tie.power - span.power(), 0)).sub(span.low.whole.mul(unit))
  sides = (gap.sign(), gap.compare(width))
  loop {
    rise = @next_digit(edit numbers) + radix - 1
    gap = gap.mul_int(radix).sub(unit.mul_int(rise))
    if (gap.sign(), gap.compare(width)) != sides or @is_done(numbers) { return }
  }
}

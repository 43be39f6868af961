// The least and the most that a number could be, going by the digits that a limit allows.
//
// These are the two ends of its Span at the limit. But making a Span takes all of those digits, and
// a Bound only names the end, so that a comparison can stop after the first few.

part proofs/bounds

import ./network { Network }
import ./node { Id }
import ./problem { Problem }
import ./proofs/accuracy
import ./slow { Precision }
import ./stream { Count, radix, radix_power }
import ./units/alignment { Alignment, next_column }

// A number's first `limit` digits, with `side` added to the last unless they're its exact value.
pub data Bound { id: Id, limit: Count, side: Side }

pub type Side = Int where it == 1 or it == -1

pub fn lower(id: Id, limit: Count) -> Bound { Bound { id, limit, side: -1 } }

pub fn upper(id: Id, limit: Count) -> Bound { Bound { id, limit, side: 1 } }

// Whether one bound is below another. It pulls only the digits that it needs.
//
// `compare_by_columns` in comparison.stet has much the same loop, which is over twice as fast on a
// tie. But that stops both numbers at one column, and can't compare two upper bounds. This follows
// each bound to its own last digit. The two loops track different things, so each has its own proof
// that skipped columns are empty.
pub fn is_below(edit numbers: Network, x: Bound, y: Bound) -> Bool fails Problem {
  claim before Network.pull(_, _, count) { count <= max(x.limit, y.limit) }
  claim succeeds or fails :out_of_range
  claim numbers.continues(old numbers)
  claim if succeeds and result and x.side == 1 and y.side == -1 { numbers.is_less(x.id, y.id) }

  if x == y { return false }
  numbers.start(x.id)
  numbers.start(y.id)

  left = Alignment(numbers.node(x.id), numbers.node(y.id))
  right = Alignment(numbers.node(y.id), numbers.node(x.id))
  spec var x_whole = 0
  spec var y_whole = 0
  var gap = 0, column = 1
  loop {
    invariant numbers.continues(old numbers) and are_aligned(numbers, x, left, y, right, column)

    // The gap is the difference of what has been read of the two bounds.
    invariant x.begins_with(numbers, left.places(column - 1), x_whole)
      and y.begins_with(numbers, right.places(column - 1), y_whole)
      and gap == x_whole * left.weight - y_whole * right.weight

    spec earlier = numbers
    (x_place, y_place) = (left.places(column), right.places(column))
    x_digit = x.digit(edit numbers, x_place)
    spec between = numbers
    y_digit = y.digit(edit numbers, y_place)
    proof {
      reading_goes_on(numbers, between, earlier, x, left, column, x_whole, x_digit)
      reading_goes_on(numbers, numbers, earlier, y, right, column, y_whole, y_digit)
      network.keeps(numbers, earlier, x.id)
      network.keeps(numbers, earlier, y.id)
    }

    gap = gap * radix + x_digit * left.weight - y_digit * right.weight
    spec x_whole = x_whole * radix + x_digit
    spec y_whole = y_whole * radix + y_digit

    x_error = if x.ends_by(numbers, x_place) { 0 } else { Int(left.weight) }
    y_error = if y.ends_by(numbers, y_place) { 0 } else { Int(right.weight) }
    error = x_error + y_error
    if gap < -error {
      proof bounds_settle(numbers, x, left, x_whole, y, right, y_whole, column)
      return true
    }

    if gap >= error { return false }

    next = next_column(column, gap, left, x_error, right, y_error)
    proof bounds_skip_columns(numbers, x, left, x_whole, y, right, y_whole, column, next - 1)
    column = next
  }
}

// Returns the bound's digit at a place, after pulling the number's if that's within the limit.
pub fn Bound.digit(self, edit numbers: Network, place: Int) -> Int fails Problem {
  proved require place >= 0
  claim succeeds or fails :out_of_range
  claim numbers.continues(old numbers)
  claim if succeeds { @has_digit(numbers, place, result) }

  if place > @limit { return 0 }
  numbers.pull(@id, place)
  digit = numbers.at(@id, place)
  if place == @limit and not numbers.ends_by(@id, place) { digit + @side } else { digit }
}

// Whether every digit after this place is known to be 0.
pub fn Bound.ends_by(self, numbers: Network, place: Int) -> Bool {
  claim if @id < numbers.count() { result == (@error(numbers, place) == 0) }

  place >= @limit or numbers.ends_by(@id, place)
}

// Puts two numbers in order, from as few digits as it can.

part proofs/comparison

import ./bounds { is_below, lower, upper }
import ./network { Network }
import ./node { Id }
import ./problem { Problem }
import ./proofs/accuracy
import ./slow { Precision }
import ./stream { Count, digit_bits, radix, radix_power }
import ./units/adder
import ./units/alignment { Alignment, next_column }

pub type Order = less | greater | undecided

// An order that's declared is the slow calculation's, and only close numbers are left undecided.
pub spec fn is_true_order(numbers: Network, x: Id, y: Id, limit: Int, order: Order) -> Bool {
  match order {
    :less => numbers.is_less(x, y)
    :greater => numbers.is_less(y, x)
    :undecided => numbers.are_close(x, y, limit)
  }
}

// Compares x with zero. Its first digit nearly always settles that.
pub inline fn sign(edit numbers: Network, x: Id, limit: Count) -> Order fails Problem {
  claim if succeeds and result != :undecided {
    numbers.has_given(x, 1) and numbers.record(x).shows_sign_by(limit)
  }

  claim succeeds or fails :out_of_range
  claim numbers.continues(old numbers)
  claim if succeeds { is_true_order(numbers, x, network.zero, limit, result) }

  numbers.start(x)
  first = numbers.node(x).prefix(1)
  proof network.has_lead(numbers, network.zero)
  if first.abs() <= 1 {
    return compare_by_columns(edit numbers, x, network.zero, limit)
  }

  proof first_digits_settle(numbers, x, network.zero)
  prove numbers.record(x).shows_sign_at(1) by { network.has_lead(numbers, x) }
  if first > 0 { :greater } else { :less }
}

// Their first digits usually settle it, so this looks at those without a loop or a call.
pub inline fn compare(edit numbers: Network, x: Id, y: Id, limit: Count) -> Order fails Problem {
  claim succeeds or fails :out_of_range
  claim numbers.continues(old numbers)
  claim if succeeds { is_true_order(numbers, x, y, limit, result) }

  if x == y { return :undecided }
  numbers.start(x)
  spec earlier = numbers
  numbers.start(y)
  proof network.keeps(numbers, earlier, x)
  (a, b) = (numbers.node(x), numbers.node(y))
  (left, right) = (Alignment(a, b), Alignment(b, a))
  gap = left.total(a, 1) - right.total(b, 1)
  if gap.abs() <= left.weight + right.weight { return compare_closely(edit numbers, x, y, limit) }

  proof first_digits_settle(numbers, x, y)
  if gap > 0 { :greater } else { :less }
}

// Compares two numbers that have started, by up to `limit` digits of each.
fn compare_closely(edit numbers: Network, x: Id, y: Id, limit: Count) -> Order fails Problem {
  proved require numbers.has_given(x, 1) and numbers.has_given(y, 1)
  claim before Network.pull(_, _, count) { count <= limit }
  claim succeeds or fails :out_of_range
  claim numbers.continues(old numbers)
  claim if succeeds { is_true_order(numbers, x, y, limit, result) }

  order = compare_by_columns(edit numbers, x, y, limit)
  is_staggered = (numbers.node(x).exponent - numbers.node(y).exponent).abs() >= digit_bits
  if order != :undecided or not is_staggered { return order }

  // One number's digits begin in a later column, so it has more to give within the limit.
  spec earlier = numbers
  if is_below(edit numbers, upper(x, limit), lower(y, limit)) { return :less }
  proof closeness_stays(numbers, earlier, x, y, limit)
  if is_below(edit numbers, upper(y, limit), lower(x, limit)) { return :greater }
  :undecided
}

// Adds up the first `limit` columns of x - y, until the total is more than the remaining digits
// could undo. Both numbers have started.
//
// `bounds.is_below` has much the same loop, and calling that in both directions would give the same
// orders from the same digits. Speed needs both: that would read a tie twice, and test each digit
// against the limit, which takes over twice as long. So it's kept for what this can't do.
fn compare_by_columns(edit numbers: Network, x: Id, y: Id, limit: Count) -> Order fails Problem {
  proved require numbers.has_given(x, 1) and numbers.has_given(y, 1)
  claim if succeeds and result != :undecided and y == network.zero {
    numbers.has_given(x, 1) and numbers.record(x).shows_sign_by(limit)
  }

  claim succeeds or fails :out_of_range
  claim numbers.continues(old numbers)
  claim if succeeds { is_true_order(numbers, x, y, limit, result) }

  left = Alignment(numbers.node(x), numbers.node(y))
  right = Alignment(numbers.node(y), numbers.node(x))
  var gap = 0, column = 1
  loop {
    invariant 1 <= column <= limit
    invariant numbers.continues(old numbers) and has_columns(numbers, x, y, left, right, column - 1)
    invariant gap == gap_after(numbers, x, y, left, right, column - 1)

    spec earlier = numbers
    (x_place, y_place) = (left.places(column), right.places(column))
    numbers.pull(x, x_place)
    spec between = numbers
    numbers.pull(y, y_place)
    proof {
      network.keeps(numbers, between, x)
      columns_stay(numbers, earlier, x, y, left, right, column - 1)
    }

    gap = gap * radix + numbers.at(x, x_place) * left.weight - numbers.at(y, y_place) * right.weight

    // The digits after these add up to at most one unit of these places.
    x_error = if numbers.ends_by(x, x_place) { 0 } else { Int(left.weight) }
    y_error = if numbers.ends_by(y, y_place) { 0 } else { Int(right.weight) }
    error = x_error + y_error
    prove gap == gap_after(numbers, x, y, left, right, column)
    proof columns_settle(numbers, x, y, left, right, column, limit)
    prove if y == network.zero and gap.abs() > error {
      numbers.record(x).shows_sign_at(column)
    } by {
      network.has_lead(numbers, y)
      stream.zeros_pad(numbers.record(y), 0, y_place)
    }

    if gap > error { return :greater }
    if gap < -error { return :less }

    // With no error they're exactly equal, so more digits wouldn't help.
    if error == 0 or column == limit { return :undecided }

    next = min(next_column(column, gap, left, x_error, right, y_error), limit)
    proof if next > column + 1 {
      columns_are_empty(numbers, x, y, left, right, column, next - 1)
    }

    column = next
  }
}

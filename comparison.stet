// Puts numbers in order from as few digits as it can.

import ./network { Network }
import ./node { Id }
import ./problem { Problem }
import ./stream { radix }
import ./units/alignment { Alignment }

pub type Order = less | greater | undecided

// Compares x with zero. Its first digit nearly always settles that.
pub inline fn sign(edit numbers: Network, x: Id, limit: Int) -> Order fails Problem {
  numbers.start(x)
  first = numbers.node(x).prefix(1)
  if first.abs() <= 1 {
    return compare_by_columns(edit numbers, x, network.zero, limit)
  }

  if first > 0 { :greater } else { :less }
}

// Their first digits usually settle it, so this looks at those without a loop or a call.
pub inline fn compare(edit numbers: Network, x: Id, y: Id, limit: Int) -> Order fails Problem {
  claim numbers.continues(old numbers)

  if x == y { return :undecided }
  numbers.start(x)
  numbers.start(y)
  (a, b) = (numbers.node(x), numbers.node(y))
  (left, right) = (Alignment(a, b), Alignment(b, a))
  gap = left.total(a, 1) - right.total(b, 1)
  if gap.abs() <= left.weight + right.weight {
    return compare_by_columns(edit numbers, x, y, limit)
  }

  if gap > 0 { :greater } else { :less }
}

// Adds up x - y a column at a time, until the total is more than the remaining digits could undo.
// Both numbers have started.
fn compare_by_columns(edit numbers: Network, x: Id, y: Id, limit: Int) -> Order fails Problem {
  claim numbers.continues(old numbers)

  left = Alignment(numbers.node(x), numbers.node(y))
  right = Alignment(numbers.node(y), numbers.node(x))
  var gap = 0
  for column in 1..=limit {
    (x_place, y_place) = (left.places(column), right.places(column))
    numbers.pull(x, x_place)
    numbers.pull(y, y_place)
    gap = gap * radix + numbers.at(x, x_place) * left.weight - numbers.at(y, y_place) * right.weight

    // The digits after these add up to at most one unit of these places.
    x_error = if numbers.ends_by(x, x_place) { 0 } else { Int(left.weight) }
    y_error = if numbers.ends_by(y, y_place) { 0 } else { Int(right.weight) }
    error = x_error + y_error
    if gap > error { return :greater }
    if gap < -error { return :less }
    if error == 0 { break }  // They're exactly equal, so more digits wouldn't help.
  }

  :undecided
}

// Returns the positions of the numbers that may be the least. They race in rounds of more and more
// digits, so that two that tie aren't followed to the limit when a third beats them both.
pub simd fn least(edit numbers: Network, ids: [Id], limit: Int) -> List<Int> fails Problem {
  claim numbers.continues(old numbers)

  var contenders = List.filled_by(ids.size, at => at), depth = 0
  while contenders.size > 1 and depth < limit {
    invariant numbers.continues(old numbers)

    depth = min(depth + depth / 2 + 1, limit)
    var leader = ids[contenders[0]]
    for at in contenders {
      invariant numbers.continues(old numbers)

      if compare(edit numbers, ids[at], leader, depth) == :less { leader = ids[at] }
    }

    contenders.retain(at => {
      invariant numbers.continues(old numbers)

      compare(edit numbers, ids[at], leader, depth) != :greater
    })
  }

  contenders
}

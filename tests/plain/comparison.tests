// Puts numbers in order from as few digits as it can.

import ./network { Id, Network }
import ../../problem { Problem }
import ./stream { radix }
import ./alignment { Alignment }

pub type Order = less | greater | undecided

// One number is less than another if the most that it could be is below the least that that could.
pub fn compare(edit numbers: Network, x: Id, y: Id, limit: Int) -> Order fails Problem {
  if x == y { return :undecided }
  numbers.pull(x, 1)
  numbers.pull(y, 1)
  if is_below(edit numbers, x, 1, y, -1, limit) { return :less }
  if is_below(edit numbers, y, 1, x, -1, limit) { return :greater }
  :undecided
}

// Compares `limit` digits of each number, with its side times their error added to them. It adds up
// their difference a column at a time, until the remaining digits couldn't change the answer.
fn is_below(edit numbers: Network, x: Id, x_side: Int, y: Id, y_side: Int, limit: Int) -> Bool
    fails Problem {
  // A number that begins well after the other's last digit may as well begin just after it.
  left = Alignment(numbers.stream(x), numbers.stream(y)).skipping_at_most(limit + 2)
  right = Alignment(numbers.stream(y), numbers.stream(x)).skipping_at_most(limit + 2)
  var gap = 0, column = 0
  loop {
    column += 1
    (x_term, x_error) = term_and_error(edit numbers, x, x_side, left, column, limit)
    (y_term, y_error) = term_and_error(edit numbers, y, y_side, right, column, limit)
    gap = gap * radix + x_term - y_term
    if gap + x_error + y_error < 0 { return true }
    if gap - x_error - y_error >= 0 { return false }
  }
}

fn term_and_error(
  edit numbers: Network,
  id: Id,
  side: Int,
  alignment: Alignment,
  column: Int,
  limit: Int,
) -> (Int, Int) fails Problem {
  place = column - alignment.skip
  if place > limit { return (0, 0) }
  numbers.pull(id, place)
  term = alignment.term(numbers.stream(id), column)
  error = alignment.error(numbers.stream(id), column)
  if place == limit { (term + side * error, 0) } else { (term, error) }
}

// Returns the positions of the numbers that may be the least. They race in rounds of more and more
// digits, so that two that tie aren't followed to the limit when a third beats them both.
pub fn least(edit numbers: Network, ids: [Id], limit: Int) -> List<Int> fails Problem {
  var contenders = List.filled_by(ids.size, at => at), depth = 0
  while contenders.size > 1 and depth < limit {
    depth = min(depth + depth / 2 + 1, limit)
    var leader = ids[contenders[0]]
    for at in contenders {
      // Past 40 digits, a number only tries for the lead where it's first listed.
      if depth > 40 and ids[..at].has(ids[at]) { continue }

      order = compare(edit numbers, ids[at], leader, depth)
      if order == :less { leader = ids[at] }
      if order == :undecided and depth == limit and ids[at] != leader {
        if is_below(edit numbers, ids[at], 1, leader, 1, limit) { leader = ids[at] }
      }
    }

    contenders = contenders.filter(at => compare(edit numbers, ids[at], leader, depth) != :greater)
  }

  contenders
}

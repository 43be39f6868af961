// Puts numbers in order from as few digits as it can.

import ./network { Id, Network }
import ../../problem { Problem }
import ./stream { radix }
import ./alignment { Alignment }

pub type Order = less | greater | undecided

// Adds up x - y a column at a time, until the total is more than the remaining digits could undo.
pub fn compare(edit numbers: Network, x: Id, y: Id, limit: Int) -> Order fails Problem {
  if x == y { return :undecided }
  numbers.pull(x, 1)
  numbers.pull(y, 1)
  left = Alignment(numbers.stream(x), numbers.stream(y))
  right = Alignment(numbers.stream(y), numbers.stream(x))
  var gap = 0
  for column in 1..=limit {
    numbers.pull(x, column - left.skip)
    numbers.pull(y, column - right.skip)
    gap = gap * radix + left.term(numbers.stream(x), column) - right.term(numbers.stream(y), column)
    error = left.error(numbers.stream(x), column) + right.error(numbers.stream(y), column)
    if gap > error { return :greater }
    if gap < -error { return :less }
    if error == 0 { break }  // They're exactly equal, so more digits wouldn't help.
  }

  :undecided
}

// Returns the positions of the numbers that may be the least. They race in rounds of more and more
// digits, so that two that tie aren't followed to the limit when a third beats them both.
pub fn least(edit numbers: Network, ids: [Id], limit: Int) -> List<Int> fails Problem {
  var contenders = List.filled_by(ids.size, at => at), depth = 0
  while contenders.size > 1 and depth < limit {
    depth = min(depth + depth / 2 + 1, limit)
    var leader = ids[contenders[0]]
    for at in contenders {
      if compare(edit numbers, ids[at], leader, depth) == :less { leader = ids[at] }
    }

    contenders = contenders.filter(at => compare(edit numbers, ids[at], leader, depth) != :greater)
  }

  contenders
}

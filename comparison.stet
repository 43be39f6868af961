// Puts numbers in order from as few digits as it can.

import ./network { Id, Network }
import ./problem { Problem }
import ./stream { radix }
import ./units/alignment { Alignment }

pub type Order = less | greater | undecided

// Adds up x - y a column at a time, until the total is more than the remaining digits could undo.
pub fn compare(edit numbers: Network, x: Id, y: Id, limit: Int) -> Order fails Problem {
  if x == y { return :undecided }
  numbers.pull(x, 1)
  numbers.pull(y, 1)
  left = Alignment(numbers.stream(x), numbers.stream(y))
  right = Alignment(numbers.stream(y), numbers.stream(x))
  var gap = 0
  for column in 1..=limit {
    numbers.pull(x, column - left.skip)
    numbers.pull(y, column - right.skip)
    gap = gap * radix + left.term(numbers.stream(x), column) - right.term(numbers.stream(y), column)
    error = left.error(numbers.stream(x), column) + right.error(numbers.stream(y), column)
    if gap > error { return :greater }
    if gap < -error { return :less }
    if error == 0 { break }  // They're exactly equal, so more digits wouldn't help.
  }

  :undecided
}

// Sorts 100,000 numbers that are apart, tied or in one long chain, and follows a long tie.
import msdf { Calculator, Number }
import ./support/checks { check }
import ./support/samples { ratio, third }

const size = 100_000

fn falling_roots(edit math: Calculator) -> List<Number> {
  List.filled_by(size, at => math.sqrt(math.int(size - at), 32))
}

fn check_roots() {
  var math = Calculator()
  roots = falling_roots(edit math)
  check("three roots", math.least_first(roots, 3, 32) == [[99_999], [99_998], [99_997]])
  check("a digit each", roots.all(root => math.digits_known(root) == 1))

  groups = math.least_first(roots, size, 32)
  check(
    "all the roots",
    groups.size == size and size.all_below(at => groups[at] == [size - 1 - at]),
  )
}

// One digit can't tell most roots from the next, so those make one group.
fn check_chain() {
  var math = Calculator()
  groups = math.least_first(falling_roots(edit math), size, 1)
  check("a chain's order", groups.reversed().flatten() == List.filled_by(size, at => at))
  check("a chain's length", groups[groups.size - 1].size > 99_000)
}

fn check_ties() {
  var math = Calculator()
  thirds = List.filled_by(size, _ => third(edit math))
  check("many ties", math.least_first(thirds, 1, 32) == [List.filled_by(size, at => at)])

  sums = List.filled_by(3, _ => math.add(third(edit math), ratio(edit math, 2, 3)))
  check("a long tie", math.least_first(sums + [math.int(1)], 1, 1_000_000) == [[0, 1, 2, 3]])
}

fn main() {
  check_roots()
  check_chain()
  check_ties()
}

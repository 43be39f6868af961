import random { Rng }
import sim
import tasks
import ../msdf { Calculator, Digit, Number }
import ../test/support/crowds
import ../test/support/samples { greatest_limit, ratio, split_shot }
import ./helpers { crowd, range_of }
import ./reference { Interval }

fn root(edit math: Calculator, n: Int) -> Number { math.sqrt(math.int(n), 32) }

test "constants are sorted with no digits computed" {
  var math = Calculator()
  xs = [5, -3, 9, 0].map(n => math.int(n))
  expect math.least_first(xs, each(4, 10, Int.max_value()), 32) == [[1], [3], [0], [2]]
  expect math.least_first(xs, 2, 32) == [[1], [3]]
  expect math.digits_computed() == 0
}

test "roots that are well apart take a digit each" {
  var math = Calculator()
  roots = [3, 2, 5].map(n => root(edit math, n))
  expect math.least_first(roots + [math.decimal("1.5")], 4, 32) == [[1], [3], [0], [2]]
  expect roots.map(x => math.digits_known(x)) == [1, 1, 1]
}

test "two close numbers are only told apart once they're wanted, and only once" {
  var math = Calculator()
  xs = [root(edit math, 2), ratio(edit math, 665_857, 470_832), math.int(1)]
  expect math.least_first(xs, 1, 32) == [[2]]
  expect math.digits_known(xs[0]) == 1
  expect math.least_first(xs, 3, 32) == [[2], [0], [1]]

  computed = math.digits_computed()
  expect math.least_first(xs, 3, 32) == [[2], [0], [1]]
  expect math.digits_computed() == computed
}

test "the two times of an exact split share a group, which is never cut short" {
  var math = Calculator()
  split = split_shot(edit math, :decimals)
  times = [math.decimal("0.25"), split[0], math.decimal("0.01"), split[1]]
  expect math.least_first(times, 1, 32) == [[2]]
  expect math.least_first(times, 2, 32) == [[2], [1, 3]]
  expect math.least_first(times, 3, 32) == [[2], [1, 3]]
  expect math.least_first(times, 4, 32) == [[2], [1, 3], [0]]
}

test "a Number ties with itself at once, even at the greatest limit" {
  var math = Calculator()
  x = samples.third(edit math)
  xs = [math.int(7), x, math.int(7), x]
  expect math.least_first(xs, 4, greatest_limit) == [[1, 3], [0, 2]]
  expect math.least_first(xs, 1, greatest_limit) == [[1, 3]]
  expect math.digits_known(x) == 1
}

test "sorting one Number or none takes no digits" {
  var math = Calculator()
  x = samples.third(edit math)
  expect math.least_first([], 1, 32).is_empty()
  expect math.least_first([x], 1, 32) == [[0]]
  expect math.least_first([x, x], 1, 32) == [[0, 1]]
  expect math.digits_computed() == 0
}

test "wanting fewer than 1 is a panic" {
  (size, wanted) = (each(0, 1, 2), each(0, -1))
  sim.allow_panics(1)
  expect tasks.isolated(() => {
    var math = Calculator()
    _ = math.least_first(List.filled_by(size, n => math.int(n)), wanted, 32)
  }) fails tasks.StopReport { reason: :panic, .. }
}

test "a number that's out of range fails the call, unless it's alone" {
  var math = Calculator()
  huge = math.from_digits([255], 1 << 60)
  square = math.multiply(huge, huge)
  expect math.least_first([math.int(1), square], 1, 32) fails :out_of_range
  expect math.least_first([square], 1, 32) == [math.least([square], 32)]
}

test "a vague number joins the groups that it can't be told from, and no others" {
  var math = Calculator()
  large = math.multiply(ratio(edit math, 1, 7), math.float(1.0e100))
  vague = math.subtract(large, large)
  xs = [math.float(1.0e50), math.int(1000), vague, math.int(1), math.float(-1.0e50)]
  expect math.least_first(xs, 2, 32) == [[4], [1, 2, 3]]
  expect math.least_first(xs, 5, 32) == [[4], [1, 2, 3], [0]]
  expect math.least_first(xs, 5, 64) == [[4], [2], [3], [1], [0]]
}

test "a group follows a chain of ties to its end" {
  var math = Calculator()
  xs = [103.1, 99.1, 120.1, 101.1].map(x => math.float(x))
  expect math.compare(xs[1], xs[0], 1) == :less
  expect math.least_first(xs, 1, 1) == [[0, 1, 3]]
}

test "sevenths sort as their numerators do" (values: List<Int>, extra: u8) {
  var math = Calculator()
  var expected = List<List<Int>>()
  var rest = List.filled_by(values.size, at => at)
  while not rest.is_empty() and values.size - rest.size <= extra {
    least = rest.map(at => values[at]).min()
    expected.push(rest.filter(at => values[at] == least))
    rest.retain(at => values[at] != least)
  }

  expect math.least_first(values.map(n => ratio(edit math, n, 7)), Int(extra) + 1, 12) == expected
}

// The slow model. Each group is the fewest of the rest that are all certain to be below the others.
fn slow_groups(ranges: [Interval], wanted: Int) -> List<List<Int>> {
  var groups = List<List<Int>>(), rest = List.filled_by(ranges.size, at => at)
  while not rest.is_empty() and ranges.size - rest.size < wanted {
    var group = rest.filter(at => not rest.any(other => is_below(ranges[other], ranges[at])))
    for _ in rest {
      group = rest.filter(at => group.any(member => not is_below(ranges[member], ranges[at])))
    }

    rest.retain(at => not group.has(at))
    groups.push(group)
  }

  groups
}

fn is_below(x: Interval, y: Interval) -> Bool { x.subtract(y).is_negative() }

test "least_first splits the numbers just where the digits within the limit make that certain" {
  var rng = random.new(16)
  for _ in 0..2000 {
    var math = Calculator()
    (pool, limit) = (crowd(edit math, edit rng, 8), rng.between(1, 10))
    xs = List.filled_by(rng.below(11), _ => pool[rng.below(pool.size)])
    for x in xs {
      if rng.chance(0.1) { _ = math.digit(x, rng.below(12)) }
    }

    wanted = rng.between(1, xs.size + 1)
    found = math.least_first(xs, wanted, limit)
    expect found == slow_groups(xs.map(x => range_of(edit math, x, limit)), wanted)
  }
}

test "numbers that tie but aren't wanted go no further than it takes to lose" {
  var math = Calculator()
  (third, nudge) = (samples.third(edit math), math.from_digits([100], -each(0, 24, 100, 800)))
  xs = [math.add(third, nudge), math.add(third, nudge), math.subtract(third, nudge)]
  var spare = copy math
  expect math.least_first(xs, 1, greatest_limit) == [[2]]

  for at in 0..2 {
    expect spare.compare(xs[at], xs[2], greatest_limit) == :greater
  }

  expect math.digits_computed() == spare.digits_computed()
}

test "a vague number takes no digits from ties that it overlaps, once they can't be wanted" {
  var math = Calculator()
  large = math.multiply(ratio(edit math, 1, 7), math.float(1.0e100))
  vague = math.subtract(math.add(large, math.int(each(-500, 500, 5000))), large)
  xs = [ratio(edit math, 7000, 7), vague, ratio(edit math, 7001, 7), ratio(edit math, 1, 7)]
  ties = [ratio(edit math, 7003, 7), ratio(edit math, 7003, 7)]
  expect math.least_first(ties[..] + xs, 1, greatest_limit).size == 1
  expect ties.map(x => math.digits_known(x)) == [1, 1]
}

// Returns numbers that share nothing, and whose values agree to all sorts of depths.
fn strangers(edit math: Calculator, edit rng: Rng, size: Int) -> List<Number> {
  List.filled_by(size, _ => {
    nudge = math.from_digits([Digit(rng.between(-2, 2))], -20 * rng.below(5))
    near = math.add(ratio(edit math, rng.between(1, 2), 3), nudge)
    large = math.from_digits([Digit(rng.below(2))], rng.below(40))
    math.subtract(math.add(near, large), large)
  })
}

test "a number that isn't wanted only gives a digit while it can't be told from one that is" {
  var rng = random.new(17)
  for _ in 0..1000 {
    var math = Calculator()
    (xs, limit) = (strangers(edit math, edit rng, rng.between(2, 9)), rng.between(1, 20))
    var spare = copy math
    given = math.least_first(xs, rng.between(1, xs.size), limit).flatten()
    for at, x in xs {
      count = math.digits_known(x)
      expect count <= limit
      if given.has(at) or count == 1 { continue }

      // By its last digit but one, x still overlapped the digits that were as fine in another.
      range = range_of(edit spare, x, count - 1)
      place = spare.prefix(x, count - 1).error_exponent()
      expect given.any(other => {
        as_fine = ((spare.prefix(xs[other], 1).exponent - place) / 8).clamp(1, limit)
        not is_below(range_of(edit spare, xs[other], as_fine), range)
      })
    }
  }
}

test "an exact zero is told from far smaller numbers at once" {
  var math = Calculator()
  one = math.int(1)
  tiny = [-1, 1].map(digit => math.from_digits([Digit(digit), 9], -(1 << 60)))
  xs = [math.subtract(one, one), tiny[1], tiny[0], math.int(0)]
  expect math.least_first(xs, 4, greatest_limit) == [[2], [0, 3], [1]]
}

test "asking again computes nothing, if the numbers are apart or tie all the way to the limit" {
  var rng = random.new(18)
  for _ in 0..1000 {
    var math = Calculator()
    xs = strangers(edit math, edit rng, rng.between(2, 9))
    wanted = rng.between(1, xs.size)
    found = math.least_first(xs, wanted, 32)
    computed = math.digits_computed()
    expect math.least_first(xs, wanted, 32) == found
    expect math.digits_computed() == computed
  }
}

test "bounds that just touch are split as the slow model splits them" {
  var rng = random.new(19)
  for _ in 0..3000 {
    var math = Calculator()
    limit = rng.between(1, 4)
    xs = List.filled_by(rng.between(2, 7), _ => {
      digits = List.filled_by(rng.between(1, 5), _ => Digit([-255, -1, 0, 1, 2, 255][rng.below(6)]))
      x = math.from_digits(digits, [0, 0, 1, 8, 16][rng.below(5)])
      if rng.chance(0.3) { math.add(x, math.from_digits([1], -rng.below(20))) } else { x }
    })

    wanted = rng.between(1, xs.size)
    found = math.least_first(xs, wanted, limit)
    expect found == slow_groups(xs.map(x => range_of(edit math, x, limit)), wanted)
  }
}

// Checks the groups against `compare`, which works at any scale.
fn expect_groups(edit math: Calculator, xs: [Number], groups: [List<Int>], limit: Int) {
  var rest = List.filled_by(xs.size, at => at)
  for group in groups {
    rest.retain(at => not group.has(at))
    for at in group {
      for other in rest { expect math.compare(xs[at], xs[other], limit) == :less }
    }

    var linked: List<Int> = [group[0]], next = 0
    while next < linked.size {
      for at in group {
        if math.compare(xs[at], xs[linked[next]], limit) == :undecided { linked.push_unique(at) }
      }

      next += 1
    }

    expect linked.size == group.size
  }
}

test "crowded numbers of any size share a group just when ties link them" {
  var rng = random.new(21)
  for _ in 0..1500 {
    var math = Calculator()
    limit = rng.between(1, 16)
    xs = crowds.draw(edit math, edit rng, rng.between(2, 24), limit)
    groups = math.least_first(xs, rng.between(1, xs.size), limit)
    expect_groups(edit math, xs, groups, limit)
  }
}

test "numbers that cling to each other's bounds share a group just when ties link them" {
  var rng = random.new(22)
  for _ in 0..3000 {
    var math = Calculator()
    limit = rng.between(1, 24)
    xs = List.filled_by(rng.between(2, 10), _ => {
      var digits = List<Digit>()
      for _ in 0..rng.between(1, 4) {
        digits.push(Digit(rng.between(-2, 2)))
        digits.grow_by(rng.below(12), Digit([-255, 0, 255][rng.below(3)]))
      }

      math.from_digits(digits, -[0, 0, 1, 7, 8, 16, 40, 41, 96, 1 << 50][rng.below(10)])
    })

    groups = math.least_first(xs, rng.between(1, xs.size), limit)
    expect_groups(edit math, xs, groups, limit)
  }
}

test "even among vague numbers, asking again takes no digits from one that's alone or left out" {
  var rng = random.new(23)
  for _ in 0..1000 {
    var math = Calculator()
    (xs, limit) = (crowd(edit math, edit rng, rng.between(2, 9)), rng.between(1, 10))
    wanted = rng.between(1, xs.size)
    tied = math.least_first(xs, wanted, limit).filter(group => group.size > 1).flatten()
    known = xs.map(x => math.digits_known(x))
    for fewer in 1..=wanted { _ = math.least_first(xs, fewer, limit) }
    for at, x in xs { expect tied.has(at) or math.digits_known(x) == known[at] }
  }
}

test "digits that are already known may settle the order" {
  var math = Calculator()
  (near, root_two) = (ratio(edit math, 99, 70), root(edit math, 2))
  _ = math.digit(near, 5)
  _ = math.digit(root_two, 2)
  computed = math.digits_computed()
  expect math.least_first([near, root_two], 2, 32) == [[1], [0]]
  expect math.digits_computed() == computed
}

test "numbers that lie within a vague one's range aren't sorted among themselves" {
  var math = Calculator()
  large = math.multiply(ratio(edit math, 1, 7), math.float(1.0e100))
  ties = List.filled_by(20, at => ratio(edit math, 7000 + at / 2, 7))
  expect math.least_first(ties + [math.subtract(large, large)], 21, 32).size == 1
  expect ties.all(x => math.digits_known(x) == 1)
}

test "README.md's times are sorted as it says" {
  var math = Calculator()
  times = ["0.25", "0.1", "0.01", "0.10"].map(text => math.decimal(text))
  expect "{math.least_first(times, 2, 32)}" == "[[2], [1, 3]]"
}

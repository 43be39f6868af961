// Checks that sorting is quick on times that crowd together, or that are of many sizes.
import msdf { Calculator, Digit, Number }
import tasks
import ./support/checks { check_within }
import ./support/samples

// The slowest takes about 2 seconds, so this leaves room for a slow machine.
const limits = tasks.Limits { cpu: :total(10s) }

fn closing_in(edit math: Calculator, digits: [Int], scales: Int) -> List<Number> {
  third = samples.third(edit math)
  digits.flat_map(digit => {
    List.filled_by(scales, scale => math.subtract(third, math.from_digits([Digit(digit)], -scale)))
  })
}

// Whether each group has one position, and they're those of a table's columns, from the bottom up.
fn goes_by_columns(groups: [List<Int>], rows: Int, columns: Int) -> Bool {
  groups.size == rows * columns
    and groups.size.all_below(at => groups[at] == [columns * (rows - 1 - at % rows) + at / rows])
}

fn check_bounces() {
  check_within("10,000 bounces", limits, () => {
    var math = Calculator()
    groups = math.least_first(closing_in(edit math, [128], 10_000), 10_000, 2000)
    goes_by_columns(groups, 1, 10_000) and math.digits_computed() <= 6_258_752
  })

  check_within("the first three bounces", limits, () => {
    var math = Calculator()
    xs = closing_in(edit math, [128], 10_000)
    math.least_first(xs, 3, 2000) == [[0], [1], [2]] and xs.all(x => math.digits_known(x) == 1)
  })

  check_within("the bounces of 50 balls", limits, () => {
    var math = Calculator()
    xs = closing_in(edit math, List.filled_by(50, ball => 129 + 2 * ball), 2000)
    goes_by_columns(math.least_first(xs, 100_000, 256), 50, 2000)
  })
}

fn difference(edit math: Calculator, x: Str, y: Str) -> Number {
  math.subtract(math.decimal(x), math.decimal(y))
}

fn check_scales() {
  check_within("a difference at 20,000 scales", limits, () => {
    var math = Calculator()
    gap = difference(edit math, "0.1", "0.1000001")
    xs = List.filled_by(20_000, k => math.multiply(gap, math.from_digits([128], -8 * k)))
    goes_by_columns(math.least_first(xs, 20_000, 32), 1, 20_000)
      and math.digits_computed() <= 40_010
  })

  check_within("the least of 100,000 scales", limits, () => {
    var math = Calculator()
    gap = difference(edit math, "0.1000001", "0.1")
    xs = List.filled_by(100_000, k => math.multiply(gap, math.from_digits([128], -k)))
    math.least_first(xs, 1, 32) == [[99_999]] and math.digits_computed() <= 200_011
  })

  check_within("the scales that a float can hold", limits, () => {
    var math = Calculator()
    gap = difference(edit math, "0.1", "0.1000001")
    xs = List.filled_by(100_000, at => {
      math.multiply(gap, math.float((1.0 + F64(at / 250) / 512.0).ldexp(1000 - 8 * (at % 250))))
    })

    goes_by_columns(math.least_first(xs, 100_000, 32), 400, 250)
  })
}

fn check_long_tie() {
  check_within("many short numbers that tie with two long ones", limits, () => {
    var math = Calculator()
    third = samples.third(edit math)
    ones = List.filled_by(100_000, at => {
      if at < 2 { math.add(third, math.add(third, third)) } else { math.int(1) }
    })

    math.least_first(ones, 1, 1_000_000) == [List.filled_by(ones.size, at => at)]
  })
}

fn main() {
  check_bounces()
  check_scales()
  check_long_tie()
}

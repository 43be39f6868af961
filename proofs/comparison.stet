// Why a total of the first few columns can settle an order.

part of comparison

// Both numbers have given their digits in these columns, and `left` and `right` line them up.
spec fn has_columns(
  numbers: Network,
  x: Id,
  y: Id,
  left: Alignment,
  right: Alignment,
  columns: Int,
) -> Bool {
  numbers.has_given(x, max(columns - left.skip, 1))
    and numbers.has_given(y, max(columns - right.skip, 1))
    and left == Alignment(numbers.node(x), numbers.node(y))
    and right == Alignment(numbers.node(y), numbers.node(x))
}

spec fn gap_after(
  numbers: Network,
  x: Id,
  y: Id,
  left: Alignment,
  right: Alignment,
  columns: Int,
) -> Int {
  require x < numbers.count(), y < numbers.count()

  numbers.record(x).prefix(columns - left.skip) * left.weight
    - numbers.record(y).prefix(columns - right.skip) * right.weight
}

spec fn error_after(
  numbers: Network,
  x: Id,
  y: Id,
  left: Alignment,
  right: Alignment,
  columns: Int,
) -> Int {
  require x < numbers.count(), y < numbers.count()

  numbers.record(x).error(columns - left.skip) * left.weight
    + numbers.record(y).error(columns - right.skip) * right.weight
}

proof fn columns_stay(
  numbers: Network,
  earlier: Network,
  x: Id,
  y: Id,
  left: Alignment,
  right: Alignment,
  columns: Int,
) {
  require numbers.continues(earlier), has_columns(earlier, x, y, left, right, columns)
  claim has_columns(numbers, x, y, left, right, columns)
  claim gap_after(numbers, x, y, left, right, columns)
    == gap_after(earlier, x, y, left, right, columns)

  network.keeps(numbers, earlier, x)
  network.keeps(numbers, earlier, y)
  stream.prefix_stays(numbers.record(y), earlier.record(y), columns - right.skip)
}

// A gap of 0 stays 0 between the end of one number and the start of the other.
proof fn columns_are_empty(
  numbers: Network,
  x: Id,
  y: Id,
  left: Alignment,
  right: Alignment,
  from: Int,
  to: Int,
) {
  require 0 <= from <= to, has_columns(numbers, x, y, left, right, from)
  require gap_after(numbers, x, y, left, right, from) == 0
  require (numbers.record(x).error(from - left.skip) == 0 and to <= right.skip)
    or (numbers.record(y).error(from - right.skip) == 0 and to <= left.skip)

  claim has_columns(numbers, x, y, left, right, to)
  claim gap_after(numbers, x, y, left, right, to) == 0

  if right.skip > 0 and from < to { stream.zeros_pad(numbers.record(x), from, to) }
  if left.skip > 0 and from < to { stream.zeros_pad(numbers.record(y), from, to) }
}

proof fn columns_settle(
  numbers: Network,
  x: Id,
  y: Id,
  left: Alignment,
  right: Alignment,
  columns: Int,
  limit: Int,
) {
  spec gap = gap_after(numbers, x, y, left, right, columns)
  spec error = error_after(numbers, x, y, left, right, columns)

  require has_columns(numbers, x, y, left, right, columns), 1 <= columns <= stream.max_count

  claim if gap > error { numbers.is_less(y, x) }
  claim if gap < -error { numbers.is_less(x, y) }
  claim if gap.abs() <= error and (columns == limit or error == 0) {
    numbers.are_close(x, y, limit)
  }

  top = max(numbers.exponent(x), numbers.exponent(y))
  prove every precision: Precision {
    settles(
      numbers.value(x, precision),
      numbers.value(y, precision),
      gap,
      error,
      top,
      columns,
      precision,
    )
  } by {
    (a, b) = (numbers.value(x, precision), numbers.value(y, precision))
    share_is_near(numbers, x, y, columns, precision)
    share_is_near(numbers, y, x, columns, precision)
    gap_settles(a, b, gap, error, top, columns, precision)
  }
}

spec fn settles(
  x: Int,
  y: Int,
  gap: Int,
  error: Int,
  top: Int,
  columns: Int,
  precision: Precision,
) -> Bool {
  (if gap > error { precision.is_below(y, x) })
    and (if gap < -error { precision.is_below(x, y) })
    and (if gap.abs() <= error {
      (x - y).abs() * radix_power(columns) <= 4 * precision.power(top)
    })
    and (if gap == 0 and error == 0 { x == y })
}

proof fn share_is_near(numbers: Network, x: Id, other: Id, columns: Int, precision: Precision) {
  spec left = Alignment(numbers.node(x), numbers.node(other))
  spec one = precision.power(max(numbers.exponent(x), numbers.exponent(other)))
  spec place = columns - left.skip

  require x < numbers.count(),
    other < numbers.count(),
    columns >= 0,
    numbers.has_given(x, max(place, 1))

  claim (
    numbers.value(x, precision) * 256 * radix_power(columns)
      - numbers.record(x).prefix(place) * left.weight * one
  ).abs() <= numbers.record(x).error(place) * left.weight * one

  (digits, value) = (numbers.record(x), numbers.value(x, precision))
  lag = accuracy.lag(numbers.node(x), numbers.node(other))
  network.is_accurate(numbers, x, digits.digits.size, precision)
  accuracy.aligning_fits(digits, numbers.node(x), numbers.node(other), value, precision)
  adder.share_is_near(digits, left, columns, value * lag, one)
}

proof fn gap_settles(
  x: Int,
  y: Int,
  gap: Int,
  error: Int,
  top: Int,
  columns: Int,
  precision: Precision,
) {
  spec one = precision.power(top)

  require 0 <= columns <= stream.max_count, top >= -stream.max_exponent, 0 <= error <= 512
  require ((x - y) * 256 * radix_power(columns) - gap * one).abs() <= error * one

  claim settles(x, y, gap, error, top, columns, precision)

  exponent = top - 8 * (columns + 1)
  (unit, power) = (precision.power(exponent), radix_power(columns + 1))
  accuracy.place_is_whole(top, columns + 1, precision)
  accuracy.power_shifts(-slow.least_bits, exponent + slow.least_bits, precision)
  if gap.abs() <= error {
    mul_monotonic((x - y).abs(), 1024 * unit, radix_power(columns))
  }
}

pub proof fn first_digits_settle(numbers: Network, x: Id, y: Id) {
  spec left = Alignment(numbers.node(x), numbers.node(y))
  spec right = Alignment(numbers.node(y), numbers.node(x))
  spec gap = left.share(numbers.node(x), 1) - right.share(numbers.node(y), 1)
  spec error = left.weight + if y == network.zero { 0 } else { right.weight }

  require numbers.has_given(x, 1), numbers.has_given(y, 1)

  claim if gap > error { numbers.is_less(y, x) }
  claim if gap < -error { numbers.is_less(x, y) }

  network.has_lead(numbers, x)
  node.lead_has_prefixes(numbers.node(x), numbers.record(x))
  node.lead_has_prefixes(numbers.node(y), numbers.record(y))
  columns_settle(numbers, x, y, left, right, 1, 1)
}

proof fn closeness_stays(numbers: Network, earlier: Network, x: Id, y: Id, limit: Int) {
  require numbers.continues(earlier), earlier.are_close(x, y, limit)
  claim numbers.are_close(x, y, limit)
}

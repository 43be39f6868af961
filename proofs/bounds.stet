// Why a number is less than another if its upper bound is below the other's lower bound.

part of bounds

// `left` and `right` line the bounds up, and at least one of them reaches this column.
spec fn are_aligned(
  numbers: Network,
  x: Bound,
  left: Alignment,
  y: Bound,
  right: Alignment,
  column: Int,
) -> Bool {
  x.id < numbers.count()
    and y.id < numbers.count()
    and left == Alignment(numbers.node(x.id), numbers.node(y.id))
    and right == Alignment(numbers.node(y.id), numbers.node(x.id))
    and 1 <= column <= max(left.skip + x.limit, right.skip + y.limit)
}

// `whole` will do for the bound's first digits. Short of the limit they're the number's own, and
// from there on they're to one side of its value.
spec fn Bound.begins_with(self, numbers: Network, places: Int, whole: Int) -> Bool {
  opaque

  claim if result and places == 0 { whole == 0 }
  claim if numbers.has_given(@id, 1) and places == 0 and whole == 0 { result }

  numbers.has_given(@id, 1)
    and if places < @limit {
      numbers.has_given(@id, places) and whole == numbers.record(@id).prefix(places)
    } else {
      every precision: Precision { @is_beyond(numbers, places, whole, precision) }
    }
}

// Whether `whole` units of a place are on the bound's side of the number's value.
spec fn Bound.is_beyond(
  self,
  numbers: Network,
  place: Int,
  whole: Int,
  precision: Precision,
) -> Bool {
  require @id < numbers.count()

  value = numbers.value(@id, precision) * radix_power(place)
  bound = whole * precision.power(numbers.exponent(@id))
  if @side == 1 { value <= bound } else { bound <= value }
}

spec fn Bound.has_digit(self, numbers: Network, place: Int, digit: Int) -> Bool {
  if place > @limit { return digit == 0 }
  numbers.has_given(@id, place) and {
    digits = numbers.record(@id)
    digit == digits.digit(place) + if place == @limit { @side * digits.error(place) } else { 0 }
  }
}

// Returns the most that the bound's later digits can add up to, in units of this place.
spec fn Bound.error(self, numbers: Network, place: Int) -> Int {
  require @id < numbers.count()

  if place >= @limit or numbers.record(@id).ends_by(place) { 0 } else { 1 }
}

proof fn beginning_stays(numbers: Network, earlier: Network, x: Bound, places: Int, whole: Int) {
  require numbers.continues(earlier), x.begins_with(earlier, places, whole)
  claim x.begins_with(numbers, places, whole)

  if places < x.limit {
    stream.prefix_stays(numbers.record(x.id), earlier.record(x.id), places)
  }
}

// A digit that was read at some time `between` carries on from those that were read earlier.
proof fn reading_goes_on(
  numbers: Network,
  between: Network,
  earlier: Network,
  x: Bound,
  left: Alignment,
  column: Int,
  whole: Int,
  digit: Int,
) {
  require numbers.continues(between), between.continues(earlier), 1 <= column <= 1 << 59
  require x.begins_with(earlier, left.places(column - 1), whole)
  require x.has_digit(between, left.places(column), digit)
  claim x.begins_with(numbers, left.places(column), whole * radix + digit)

  beginning_stays(between, earlier, x, left.places(column - 1), whole)
  beginning_grows(between, x, left.places(column), whole, digit)
}

proof fn beginning_grows(numbers: Network, x: Bound, place: Int, whole: Int, digit: Int) {
  require place >= 0, x.begins_with(numbers, max(place - 1, 0), whole)
  require x.has_digit(numbers, place, digit)
  claim x.begins_with(numbers, place, whole * radix + digit)

  if place >= x.limit {
    prove every precision: Precision {
      x.is_beyond(numbers, place, whole * radix + digit, precision)
    } by {
      if place == x.limit { network.is_accurate(numbers, x.id, place, precision) }
    }
  }
}

// A gap of 0 stays 0 between the end of one bound and the start of the other.
proof fn bounds_skip_columns(
  numbers: Network,
  x: Bound,
  left: Alignment,
  x_whole: Int,
  y: Bound,
  right: Alignment,
  y_whole: Int,
  from: Int,
  to: Int,
) {
  require are_aligned(numbers, x, left, y, right, from), from <= to
  require x.begins_with(numbers, left.places(from), x_whole)
  require y.begins_with(numbers, right.places(from), y_whole)
  require if from < to { x_whole * left.weight == y_whole * right.weight }
  require from == to
    or (x.error(numbers, left.places(from)) == 0 and to <= right.skip)
    or (y.error(numbers, right.places(from)) == 0 and to <= left.skip)

  claim x.begins_with(numbers, left.places(to), x_whole)
  claim y.begins_with(numbers, right.places(to), y_whole)

  if from < to {
    zero_goes_on(numbers, x, left.places(from), left.places(to))
    zero_goes_on(numbers, y, right.places(from), right.places(to))
  }
}

proof fn zero_goes_on(numbers: Network, x: Bound, from: Int, to: Int) {
  require x.id < numbers.count(), 0 <= from <= to, x.begins_with(numbers, from, 0)
  require from == to or x.error(numbers, from) == 0
  claim x.begins_with(numbers, to, 0)

  if from < to {
    prove every precision: Precision { x.is_beyond(numbers, to, 0, precision) } by {
      if from < x.limit { network.is_accurate(numbers, x.id, from, precision) }
    }
  }
}

proof fn bounds_settle(
  numbers: Network,
  x: Bound,
  left: Alignment,
  x_whole: Int,
  y: Bound,
  right: Alignment,
  y_whole: Int,
  column: Int,
) {
  spec most = (x_whole + x.error(numbers, left.places(column))) * left.weight
  spec least = (y_whole - y.error(numbers, right.places(column))) * right.weight

  require are_aligned(numbers, x, left, y, right, column), most < least
  require x.begins_with(numbers, left.places(column), x_whole)
  require y.begins_with(numbers, right.places(column), y_whole)

  claim if x.side == 1 and y.side == -1 { numbers.is_less(x.id, y.id) }

  exponent = max(numbers.exponent(x.id), numbers.exponent(y.id)) - 8 * (column + 1)
  if x.side == 1 and y.side == -1 {
    prove every precision: Precision {
      precision.is_below(numbers.value(x.id, precision), numbers.value(y.id, precision))
    } by {
      share_is_beyond(numbers, x, left, y, right, column, x_whole, precision)
      share_is_beyond(numbers, y, right, x, left, column, y_whole, precision)
      mul_monotonic(most + 1, least, precision.power(exponent))
    }
  }
}

// A bound's share of the first columns, with its error, is on its side of the number's value.
proof fn share_is_beyond(
  numbers: Network,
  x: Bound,
  left: Alignment,
  y: Bound,
  right: Alignment,
  column: Int,
  whole: Int,
  precision: Precision,
) {
  spec place = left.places(column)
  spec top = max(numbers.exponent(x.id), numbers.exponent(y.id))
  spec most = x.side * whole + x.error(numbers, place)
  spec value = x.side * numbers.value(x.id, precision)

  require are_aligned(numbers, x, left, y, right, column), x.begins_with(numbers, place, whole)

  claim value <= most * left.weight * precision.power(top - 8 * (column + 1))

  if place < x.limit { network.is_accurate(numbers, x.id, place, precision) }
  units_may_change(value, most, numbers.exponent(x.id), top, left, column, precision)
}

// Restates a limit on a value in a column's units, from those of the number's own place there.
proof fn units_may_change(
  value: Int,
  most: Int,
  exponent: Int,
  top: Int,
  left: Alignment,
  column: Int,
  precision: Precision,
) {
  spec place = max(column - left.skip, 0)
  spec bits = 8 - (top - exponent) % 8
  spec lowest = top - 8 * (column + 1)

  require top >= exponent >= -slow.least_bits, lowest >= -slow.least_bits, place > 0 or most >= 0
  require left.skip == (top - exponent) / 8, left.weight == 1 << bits
  require value * radix_power(place) <= most * precision.power(exponent)

  claim value <= most * left.weight * precision.power(lowest)

  accuracy.place_is_whole(exponent, place, precision)

  // The weight times the column's unit is this power, or more than it before the number begins.
  prove value <= most * precision.power(exponent - 8 * place)
}

// Why a span holds the value, and why numbers are in order if their spans are apart.

part of span

// The network has the digits that have been read, and their exponent.
spec fn Reader.is_in(self, numbers: Network) -> Bool {
  @count <= @limit and numbers.has_given(@id, @count) and @exponent == numbers.exponent(@id)
}

proof fn bytes_make_prefix(digits: Stream, plus: [u8], minus: [u8], count: Int) {
  require 0 <= count <= plus.size, count <= minus.size
  require every at in 0..count { digits.digit(at + 1) == Int(plus[at]) - minus[at] }
  claim digits.prefix(count) == big_endian(plus[..count]) - big_endian(minus[..count])

  if count > 0 { bytes_make_prefix(digits, plus, minus, count - 1) }
}

proof fn prefix_encloses(numbers: Network, id: Int, count: Count, precision: Precision) {
  spec digits = numbers.record(id)
  spec unit = precision.power(numbers.exponent(id) - digit_bits * count)

  require numbers.has_given(id, count)

  claim (numbers.value(id, precision) - digits.prefix(count) * unit).abs()
    <= digits.error(count) * unit

  network.is_accurate(numbers, id, count, precision)
  accuracy.place_is_whole(numbers.exponent(id), count, precision)
}

proof fn ends_hold(span: Span, numbers: Network, id: Int) {
  require 0 <= id < numbers.count()
  require every precision: Precision { span.encloses(numbers.value(id, precision), precision) }
  claim is_at_least(numbers, id, span.bottom()) and is_at_most(numbers, id, span.top())

  prove every precision: Precision {
    precision.power(span.power)
      == big.power(2, span.power + least_bits) * precision.power(-least_bits)
  } by {
    accuracy.power_scales(-least_bits, span.power + least_bits, precision)
  }
}

pub proof fn floor_stays(numbers: Network, earlier: Network, id: Int, units: Int) {
  require numbers.continues(earlier), is_at_least(earlier, id, units)

  about numbers.continues(earlier), is_at_least(earlier, id, units)
  claim is_at_least(numbers, id, units)
}

pub proof fn ceiling_stays(numbers: Network, earlier: Network, id: Int, units: Int) {
  require numbers.continues(earlier), is_at_most(earlier, id, units)

  about numbers.continues(earlier), is_at_most(earlier, id, units)
  claim is_at_most(numbers, id, units)
}

pub proof fn ceiling_rises(numbers: Network, id: Int, units: Int, more: Int) {
  require is_at_most(numbers, id, units), units <= more

  about is_at_most(numbers, id, units), is_at_most(numbers, id, more)
  claim is_at_most(numbers, id, more)
}

pub proof fn gap_orders(numbers: Network, x: Int, ceiling: Int, y: Int, floor: Int) {
  require is_at_most(numbers, x, ceiling), is_at_least(numbers, y, floor), ceiling < floor
  claim numbers.is_less(x, y)
}

// Why a span holds the value.

part of span

proof fn bytes_make_prefix(digits: Stream, plus: [u8], minus: [u8], count: Int) {
  require 0 <= count <= plus.size, count <= minus.size
  require every at in 0..count { digits.digit(at + 1) == Int(plus[at]) - minus[at] }
  claim digits.prefix(count) == big_endian(plus[..count]) - big_endian(minus[..count])

  if count > 0 { bytes_make_prefix(digits, plus, minus, count - 1) }
}

proof fn prefix_encloses(numbers: Network, id: Int, count: Count, precision: Precision) {
  spec digits = numbers.record(id)
  spec unit = precision.power(numbers.exponent(id) - digit_bits * count)

  require numbers.has_given(id, count)

  claim (numbers.value(id, precision) - digits.prefix(count) * unit).abs()
    <= digits.error(count) * unit

  network.is_accurate(numbers, id, count, precision)
  accuracy.place_is_whole(numbers.exponent(id), count, precision)
}

fn span_of(low: Int, high: Int, power: Int) -> Span {
  Span { low: Integer.from_int(low), high: Integer.from_int(high), power }
}

test "a known span leaves out the digits past the limit, and an exact number has no error" {
  var numbers = Network()
  x = numbers.insert_digits([1, 2, 3], 0)
  expect known(numbers, x, 2) == span_of(257, 259, -16)
  expect known(numbers, x, 32) == span_of(66_051, 66_051, -24)
  expect known(numbers, network.zero, 32) == span_of(0, 0, -(1 << 60) - 8)
}

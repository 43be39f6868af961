import big { Integer }
import ./dyadic { Dyadic }

fn span_of(low: Int, high: Int, power: Int) -> Span {
  Span { low: Dyadic(Integer.from_int(low), power), high: Dyadic(Integer.from_int(high), power) }
}

test "a known span leaves out the digits past the limit, and an exact number has no error" {
  var numbers = Network()
  x = numbers.insert_digits([1, 2, 3], 0)
  expect known_span(numbers, x, 2) == span_of(257, 259, -16)
  expect known_span(numbers, x, 32) == span_of(66_051, 66_051, -24)
  expect known_span(numbers, network.zero, 32) == span_of(0, 0, -(1 << 60) - 8)
}

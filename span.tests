fn span_of(low: Int, high: Int, power: Int) -> Span {
  Span { low: Integer.from_int(low), high: Integer.from_int(high), power }
}

test "spans that touch aren't apart" {
  (first, second) = (span_of(1, 3, 8), span_of(768, 770, 0))
  expect not first.is_below(second) and first.is_below(span_of(769, 771, 0))
  expect first.starts_below(second) and not second.starts_below(first)
  expect first.ends_below(second) and not second.ends_below(first)
}

test "ends compare as their values do" {
  for x in -20..=20 {
    for y in -20..=20 {
      for shift in 0..10 {
        (large, small) = (span_of(x, x, shift - 3), span_of(y, y, -3))
        expect large.is_below(small) == (x * (1 << shift) < y)
        expect small.is_below(large) == (y < x * (1 << shift))
      }
    }
  }
}

test "powers may be as far apart as exponents are" {
  tiny = span_of(999, 1001, -(1 << 60))
  expect tiny.is_below(span_of(1, 3, 1 << 60))
  expect span_of(-3, -1, 1 << 60).is_below(tiny)
  expect span_of(0, 0, 1 << 60).is_below(tiny)
}

test "a known span leaves out the digits past the limit, and an exact number has no error" {
  var numbers = Network()
  x = numbers.insert_digits([1, 2, 3], 0)
  expect known(numbers, x, 2) == span_of(257, 259, -16)
  expect known(numbers, x, 32) == span_of(66_051, 66_051, -24)
  expect known(numbers, network.zero, 32) == span_of(0, 0, -(1 << 60) - 8)
}

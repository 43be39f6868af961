test "a column is the sum of its products" (xs: List<Digit>, ys: List<Digit>, repeats: u8) {
  long_xs = List.filled(Int(repeats) % 20, xs).flat_map(part => part)
  long_ys = List.filled(Int(repeats) % 20, ys).flat_map(part => part)
  for place in 1..long_xs.size + long_ys.size by 7 {
    var expected = 0
    for i in 1..=min(long_xs.size, place - 1) {
      j = place + guard_places - i
      if j < place and j <= long_ys.size { expected += Int(long_xs[i - 1]) * long_ys[j - 1] }
    }

    expect column(long_xs, long_ys, place) == expected
  }
}

test "the fullest column doesn't wrap around, on either side of a block's end" {
  size = each(block - 1, block, block + 1, 3 * block + 17)
  sign = each(1, -1)
  ys = List.filled(size, Digit(sign * 255))
  expect reversed_dot(List.filled(size, Digit(255)), ys) == sign * size * 255 * 255
}

test "a column of each length, around every width of vector" {
  size = each(1..=3 * wide + 2)
  xs = List.filled_by(size + guard_places, at => Digit(at * 37 % 511 - 255))
  ys = List.filled_by(size + guard_places, at => Digit(255 - at * 91 % 511))
  var expected = 0
  for at in 0..size {
    expected += Int(xs[guard_places + at]) * ys[ys.size - 1 - at]
  }

  expect column(xs, ys, xs.size + 1) == expected
}

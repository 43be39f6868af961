fn of(whole: Int, power: Int) -> Dyadic { Dyadic(Integer.from_int(whole), power) }

test "Dyadics compare as their values do" {
  for x in -20..=20 {
    for y in -20..=20 {
      for shift in 0..10 {
        (large, small) = (of(x, shift - 3), of(y, -3))
        expect large.is_below(small) == (x * (1 << shift) < y)
        expect small.is_below(large) == (y < x * (1 << shift))
      }
    }
  }
}

test "a long Dyadic is told from a short one by its last bit" {
  (sign, bits) = (each(-1, 1), each(1, 63, 64, 1000))
  (short, long) = (of(3 * sign, bits), Integer.from_int(3 * sign).shl(bits))
  for step in -1..=1 {
    expect Dyadic(long.add_int(step), 0).is_below(short) == (step < 0)
    expect short.is_below(Dyadic(long.add_int(step), 0)) == (step > 0)
  }
}

test "two Dyadics' powers may be as far apart as exponents are" {
  (low, high) = (of(999, -(1 << 60)), of(1001, -(1 << 60)))
  expect high.is_below(of(1, 1 << 60))
  expect of(-1, 1 << 60).is_below(low)
  expect of(0, 1 << 60).is_below(low)
}

import ../msdf { Calculator, Prefix }

test "a far digit decides a near tie, and an exact tie goes to the even float" {
  var math = Calculator()
  halfway = math.add(math.int(1), math.float(1.0.ldexp(-53)))
  (nudge, nearest) = each((1.0, 1.0000000000000002), (0.0, 1.0), (-1.0, 1.0))
  x = math.add(halfway, math.float(nudge.ldexp(-200)))
  expect math.prefix(x, 32).to_float() == nearest
}

test "just over half of the tiniest float rounds up to it, and exactly half rounds to 0" {
  expect Prefix { digits: [128, 0, 0, 0, 0, 0, 0, 0, 1], exponent: -1074 }.to_float() == 5.0e-324
  expect Prefix { digits: [128], exponent: -1074 }.to_float() == 0.0
}

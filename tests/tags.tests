import ../msdf { Calculator }

test "README.md's first example gives the same with no tag and with the highest" {
  var math = if each(false, true) { Calculator(4_294_967_295) } else { Calculator() }
  root = math.sqrt(math.int(2), 32)
  ratio = math.divide(math.int(665_857), math.int(470_832), 32)
  expect math.compare(root, ratio, 32) == :less
  expect math.digits_computed() == 12
  expect math.prefix(root, 4).digits == [91, -126, 122, -102]
  expect math.prefix(root, 8).to_float() == 1.4142135623730951
  expect math.compare(math.multiply(root, root), math.int(2), 32) == :undecided
}

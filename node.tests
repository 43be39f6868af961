import ./stream { binary_digits }

test "a constant in a node has the digits that a list would have" (bits: Int, dropped: u8) {
  whole = (bits >> 10) >> (Int(dropped) % 54)
  if whole == 0 { return }
  (digits, exponent) = binary_digits(whole)
  node = Node.of_binary(whole, 0)
  expect node.stream().digits == digits and node.exponent == exponent
}

test "a lead follows its stream, and is padded with zeros once that ends" {
  var node = Node(:staged, 0, 0), stream = Stream()
  for digit in [1, -255] { stream.push(Digit(digit)) }
  node.follow(stream)
  expect node.known == 2 and node.prefix(2) == 1 and not node.ends_by(2)

  stream.push(7)
  stream.finish()
  node.follow(stream)
  expect node.size() == 3 and node.ends_by(3) and node.prefix(6) == 263 << 24
}

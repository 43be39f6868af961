// Why the leading bits and a count of zeros settle an order.

part of dyadic

// Whether a number is odd once this many zeros are dropped from its end.
spec fn has_zeros(number: Int, zeros: Int) -> Bool {
  number % big.power(2, zeros) == 0 and number / big.power(2, zeros) % 2 == 1
}

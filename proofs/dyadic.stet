// Why the leading bits and a count of zeros settle an order.

part of dyadic

// Whether a number is odd once this many zeros are dropped from its end.
spec fn has_zeros(number: Int, zeros: Int) -> Bool {
  number % big.power(2, zeros) == 0 and number / big.power(2, zeros) % 2 == 1
}

proof fn limb_has_zeros(limb: u64, above: Int) {
  require limb != 0, above >= 0
  claim has_zeros(limb + (1 << 64) * above, limb.trailing_zeros())

  zeros = limb.trailing_zeros()
  prove zeros < 64 and (limb >> zeros) & 1 == 1 and (limb >> zeros) << zeros == limb by bits
  odd = Int(limb >> zeros)
  big.exponents_add(2, zeros + 1, 63 - zeros)
  prove limb + (1 << 64) * above
    == (odd + 2 * big.power(2, 63 - zeros) * above) * big.power(2, zeros)
}

proof fn units_compare(x: Dyadic, y: Dyadic) {
  spec shifted = x.whole.magnitude.value() * big.power(2, x.power - y.power)

  require x.power >= y.power

  claim (x.units().abs() - y.units().abs()).sign() == (shifted - y.whole.magnitude.value()).sign()

  big.exponents_add(2, x.power - y.power, y.power + least_bits)
  unit = big.power(2, y.power + least_bits)
  prove x.units().abs() == shifted * unit
  prove y.units().abs() == y.whole.magnitude.value() * unit
}

spec fn has_length(number: Int, bits: Int) -> Bool {
  bits >= 1 and big.power(2, bits - 1) <= number < big.power(2, bits)
}

proof fn lengths_settle(x: Int, x_bits: Int, shift: Int, y: Int, y_bits: Int) {
  require has_length(x, x_bits), has_length(y, y_bits), shift >= 0

  claim if x_bits + shift < y_bits { x * big.power(2, shift) < y }
  claim if x_bits + shift > y_bits { x * big.power(2, shift) > y }

  big.exponents_add(2, x_bits, shift)
  if x_bits + shift < y_bits {
    big.exponents_add(2, x_bits + shift, y_bits - 1 - x_bits - shift)
  }

  if x_bits + shift > y_bits { big.exponents_add(2, y_bits, x_bits - 1 + shift - y_bits) }
}

proof fn zeros_divide(number: Int, zeros: Int, shift: Int) {
  require number > 0, zeros >= 0, shift >= 0, has_zeros(number, zeros)

  claim (number % big.power(2, shift) == 0) == (shift <= zeros)

  if shift <= zeros {
    big.exponents_add(2, shift, zeros - shift)
  } else if number % big.power(2, shift) == 0 {
    big.exponents_add(2, zeros + 1, shift - zeros - 1)
    half = number / big.power(2, shift) * big.power(2, shift - zeros - 1)
    prove number == 2 * half * big.power(2, zeros)
  }
}

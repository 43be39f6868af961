// Why a rounding to decimal places is right.

part of decimals

spec fn is_rounding(units: Int, value: Int, places: Int, precision: Precision) -> Bool {
  precision.reaches_units(value, units, places) and precision.reaches_units(-value, -units, places)
}

proof fn whole_is_rounded(units: Int, whole: Int, power: Int, places: Int, precision: Precision) {
  require power >= 0, units == whole * big.power(10, places) * big.power(2, power)
  claim is_rounding(units, whole * precision.power(power), places, precision)

  accuracy.power_scales(0, power, precision)
  accuracy.margin_is_least(0, precision)
}

proof fn quotient_is_rounded(
  units: Int,
  whole: Int,
  power: Int,
  places: Int,
  precision: Precision,
) {
  spec scaled = whole * big.power(10, places)
  spec divisor = big.power(2, -power)

  require -least_bits <= power < 0, big.is_rounded_quotient(units, scaled, divisor, :half_even)

  claim is_rounding(units, whole * precision.power(power), places, precision)

  accuracy.power_scales(power, -power, precision)
  accuracy.wholes_are_apart((2 * units - 1) * divisor, 2 * scaled, power, precision)
}

proof fn is_short(bits: Int, digits: Int) {
  require 0 <= bits <= 3 * digits
  claim big.power(2, bits) <= big.power(10, digits)

  digit_has_bits(digits)
}

proof fn is_long(whole: Int, digits: Int, places: Int) {
  require whole != 0, digits >= 0, places >= 0
  claim (whole * big.power(10, places) * big.power(2, 4 * digits)).abs()
    >= big.power(10, digits + places)

  digit_has_bits(digits)
}

proof fn digit_has_bits(digits: Int) {
  require digits >= 0
  claim big.power(2, 3 * digits) <= big.power(10, digits) <= big.power(2, 4 * digits)

  if digits > 0 { digit_has_bits(digits - 1) }
}

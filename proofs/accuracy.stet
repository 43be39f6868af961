// Takes each unit's error bound, which is about fractions, to the slow calculation's fixed point.

import big
import ../node { Node }
import ../slow { Precision, least_bits, two_to }
import ../stream { Stream, digit_bits, radix_power }
import ../units/adder
import ../units/alignment { Alignment }
import ../units/divider
import ../units/multiplier
import ../units/scaler { Scaler }
import ../units/square_root

// Whether a number's digits are within their error of a value.
pub spec fn fits(digits: Stream, number: Node, value: Int, precision: Precision) -> Bool {
  digits.encloses(value, precision.power(number.exponent))
}

// Each place of a number is a whole number of the slow calculation's units.
pub proof fn place_is_whole(exponent: Int, place: Int, precision: Precision) {
  require place >= 0, exponent - digit_bits * place >= -least_bits
  claim precision.power(exponent)
    == precision.power(exponent - digit_bits * place) * radix_power(place)

  slow.powers_multiply(exponent - digit_bits * place + precision.bits, digit_bits * place)
  stream.power_is_shift(place)
}

pub proof fn power_shifts(exponent: Int, shift: Int, precision: Precision) {
  require shift >= 0, exponent >= -least_bits
  claim precision.power(exponent + shift) == precision.power(exponent) * (1 << shift)

  slow.powers_multiply(exponent + precision.bits, shift)
}

pub proof fn margin_is_least(exponent: Int, precision: Precision) {
  require exponent >= -least_bits
  claim precision.power(-least_bits) <= precision.power(exponent)
}

// Multiples of a power of two keep their order, and by a margin if they differ.
pub proof fn wholes_are_apart(a: Int, b: Int, exponent: Int, precision: Precision) {
  spec unit = precision.power(exponent)

  require exponent >= -least_bits

  claim if a <= b { a * unit <= b * unit }
  claim if a < b { precision.is_below(a * unit, b * unit) }
}

// `power_shifts` again, as big integers put it.
pub proof fn power_scales(exponent: Int, shift: Int, precision: Precision) {
  require shift >= 0, exponent >= -least_bits
  claim precision.power(exponent + shift) == precision.power(exponent) * big.power(2, shift)

  if shift > 0 { power_scales(exponent, shift - 1, precision) }
}

// `prefix` is `size` digits, which hold a whole number of `width` bits.
pub proof fn digits_have_value(
  prefix: Int,
  size: Int,
  whole: Int,
  width: Int,
  power: Int,
  precision: Precision,
) {
  require 0 <= size <= 1 << 56, 0 <= width <= 1 << 54, width + power >= -stream.max_exponent
  require prefix * big.power(2, width) == whole * big.power(2, digit_bits * size)
  claim prefix * precision.power(width + power - digit_bits * size)
    == whole * precision.power(power)

  power_scales(power - digit_bits * size, width, precision)
  power_scales(power - digit_bits * size, digit_bits * size, precision)
}

// A decimal is a multiple of a power of five, or a quotient by one, times a power of two.
pub proof fn tens_are_fives(whole: Int, power: Int, precision: Precision) {
  spec fives = big.power(5, power.abs())
  spec value = precision.of_decimal(whole, power)

  claim if power >= 0 { value == whole * fives * precision.power(power) }
  claim if -least_bits <= power < 0 {
    value == precision.quotient(whole * precision.power(power), fives * precision.power(0))
      and if whole % fives == 0 { value == whole / fives * precision.power(power) }
  }

  ten_is_five_times_two(power.abs())
  if power >= 0 {
    power_scales(0, power, precision)
  } else if power >= -least_bits {
    power_scales(power, -power, precision)
    factor_cancels(whole * precision.power(power), fives, big.power(2, -power))
    factor_cancels(whole * precision.power(power), fives, precision.power(0))
    factor_cancels(whole / fives * precision.power(power), 1, fives)
  }
}

proof fn ten_is_five_times_two(count: Int) {
  claim big.power(10, count) == big.power(5, count) * big.power(2, count)

  if count > 0 { ten_is_five_times_two(count - 1) }
}

proof fn factor_cancels(top: Int, bottom: Int, factor: Int) {
  require bottom > 0, factor > 0
  claim top * factor / (bottom * factor) == top / bottom
}

// Two products of powers are equal if their exponents add up to the same.
proof fn powers_agree(a: Int, b: Int, c: Int, d: Int, precision: Precision) {
  require a + b == c + d, min(a, b) >= -least_bits, min(c, d) >= -least_bits
  claim precision.power(a) * precision.power(b) == precision.power(c) * precision.power(d)

  slow.powers_multiply(a + precision.bits, b + precision.bits)
}

proof fn fraction_may_change(digits: Stream, top: Int, bottom: Int, new_top: Int, new_bottom: Int) {
  require digits.encloses(top, bottom), new_bottom > 0, top * new_bottom == new_top * bottom
  claim digits.encloses(new_top, new_bottom)

  size = digits.digits.size
  (power, prefix, error) = (radix_power(size), digits.prefix(size), digits.error(size))
  stream.product_is_within(top * power - prefix * bottom, error * bottom, new_bottom, new_bottom)
}

// The ends of a prefix's error are whole numbers of units, so rounding can't take a value past
// them.
proof fn rounding_stays_inside(
  digits: Stream,
  number: Node,
  top: Int,
  bottom: Int,
  value: Int,
  precision: Precision,
) {
  require bottom > 0, digits.encloses(top, bottom * precision.power(number.exponent))
  require (top - value * bottom).abs() < bottom
  claim fits(digits, number, value, precision)

  size = digits.digits.size
  (power, prefix, error) = (radix_power(size), digits.prefix(size), digits.error(size))
  unit = precision.power(number.exponent - digit_bits * size)
  place_is_whole(number.exponent, size, precision)
  stream.quotient_is_within(top - prefix * unit * bottom, error * unit * bottom, power)
  stream.product_is_within(value - prefix * unit, error * unit, power, power)
}

pub proof fn constant_fits(digits: Stream, number: Node, precision: Precision) {
  spec size = digits.digits.size

  claim fits(
    digits,
    number,
    digits.prefix(size) * precision.power(number.exponent - digit_bits * size),
    precision,
  )

  place_is_whole(number.exponent, size, precision)
}

// Returns what a number's digits are multiplied by, before they're moved down by whole places.
pub spec fn lag(number: Node, other: Node) -> Int {
  1 << (max(other.exponent - number.exponent, 0) % digit_bits)
}

pub proof fn aligning_fits(
  digits: Stream,
  number: Node,
  other: Node,
  value: Int,
  precision: Precision,
) {
  spec top = max(number.exponent, other.exponent)
  spec left = Alignment(number, other)

  require fits(digits, number, value, precision)

  claim digits.encloses(value * lag(number, other) * radix_power(left.skip), precision.power(top))
  claim lag(number, other) * left.weight == 256 and left.weight > 0
  claim Alignment(number, other, -1) == Alignment { skip: left.skip, weight: -left.weight }

  bits = (top - number.exponent) % digit_bits
  place_is_whole(top, left.skip, precision)
  power_shifts(number.exponent, bits, precision)
  fraction_may_change(
    digits,
    value,
    precision.power(number.exponent),
    value * lag(number, other) * radix_power(left.skip),
    precision.power(top),
  )
}

pub proof fn sum_fits(
  outs: Stream,
  out: Node,
  xs: Stream,
  x: Node,
  ys: Stream,
  y: Node,
  a: Int,
  b: Int,
  precision: Precision,
) {
  spec left = Alignment(x, y)
  spec right = Alignment(y, x, adder.sign(out))

  require out.is_sum(),
    adder.has_scale(x, y, out),
    adder.is_sum(outs, xs, left, ys, right, out.shift)
  require fits(xs, x, a, precision), fits(ys, y, b, precision)

  claim fits(outs, out, if out.kind == :add { a + b } else { a - b }, precision)

  top = max(x.exponent, y.exponent)
  total = if out.kind == :add { a + b } else { a - b }
  aligning_fits(xs, x, y, a, precision)
  aligning_fits(ys, y, x, b, precision)
  adder.sum_is_within(
    outs,
    xs,
    left,
    ys,
    right,
    out.shift,
    a * lag(x, y),
    b * lag(y, x),
    precision.power(top),
  )
  power_shifts(top, out.shift, precision)
  power_shifts(out.exponent, 16, precision)
  fraction_may_change(
    outs,
    total * 65_536,
    precision.power(top + out.shift),
    total,
    precision.power(out.exponent),
  )
}

pub proof fn product_fits(
  outs: Stream,
  out: Node,
  xs: Stream,
  x: Node,
  ys: Stream,
  y: Node,
  a: Int,
  b: Int,
  precision: Precision,
) {
  require multiplier.has_scale(x, y, out), multiplier.is_product(outs, xs, ys, out.shift)
  require fits(xs, x, a, precision), fits(ys, y, b, precision)
  claim fits(outs, out, precision.product(a, b), precision)

  (c, d, one) = (precision.power(x.exponent), precision.power(y.exponent), precision.power(0))
  multiplier.product_is_within(outs, xs, ys, out.shift, a, c, b, d)
  power_shifts(y.exponent, out.shift, precision)
  power_shifts(out.exponent, 48, precision)
  powers_agree(x.exponent, y.exponent + out.shift, 0, out.exponent + 48, precision)
  prove c * d * (1 << out.shift) == one * precision.power(out.exponent) * (1 << 48)
  rounding_stays_inside(outs, out, a * b, one, precision.product(a, b), precision)
}

pub proof fn quotient_fits(
  outs: Stream,
  out: Node,
  xs: Stream,
  x: Node,
  ys: Stream,
  y: Node,
  a: Int,
  b: Int,
  precision: Precision,
) {
  require divider.has_scale(x, y, out), divider.is_quotient(outs, xs, ys, divider.weight_of(out))
  require fits(xs, x, a, precision), fits(ys, y, b, precision)
  claim fits(outs, out, precision.quotient(a, b), precision)

  (c, d, one) = (precision.power(x.exponent), precision.power(y.exponent), precision.power(0))
  (weight, own) = (divider.weight_of(out), precision.power(out.exponent))
  (top, bottom) = (a * b.sign(), b.abs())
  divider.quotient_is_within(outs, xs, ys, weight, a, c, b, d)
  power_shifts(y.exponent, out.shift, precision)
  power_shifts(x.exponent, 8, precision)
  powers_agree(y.exponent + out.shift, out.exponent, 0, x.exponent + 8, precision)
  fraction_may_change(outs, top * d * weight, c * bottom * (1 << 40), top * one, bottom * own)
  rounding_stays_inside(outs, out, top * one, bottom, precision.quotient(a, b), precision)
}

pub proof fn root_fits(
  outs: Stream,
  out: Node,
  xs: Stream,
  x: Node,
  weight: Int,
  a: Int,
  precision: Precision,
) {
  require square_root.has_scale(x, out, weight),
    square_root.is_root(outs, xs, weight),
    fits(xs, x, a, precision)
  claim fits(outs, out, precision.root(a), precision)

  size = outs.digits.size
  (c, one, own) = (precision.power(x.exponent), precision.power(0), precision.power(out.exponent))
  (power, unit) = (radix_power(size), precision.power(out.exponent - digit_bits * size))
  (prefix, error) = (outs.prefix(size), outs.error(size))
  square_root.root_is_within(outs, xs, weight, a, c)
  place_is_whole(out.exponent, size, precision)
  power_shifts(x.exponent, out.shift, precision)
  powers_agree(out.exponent, out.exponent, 0, x.exponent + out.shift, precision)
  squares_scale(prefix - error, prefix + error, c * (1 << 40), a, weight, power, unit, one)
  root_is_between((prefix - error) * unit, (prefix + error) * unit, a * one, precision.root(a))
  stream.product_is_within(precision.root(a) - prefix * unit, error * unit, power, power)
}

proof fn squares_scale(
  low: Int,
  high: Int,
  bottom: Int,
  a: Int,
  weight: Int,
  power: Int,
  unit: Int,
  one: Int,
) {
  require bottom > 0, low * low * bottom <= a * weight * power * power <= high * high * bottom
  require unit * power * (unit * power) * weight == one * bottom
  claim low * unit * (low * unit) <= a * one <= high * unit * (high * unit)

  mul_monotonic(low * low * bottom, a * weight * power * power, unit * unit)
}

proof fn root_is_between(low: Int, high: Int, square: Int, root: Int) {
  require 0 <= low <= high, root >= 0, low * low <= square <= high * high
  require root * root <= square < (root + 1) * (root + 1)
  claim low <= root <= high
}

pub proof fn rescaling_fits(
  outs: Stream,
  out: Node,
  xs: Stream,
  x: Node,
  unit: Scaler,
  a: Int,
  precision: Precision,
) {
  require scaler.has_scale(x, out, unit.places), unit.residual.shift == out.shift
  require unit.has_rescaled(xs, outs), outs.digits.size > 0, fits(xs, x, a, precision)
  claim fits(outs, out, a, precision)

  scaler.rescaling_is_within(unit, xs, outs, a, precision.power(x.exponent))
  power_shifts(x.exponent, out.shift, precision)
  place_is_whole(x.exponent + out.shift, unit.places - 1, precision)
  fraction_may_change(
    outs,
    a * radix_power(unit.places - 1),
    precision.power(x.exponent + out.shift),
    a,
    precision.power(out.exponent),
  )
}

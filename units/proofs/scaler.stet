// Why a rescaled number's digits are within their errors.

part of scaler

// The unit has given `out`, which is the digits of x that it has read, rounded.
pub spec fn Scaler.has_rescaled(self, x: Stream, out: Stream) -> Bool {
  size = out.digits.size
  place = @places + size - 1
  @places >= 1
    and @residual.shift >= 2
    and x.reaches(place)
    and @residual.value == x.prefix(place) - out.prefix(size) * (1 << @residual.shift)
    and (size == 0 or is_rounded(@residual.value, @residual.shift))
    and if out.is_finished { size > 0 and @residual.value == 0 and x.error(place) == 0 }
}

pub spec fn Scaler.starts_from(self, x: Stream) -> Bool {
  @residual.shift >= 2 and x.reaches(@places) and @residual.value == x.prefix(@places - 1)
}

pub spec fn has_scale(x: Node, out: Node, places: Int) -> Bool {
  out.exponent == x.exponent + out.shift - digit_bits * (places - 1)
}

// It's within its error, for any mantissa a / c that its operand's digits allow.
pub proof fn rescaling_is_within(unit: Scaler, x: Stream, out: Stream, a: Int, c: Int) {
  require unit.has_rescaled(x, out), out.digits.size > 0, x.encloses(a, c)
  claim out.encloses(a * radix_power(unit.places - 1), c * (1 << unit.residual.shift))

  stream.every_prefix_is_near(x, unit.places + out.digits.size - 1, a, c)
  stream.powers_multiply(unit.places - 1, out.digits.size)
  stream.product_is_within(2 * unit.residual.value, 1 << unit.residual.shift, c, c)
}

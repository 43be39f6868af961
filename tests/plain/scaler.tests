// Gives a number again without its leading zeros, or its leading digits that cancel. This is the
// only operation whose delay depends on the value, and it's what lets the others have a fixed one.

import ./stream { Stream, digit_bits, radix }
import ./residual { Residual }

// A lead of this size has a whole digit's worth of bits, and the two more that a Residual needs.
const least_lead = 512

// `lead` is the operand's first `places` digits, as a whole number.
pub type Scaler { lead: Int, pub readonly places: Int, residual: Residual }

pub fn Scaler.new() -> Scaler {
  Scaler { lead: 0, places: 0, residual: Residual.unstarted() }
}

// Whether a stream's mantissa is at least 1/4 in size, as a divisor's or a radicand's must be.
pub fn is_scaled(x: Stream) -> Bool { x.at(1).abs() > radix / 4 }

// Whether it has read enough of the operand to run.
pub fn Scaler.has_lead(self) -> Bool { @lead.abs() >= least_lead }

pub fn Scaler.extend_lead(edit self, x: Stream) {
  @places += 1
  @lead = @lead * radix + x.at(@places)
}

// Gives digits until `out` has `count` of them or is exact.
pub fn Scaler.run(edit self, x: Stream, edit out: Stream, count: Int) {
  require @has_lead()

  while not out.has(count) {
    place = @places + out.digits.size
    if place == @places {
      @residual = Residual(@lead, 0)
      out.start(x.exponent + @residual.shift - digit_bits * (@places - 1))
    } else {
      @residual.absorb(x.at(place))
    }

    out.push(@residual.take_digit())
    if @residual.is_zero() and x.ends_by(place) { out.finish() }
  }
}

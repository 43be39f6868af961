// Gives a number again without its leading zeros, or its leading digits that cancel. This is the
// only operation whose delay depends on the value, and it's what lets the others have a fixed one.

part proofs/scaler

import ../node { Node }
import ../problem { Problem }
import ../stream { Stream, digit_bits, radix, radix_power }
import ./residual { Residual, choose_shift, is_rounded }

// A prefix of this size has a whole digit's worth of bits, and the two more that a Residual needs.
pub const least_prefix = 512

// The first digit comes from the operand's first `places` digits.
pub type Scaler { pub readonly places: Int, pub readonly residual: Residual }

// Whether a number's mantissa is at least 1/4 in size, as a divisor's or a radicand's must be.
pub inline fn is_scaled(x: Node) -> Bool { x.prefix(1).abs() > radix / 4 }

// `digits` are x's, and the first `places` of them are the fewest that add up to least_prefix.
pub fn Scaler.start(x: Node, digits: Stream, places: Int, edit out: Node) -> Scaler fails Problem {
  claim succeeds or fails :out_of_range
  claim if succeeds { out.is_scaled_from(old out) } else { identical(out, old out) }
  claim if succeeds and places >= 1 { result.places == places and result.starts_from(digits) }
  claim if succeeds {
    result.residual.shift == out.shift and has_scale(x, out, places)
  }

  var before = 0
  for place in 1..places { before = before * radix + digits.at(place) }

  shift = choose_shift(before * radix + digits.at(places), 0)
  out.start(x.exponent + shift - digit_bits * (places - 1), shift)
  Scaler { places, residual: Residual(before, out.shift) }
}

// Gives digits until `out` has `count` of them or is exact.
pub fn Scaler.run(edit self, x: Stream, edit out: Stream, count: Int) {
  claim out.has_grown_to(count, old out)
  claim @places == old @places and @residual.shift == old @residual.shift
  claim if (old self).has_rescaled(x, old out) { @has_rescaled(x, out) }

  while not out.has(count) {
    // The residual is what has been read, less what has been given.
    invariant if (old self).has_rescaled(x, old out) { @has_rescaled(x, out) }

    place = @places + out.digits.size
    out.push(@residual.next_digit(x.at(place)))
    if @residual.is_zero() and x.ends_by(place) { out.finish() }
  }
}

// Exact numbers that compare in the time that it takes to read the shorter.

part proofs/dyadic

import big { Integer, Nat }
import ./slow { Precision, least_bits }

// Stands for whole * 2^power. `zeros` is how many bits come before the lowest 1, if there is one.
pub type Dyadic { pub readonly whole: Whole, pub readonly power: Power, zeros: Size }
  claim @whole.value() == 0 or has_zeros(@whole.magnitude.value(), @zeros)

// A limb holds 8 digits, so no prefix comes near this size. It shows that comparing always returns,
// which the proof of the heap's order in sorting.stet needs.
pub type Whole = Integer where it.magnitude.limbs.size <= 1 << 30
pub type Power = Int where -least_bits < it < least_bits

pub inline fn Dyadic.new(take whole: Whole, power: Power) -> Dyadic {
  claim result.whole == whole and result.power == power

  zeros = count_zeros(whole.magnitude)
  Dyadic { whole, power, zeros }
}

// Every span needs this for both its ends, and the lowest limb nearly always settles it.
inline fn count_zeros(size: Nat) -> Size {
  claim size.value() == 0 or has_zeros(size.value(), result)

  limb = size.limbs.first() else return 0
  if limb != 0 {
    proof limb_has_zeros(limb, big.limbs_value(size.limbs[1..]))
    return limb.trailing_zeros()
  }

  var zeros = 0
  while not size.has_bit(zeros) { zeros += 1 }

  zeros
}

// Returns its value in the slow calculation's terms.
pub spec fn Dyadic.value(self, precision: Precision) -> Int {
  @whole.value() * precision.power(@power)
}

// Returns its value in a unit that they all share.
pub spec fn Dyadic.units(self) -> Int { in_least_units(@whole.value(), @power) }

spec fn in_least_units(whole: Int, power: Int) -> Int {
  opaque
  whole * big.power(2, power + least_bits)
}

pub fn Dyadic.is_below(self, other: Dyadic) -> Bool {
  claim result == (@units() < other.units())

  sign = @whole.sign()
  if sign != other.whole.sign() or sign == 0 { return sign < other.whole.sign() }

  if @power >= other.power {
    compare_sizes(self, other) == -sign
  } else {
    compare_sizes(other, self) == sign
  }
}

// Compares the sizes of two that aren't 0, where x has the greater power. That may be by 2^62.
fn compare_sizes(x: Dyadic, y: Dyadic) -> Int {
  require x.power >= y.power and not x.whole.is_zero() and not y.whole.is_zero()
  claim result == (x.units().abs() - y.units().abs()).sign()

  (coarse, fine, shift) = (x.whole.magnitude, y.whole.magnitude, x.power - y.power)
  proof units_compare(x, y)
  if shift == 0 { return coarse.compare(fine) }

  extra = fine.bit_length() - coarse.bit_length()
  proof lengths_settle(coarse.value(), coarse.bit_length(), shift, fine.value(), fine.bit_length())
  if shift != extra { return (shift - extra).sign() }

  order = coarse.compare(fine.shr(shift))
  proof zeros_divide(fine.value(), y.zeros, shift)
  if order == 0 and y.zeros < shift { -1 } else { order }
}

// Exact numbers that compare in the time that it takes to read the shorter.

part proofs/dyadic

import big { Integer, Nat }
import ./slow { least_bits }

// Stands for whole * 2^power. The whole number is odd unless it's 0, so a long one is never equal
// to a short one.
pub type Dyadic { whole: Whole, power: Power }

// A limb holds 8 digits, so no prefix comes near this size. It shows that comparing always returns,
// which the proof of the heap's order in sorting.stet needs.
pub type Whole = Integer where it.magnitude.limbs.size <= 1 << 30
pub type Power = Int where -least_bits < it < least_bits

pub fn Dyadic.new(take whole: Whole, power: Power) -> Dyadic {
  claim result.units() == in_least_units(whole.value(), power)

  if whole.is_zero() or whole.magnitude.is_odd() { return Dyadic { whole, power } }
  var zeros = 1
  while not whole.magnitude.has_bit(zeros) { zeros += 1 }
  Dyadic { whole: whole.shr(zeros), power: power + zeros }
}

// Returns its value in a unit that they all share.
pub spec fn Dyadic.units(self) -> Int { in_least_units(@whole.value(), @power) }

pub spec fn in_least_units(whole: Int, power: Int) -> Int {
  opaque
  whole * big.power(2, power + least_bits)
}

pub fn Dyadic.is_below(self, other: Dyadic) -> Bool {
  claim result == (@units() < other.units())

  sign = @whole.sign()
  if sign != other.whole.sign() or sign == 0 { return sign < other.whole.sign() }

  (x, y) = (@whole.magnitude, other.whole.magnitude)
  order = if @power >= other.power {
    compare_shifted(x, @power - other.power, y)
  } else {
    -compare_shifted(y, other.power - @power, x)
  }

  sign * order < 0
}

// Compares x * 2^shift with y, where both x and y are odd. The shift may be 2^62.
fn compare_shifted(x: Nat, shift: Int, y: Nat) -> Int {
  if shift == 0 { return x.compare(y) }
  if x.bit_length() + shift != y.bit_length() {
    return (x.bit_length() + shift - y.bit_length()).sign()
  }

  // The bits that are dropped from y aren't all 0.
  if x.compare(y.shr(shift)) > 0 { 1 } else { -1 }
}

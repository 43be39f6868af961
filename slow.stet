// The slow calculation that the claims compare with. It's only for proofs, and is never built.
//
// A proof has no real numbers, so this works in fixed point, and rounds each product, quotient and
// root. The claims hold at every precision from 2^61 bits up. The results tend to the true values
// as the precision grows, so what holds at them all holds of the true values too.

import big

// This is more than any exponent and any number of digits could call for.
pub const least_bits = 1 << 61

// A value is a whole number of units of 2^-bits.
pub spec data Precision { bits: Int } where bits >= least_bits

// Returns 2^exponent, in those units.
pub spec fn Precision.power(self, exponent: Int) -> Int { two_to(exponent + @bits) }

// What a number was made from. An operand is a position among the earlier formulas.
pub spec type Formula =
  | constant(Int, Int)  // The first of these, times 2 to the power of the second.
  | add(Int, Int)
  | subtract(Int, Int)
  | multiply(Int, Int)
  | divide(Int, Int)
  | sqrt(Int)
  | same(Int)

// Returns the value of the formula at a position, or 0 if there's none.
pub spec fn value(formulas: [Formula], id: Int, precision: Precision) -> Int {
  decreases (max(id, 0), 1)

  if not (0 <= id < formulas.size) { return 0 }
  match formulas[id] {
    :constant(whole, power) => whole * precision.power(power)
    :add(x, y) => operand(formulas, id, x, precision) + operand(formulas, id, y, precision)
    :subtract(x, y) => operand(formulas, id, x, precision) - operand(formulas, id, y, precision)
    :multiply(x, y) =>
      precision.product(operand(formulas, id, x, precision), operand(formulas, id, y, precision))
    :divide(x, y) =>
      precision.quotient(operand(formulas, id, x, precision), operand(formulas, id, y, precision))
    :sqrt(x) => precision.root(operand(formulas, id, x, precision))
    :same(x) => operand(formulas, id, x, precision)
  }
}

spec fn operand(formulas: [Formula], user: Int, id: Int, precision: Precision) -> Int {
  decreases (max(user, 0), 0)

  if 0 <= id < user { value(formulas, id, precision) } else { 0 }
}

pub spec fn Precision.product(self, x: Int, y: Int) -> Int { x * y / @power(0) }

// A claim on `divide` says that y is never 0.
pub spec fn Precision.quotient(self, x: Int, y: Int) -> Int {
  if y == 0 { 0 } else { x * @power(0) / y }
}

// A claim on `sqrt` says that x is never below 0.
pub spec fn Precision.root(self, x: Int) -> Int { whole_root(x * @power(0)) }

// Returns the exact value of a finite float, from its IEEE 754 bits.
pub spec fn Precision.of_float(self, bits: u64) -> Int {
  (biased, fraction) = (bits / (1 << 52) % 2048, bits % (1 << 52))
  size = if biased == 0 {
    fraction * @power(-1074)
  } else {
    ((1 << 52) + fraction) * @power(biased - 1075)
  }

  if bits >= 1 << 63 { -size } else { size }
}

// Returns whole * 10^power.
pub spec fn Precision.of_decimal(self, whole: Int, power: Int) -> Int {
  if power >= 0 {
    whole * big.power(10, power) * @power(0)
  } else {
    whole * @power(0) / big.power(10, -power)
  }
}

// Whether x is less than y, by a margin that's the same however high the precision is.
pub spec fn Precision.is_below(self, x: Int, y: Int) -> Bool { x + @power(-least_bits) <= y }

// Whether a value rounds to at least this many units of a decimal place. A tie goes to the even
// one.
pub spec fn Precision.reaches_units(self, value: Int, units: Int, places: Int) -> Bool {
  @is_past(2 * value * big.power(10, places), (2 * units - 1) * @power(0), units % 2 == 0)
}

// Floats are ranked in order of value, from +0. A rank's size is the float's bits without their
// sign.
pub const infinite_rank = 0x7ff << 52

// Returns none for a NaN or -0.
pub spec fn rank_of(bits: u64) -> Int? {
  rank = if bits >= 1 << 63 { (1 << 63) - Int(bits) } else { Int(bits) }
  if rank.abs() > infinite_rank or bits == 1 << 63 { none } else { rank }
}

// An infinity counts as 2^1024, which is where rounding takes it to be.
pub spec fn Precision.of_rank(self, rank: Int) -> Int {
  if rank.abs() > infinite_rank { 0 } else { rank.sign() * @of_float(u64(rank.abs())) }
}

// Whether a value rounds to at least the float of this rank. A tie goes to the even one.
pub spec fn Precision.reaches_rank(self, value: Int, rank: Int) -> Bool {
  rank == -infinite_rank or @is_past(2 * value, @of_rank(rank - 1) + @of_rank(rank), rank % 2 == 0)
}

// A value that has to be past a tie is so by a margin, and so the true value is past it too.
pub spec fn Precision.is_past(self, value: Int, tie: Int, wins_tie: Bool) -> Bool {
  if wins_tie { tie <= value } else { @is_below(tie, value) }
}

pub spec fn two_to(count: Int) -> Int {
  opaque

  claim result >= 1

  if count <= 0 { 1 } else { 1 << count }
}

spec fn whole_root(n: Int) -> Int {
  claim result >= 0 and if n >= 0 { result * result <= n < (result + 1) * (result + 1) }

  if n <= 0 { return 0 }
  below = whole_root(n - 1)
  if (below + 1) * (below + 1) <= n { below + 1 } else { below }
}

pub proof fn powers_multiply(a: Int, b: Int) {
  require a >= 0, b >= 0
  claim two_to(a + b) == two_to(a) * two_to(b)
}

// Later formulas make no difference to a value.
pub proof fn value_stays(formulas: [Formula], earlier: [Formula], id: Int, precision: Precision) {
  require earlier.is_prefix_of(formulas), 0 <= id < earlier.size
  decreases id
  claim value(formulas, id, precision) == value(earlier, id, precision)

  prove every other in 0..id {
    value(formulas, other, precision) == value(earlier, other, precision)
  } by {
    value_stays(formulas, earlier, other, precision)
  }
}

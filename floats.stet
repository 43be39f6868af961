// Rounds to the nearest float.

// A float's position in order of value, from +0. Its size is the float's bits without their sign.
pub type Rank = Int where -infinite <= it <= infinite

const infinite = 0x7ff << fraction_bits

// A float has this many bits after its leading one. The last is worth a power of two in this range.
const fraction_bits = 52
const lowest_power = -1074
const highest_power = 971

// Ties are at whole numbers, from this size up.
pub const whole_ties = 1 << (fraction_bits + 2)

pub fn of_rank(rank: Rank) -> F64 {
  F64.from_bits(u64(rank.abs()) + if rank < 0 { 1 << 63 } else { 0 })
}

// Rounds whole * 2^power to a float. Converting and then scaling would round a tiny one twice.
pub fn nearest_rank(whole: Int, power: Int) -> Rank {
  whole.sign() * round_size(u64(whole.abs()), power)
}

fn round_size(size: u64, power: Int) -> Rank {
  top = power + size.bit_width()
  if size == 0 or top < lowest_power { return 0 }

  last = max(top - fraction_bits - 1, lowest_power)
  if last > highest_power { return infinite }

  // The leading bit adds one to the exponent, and so does a carry out of it.
  kept = if last <= power { size << (power - last) } else { drop_bits(size, last - power) }
  ((last - lowest_power) << fraction_bits) + Int(kept)
}

// Returns size / 2^count, rounded to the nearest whole number, and at a tie to the even one.
fn drop_bits(size: u64, count: Int) -> u64 {
  kept = size >> count
  (twice_rest, unit) = (2 * (size - (kept << count)), u64(1) << count)
  if twice_rest > unit or (twice_rest == unit and kept % 2 == 1) { kept + 1 } else { kept }
}

// Reads floats, and rounds to the nearest float.

part proofs/floats

import big { Integer }
import ./dyadic { Dyadic }
import ./network { Network }
import ./node { Id }
import ./problem { Problem }
import ./proofs/accuracy
import ./rounding { Obstacle, Tie, narrow }
import ./slow { Precision, least_bits, rank_of }
import ./span { Span }
import ./stream { Count, Digit, Exponent, digit_bits, radix }

// A float's position in order of value, from +0. Its size is the float's bits without their sign.
type Rank = Int where -infinite <= it <= infinite

const infinite = 0x7ff << fraction_bits

// A float has this many bits after its leading one. The last is worth a power of two in this range.
const fraction_bits = 52
const lowest_power = -1074
const highest_power = 971

// Ties are at whole numbers, from this size up.
const whole_ties = 1 << (fraction_bits + 2)

// Adds the constant that has a float's exact value.
pub inline fn read(edit numbers: Network, value: F64) -> Id fails Problem {
  claim if value.is_finite() { succeeds } else { fails :not_finite }
  claim numbers.continues(old numbers)
  claim if succeeds { result < numbers.count() }
  claim every precision: Precision {
    if succeeds {
      numbers.value(result, precision) == precision.of_float(value.bits())
    }
  }

  bits = value.bits()
  (biased, fraction) = (Int((bits >> 52) & 0x7ff), Int(bits & ((1 << 52) - 1)))
  if biased == 0x7ff { fail :not_finite }

  // Only the floats with the lowest exponent have no leading 1.
  size = fraction + (min(biased, 1) << 52)
  whole = size * (1 - 2 * Int(bits >> 63))
  numbers.insert_binary(whole, max(biased, 1) - 1075)
}

// Returns the float that's nearest to 2^exponent * (digits[0] / 256 + digits[1] / 256^2 + …).
pub fn of_digits(digits: [Digit], exponent: Exponent) -> F64 {
  // Leading digits can cancel, so they're added exactly until there are more bits than a float has.
  var whole = 0, power: Int = exponent
  for digit in digits {
    if whole.abs() < whole_ties {
      whole = whole * radix + digit
      power -= digit_bits
    } else if digit != 0 {
      // The rest have this digit's sign, and come to less than 1. Ties are at whole numbers by now,
      // so a half rounds the same way.
      return of_binary(2 * whole + Int(digit).sign(), power - 1)
    }
  }

  of_binary(whole, power)
}

// Rounds whole * 2^power to a float. A negative value that's too small for any gives -0.
fn of_binary(whole: Int, power: Int) -> F64 {
  of_rank(nearest_rank(whole, power)).copysign(F64(whole))
}

// Returns the lowest and the highest float that `limit` digits allow a number to round to.
pub fn nearest(edit numbers: Network, id: Id, limit: Count) -> (F64, F64) fails Problem {
  claim before Network.pull(_, _, count) { count <= limit }
  claim succeeds or fails :out_of_range
  claim numbers.continues(old numbers)
  claim every precision: Precision {
    if succeeds {
      rounds_within(numbers.value(id, precision), result.0, result.1, precision)
    }
  }

  last = narrow(edit numbers, id, limit, lowest_power - 1, obstacle)
  (of_rank(round(last.low)), of_rank(round(last.high)))
}

// Whether a value, correctly rounded, is at least one float and at most another. Neither is a NaN
// or -0.
pub spec fn rounds_within(value: Int, low: F64, high: F64, precision: Precision) -> Bool {
  rank_of(low.bits()) is some(lowest)
    and rank_of(high.bits()) is some(highest)
    and precision.reaches_rank(value, lowest)
    and precision.reaches_rank(-value, -highest)
}

fn obstacle(span: Span) -> Obstacle? {
  (low, high) = (round(span.low), round(span.high))
  if low == high { return none }

  // No finite float in the span stands for a wider range than the largest does.
  largest = max(low.abs(), high.abs())
  power = last_power(largest) - 1
  if largest < infinite and span.power() > power {
    :too_wide(power)
  } else {
    :straddles(tie_above(low))
  }
}

// Returns the value that's halfway from a float to the next one up.
fn tie_above(rank: Rank) -> Tie {
  (sign, inner) = if rank >= 0 { (1, rank) } else { (-1, -rank - 1) }
  last = last_power(inner)
  kept = inner - ((last - lowest_power) << fraction_bits)
  Tie {
    numerator: Integer.from_int(sign * (2 * kept + 1)),
    denominator: Integer.from_int(1),
    power: last - 1,
  }
}

// Returns the place value of the last bit of a float that isn't negative.
fn last_power(rank: Rank) -> Int { max((rank >> fraction_bits) - 1, 0) + lowest_power }

// Does what `nearest_rank` does, for a whole number of any size.
fn round(value: Dyadic) -> Rank {
  claim every precision: Precision { is_rounding(result, value.value(precision), precision) }

  whole = value.whole
  power: Int = value.power

  // If any bits are dropped, ties are at whole numbers, so a half rounds as any fraction does.
  dropped = max(whole.magnitude.bit_length() - 60, 0)
  head = whole.shr(dropped)
  half = if head.shl(dropped).compare(whole) == 0 { 0 } else { 1 }
  rank = nearest_rank(
    2 * (head.to_int() else panic("60 bits fit in an Int")) + half,
    power + dropped - 1,
  )
  proof if dropped > 0 { head_is_large(whole.value(), head.value(), dropped) }
  prove every precision: Precision { is_rounding(rank, value.value(precision), precision) } by {
    half_stands_in(rank, whole.value(), head.value(), half, dropped, power, precision)
  }

  rank
}

fn of_rank(rank: Rank) -> F64 {
  claim rank_of(result.bits()) == rank

  F64.from_bits(u64(rank.abs()) + if rank < 0 { 1 << 63 } else { 0 })
}

// Rounds whole * 2^power to a float. Converting and then scaling would round a tiny one twice.
fn nearest_rank(whole: Int, power: Int) -> Rank {
  claim every precision: Precision {
    if power >= -least_bits {
      is_rounding(result, whole * precision.power(power), precision)
    }
  }

  whole.sign() * round_size(u64(whole.abs()), power)
}

fn round_size(size: u64, power: Int) -> Rank {
  claim every precision: Precision {
    if power >= -least_bits {
      is_rounding(result, size * precision.power(power), precision)
    }
  } by {
    if power >= -least_bits { size_is_rounded(result, size, power, precision) }
  }

  top = power + size.bit_width()
  if size == 0 or top < lowest_power { return 0 }

  last = max(top - fraction_bits - 1, lowest_power)
  if last > highest_power { return infinite }

  // The leading bit adds one to the exponent, and so does a carry out of it.
  kept = if last <= power { size << (power - last) } else { drop_bits(size, last - power) }
  ((last - lowest_power) << fraction_bits) + Int(kept)
}

// Returns size / 2^count, rounded to the nearest whole number, and at a tie to the even one.
fn drop_bits(size: u64, count: Int) -> u64 {
  require 1 <= count < 64
  claim big.is_rounded_quotient(result, size, 1 << count, :half_even)

  kept = size >> count
  (twice_rest, unit) = (2 * (size - (kept << count)), u64(1) << count)
  if twice_rest > unit or (twice_rest == unit and kept % 2 == 1) { kept + 1 } else { kept }
}

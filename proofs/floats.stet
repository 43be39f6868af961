// Why a rounding to a float is right.

part of floats

const leading_bit = 1 << fraction_bits

spec fn is_rounding(rank: Int, value: Int, precision: Precision) -> Bool {
  precision.reaches_rank(value, rank) and precision.reaches_rank(-value, -rank)
}

// Returns the rank of kept * 2^last.
spec fn rank_from(kept: Int, last: Int) -> Int { (last - lowest_power) * leading_bit + kept }

// Whether kept * 2^last is a float with its leading bit in place, or with a carry out of that.
spec fn is_float(kept: Int, last: Int) -> Bool {
  last >= lowest_power
    and (if last == lowest_power { 0 } else { leading_bit }) <= kept <= 2 * leading_bit
    and rank_from(kept, last) <= infinite
}

proof fn rank_has_value(kept: Int, last: Int, precision: Precision) {
  require is_float(kept, last)
  claim precision.of_rank(rank_from(kept, last)) == kept * precision.power(last)
}

// Twice the tie above a float is an odd number of its last bits.
proof fn tie_has_value(kept: Int, last: Int, precision: Precision) {
  spec rank = rank_from(kept, last)

  require is_float(kept, last), is_float(kept + 1, last)

  claim precision.of_rank(rank) + precision.of_rank(rank + 1)
    == (2 * kept + 1) * precision.power(last)

  rank_has_value(kept, last, precision)
}

proof fn ranks_mirror(rank: Int, precision: Precision) {
  claim precision.of_rank(-rank) == -precision.of_rank(rank)
}

// The floats on either side are a last bit away, except below and above a power of two.
proof fn kept_is_rounding(kept: Int, last: Int, value: Int, precision: Precision) {
  spec unit = precision.power(last)

  require is_float(kept, last), last <= highest_power
  require last == lowest_power or value >= leading_bit * unit
  require precision.is_past(2 * value, (2 * kept - 1) * unit, kept % 2 == 0)
  require precision.is_past(-2 * value, (-2 * kept - 1) * unit, kept % 2 == 0)

  claim is_rounding(rank_from(kept, last), value, precision)

  rank = rank_from(kept, last)
  ranks_mirror(rank, precision)  // This is for the tie below, and the next for the one above.
  ranks_mirror(rank + 1, precision)
  prove (rank % 2 == 0) == (kept % 2 == 0)
  prove precision.reaches_rank(value, rank) by {
    if kept == 0 {
      // The tie below 0 mirrors the one above it.
      tie_has_value(0, last, precision)
    } else if kept == leading_bit and last > lowest_power {
      tie_has_value(2 * leading_bit - 1, last - 1, precision)
    } else {
      tie_has_value(kept - 1, last, precision)
    }
  }

  if kept < 2 * leading_bit {
    tie_has_value(kept, last, precision)
  } else if rank < infinite {
    // After a carry, the next float up is twice as far away.
    tie_has_value(leading_bit, last + 1, precision)
  }
}

// Whether `round_size` could have come to this rank.
spec fn is_chosen(rank: Int, size: u64, power: Int) -> Bool {
  top = power + size.bit_width()
  last = max(top - fraction_bits - 1, lowest_power)
  kept = rank - rank_from(0, last)
  if size == 0 or top < lowest_power {
    rank == 0
  } else if last > highest_power {
    rank == infinite
  } else if last <= power {
    kept == size * (1 << (power - last))
  } else {
    big.is_rounded_quotient(kept, size, 1 << (last - power), :half_even)
  }
}

// A size is from half of 2^width up to it.
proof fn size_is_between(size: u64, power: Int, precision: Precision) {
  spec value = size * precision.power(power)
  spec top = precision.power(power + size.bit_width())

  require size > 0, power >= -least_bits

  claim value < top <= 2 * value

  accuracy.power_shifts(power, size.bit_width(), precision)
}

proof fn size_is_rounded(rank: Int, size: u64, power: Int, precision: Precision) {
  spec value = size * precision.power(power)

  require power >= -least_bits, is_chosen(rank, size, power)

  claim is_rounding(rank, value, precision)

  top = power + size.bit_width()
  last = max(top - fraction_bits - 1, lowest_power)
  (kept, unit) = (rank - rank_from(0, last), precision.power(last))
  if size == 0 { return }

  size_is_between(size, power, precision)
  if top < lowest_power { return }

  accuracy.power_shifts(last, fraction_bits + 1, precision)
  if last > highest_power {
    accuracy.power_shifts(highest_power, 1, precision)
    return
  }

  accuracy.power_shifts(top, last + fraction_bits + 1 - top, precision)
  prove 0 <= value < 2 * leading_bit * unit
  if last <= power {
    accuracy.power_shifts(last, power - last, precision)
    accuracy.margin_is_least(last, precision)
    prove value == kept * unit
  } else {
    accuracy.power_shifts(power, last - power, precision)
    accuracy.wholes_are_apart((-2 * kept - 1) * (1 << (last - power)), -2 * size, power, precision)
  }

  prove precision.is_past(2 * value, (2 * kept - 1) * unit, kept % 2 == 0)
  prove precision.is_past(-2 * value, (-2 * kept - 1) * unit, kept % 2 == 0)
  prove last == lowest_power or kept >= leading_bit
  kept_is_rounding(kept, last, value, precision)
}

proof fn head_is_large(whole: Int, head: Int, dropped: Int) {
  spec unit = big.power(2, dropped)

  require dropped >= 0,
    whole.abs() >= big.power(2, dropped + 59),
    head * unit <= whole < (head + 1) * unit

  claim head.abs() >= 1 << 59

  big.exponents_add(2, dropped, 59)
}

// No tie is between a large whole number and the next, whatever power of two they count.
proof fn ties_are_whole(rank: Int, head: Int, power: Int, precision: Precision) {
  spec tie = precision.of_rank(rank) + precision.of_rank(rank + 1)
  spec unit = precision.power(power)

  require -infinite <= rank < infinite, head.abs() > whole_ties, power >= -least_bits

  claim tie <= 2 * head * unit or tie >= 2 * (head + 1) * unit

  if rank < 0 {
    upper_ties_are_whole(-rank - 1, -head - 1, power, precision)
  } else {
    upper_ties_are_whole(rank, head, power, precision)
  }
}

proof fn upper_ties_are_whole(rank: Int, head: Int, power: Int, precision: Precision) {
  spec tie = precision.of_rank(rank) + precision.of_rank(rank + 1)
  spec unit = precision.power(power)

  require 0 <= rank < infinite, head.abs() >= whole_ties, power >= -least_bits

  claim tie <= 2 * head * unit or tie >= 2 * (head + 1) * unit

  last = max(rank / leading_bit - 1, 0) + lowest_power
  kept = rank - rank_from(0, last)
  tie_has_value(kept, last, precision)
  if last > power {
    accuracy.power_shifts(power, last - power - 1, precision)
    whole = (2 * kept + 1) * (1 << (last - power - 1))
    prove tie == 2 * whole * unit
  } else {
    prove precision.power(last) <= unit
    prove 0 <= tie <= whole_ties * unit
  }
}

proof fn half_stands_in(
  rank: Int,
  whole: Int,
  head: Int,
  half: Int,
  dropped: Int,
  power: Int,
  precision: Precision,
) {
  spec scale = big.power(2, dropped)

  require -infinite <= rank <= infinite, dropped >= 0, power > -least_bits
  require head * scale <= whole < (head + 1) * scale, half == Int(head * scale != whole)
  require dropped == 0 or head.abs() >= 1 << 59
  require is_rounding(rank, (2 * head + half) * precision.power(power + dropped - 1), precision)

  claim is_rounding(rank, whole * precision.power(power), precision)

  accuracy.power_scales(power, dropped, precision)
  accuracy.power_shifts(power + dropped - 1, 1, precision)
  (value, unit) = (whole * precision.power(power), precision.power(power + dropped))
  if half == 0 {
    prove value == (2 * head + half) * precision.power(power + dropped - 1)
    return
  }

  accuracy.wholes_are_apart(head * scale, whole, power, precision)
  accuracy.wholes_are_apart(whole, (head + 1) * scale, power, precision)
  prove precision.is_below(head * unit, value) and precision.is_below(value, (head + 1) * unit)
  if rank > -infinite { ties_are_whole(rank - 1, head, power + dropped, precision) }
  if rank < infinite {
    ties_are_whole(-rank - 1, -head - 1, power + dropped, precision)
  }
}

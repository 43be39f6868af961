// Roundings, and the work that they take, against a slow model that rounds after every digit.
import big { Integer }
import random { Rng }
import ../msdf { Calculator, Number, Prefix, Rounded }
import ./helpers { Known, awkward, known_digits, range_of }
import ./reference { Interval }

// Returns whole * 2^power in units of the last place. It goes up from a half, and back if that's
// odd.
fn slow_units(whole: Integer, power: Int, places: Int) -> Integer {
  shift = max(-power, 0) + 1
  scaled = whole.mul(Integer.from_int(10).pow(places)).shl(power + shift)
  raised = scaled.add(Integer.from_int(1).shl(shift - 1))
  units = raised.shr(shift)
  if units.shl(shift) == raised and units.magnitude.is_odd() { units.sub_int(1) } else { units }
}

fn slow_text(whole: Integer, power: Int, places: Int) -> Text {
  units = slow_units(whole, power, places)
  parts = units.abs().div_rem_floor(Integer.from_int(10).pow(places)) else panic("it isn't 0")
  sign = if units.sign() < 0 { "-" } else { "" }
  if places == 0 { return "{sign}{parts.quotient}" }
  "{sign}{parts.quotient}.{parts.remainder.decimal().pad_start(places, '0')}"
}

// Pulls one digit at a time, until the roundings of a prefix's two ends agree.
fn slow_rounding<T: Owned + Equal>(
  edit math: Calculator,
  x: Number,
  limit: Int,
  round: fn(Integer, Int) -> T,
) -> Rounded<T> {
  var spare = copy math, count = 0  // Finding where x ends takes a digit more.
  loop {
    count += 1
    _ = math.digit(x, count - 1)
    range = range_of(edit spare, x, count)
    ends = Rounded { low: round(range.low, range.power), high: round(range.high, range.power) }
    if ends.low == ends.high or count == limit { return ends }
  }
}

// Returns a number at or near `center`. It may be exact or endless, and have leading zeros.
fn disguised(edit math: Calculator, edit rng: Rng, center: Known, power: Int) -> Known {
  var x = center
  for _ in 0..rng.below(3) {
    other = match rng.below(3) {
      0 => awkward(edit math, edit rng, rng.between(1, 20))
      1 => known_digits(edit math, [rng.between(65, 255)], power + rng.below(200))
      else => Known {
        number: math.decimal("0.3"),
        truth: reference.of_decimal(Integer.from_int(3), -1),
      }
    }

    x.number = math.subtract(math.add(x.number, other.number), other.number)
  }

  if rng.chance(0.4) { return x }
  nudge = known_digits(edit math, [rng.between(-255, 255)], power - rng.below(100))
  Known { number: math.add(x.number, nudge.number), truth: x.truth.add(nudge.truth) }
}

// Returns a constant whose prefixes have an end right on whole * 2^power, for many digits in a row.
fn creeping(edit math: Calculator, edit rng: Rng, whole: Int, power: Int) -> Known {
  side = [1, -1][rng.below(2)]
  start = whole - side
  head = List.filled_by(8, at => start.sign() * ((start.abs() >> (56 - 8 * at)) & 255))
  digits = head + List.filled(rng.below(12), 255 * side) + [rng.between(-255, 255)]
  known_digits(edit math, digits, power + 64)
}

fn any_number_for(edit math: Calculator, edit rng: Rng, places: Int) -> Known {
  odd = 2 * (rng.between(-1000, 1000) / [1, 400][rng.below(2)]) + 1
  match rng.below(4) {
    0 => awkward(edit math, edit rng, rng.between(1, 30))
    1 => creeping(edit math, edit rng, odd, -places - 1)
    else => {
      // This is a tie or a whole number of units.
      whole = odd * [5, 5, 10, 0][rng.below(4)]
      center = Known {
        number: math.decimal("{whole}e-{places + 1}"),
        truth: reference.of_decimal(Integer.from_int(whole), -places - 1),
      }

      disguised(edit math, edit rng, center, -3 * places)
    }
  }
}

fn units_of(text: Str) -> Integer {
  Integer.parse_decimal(text.replace(".", "")) else panic("a text is a decimal")
}

fn check_decimals(seed: Int) {
  var rng = random.new(seed), math = Calculator()
  places = rng.below([2, 5, 40][rng.below(3)])
  Known { number: x, truth } = any_number_for(edit math, edit rng, places)
  for _ in 0..3 {
    limit = 1 + rng.below([3, 12, 60][rng.below(3)])
    var model = copy math
    found = math.to_decimal(x, places, limit)
    expect found
      == slow_rounding(edit model, x, limit, (whole, power) => slow_text(whole, power, places))
    expect math.digits_known(x) == model.digits_known(x)
    expect math.to_decimal(x, places, limit) == found
    expect math.digits_computed() == model.digits_computed()

    // The slow calculation can't round an endless tie either, so it has two answers too.
    expect units_of(found.low).compare(slow_units(truth.high, truth.power, places)) <= 0
    expect units_of(found.high).compare(slow_units(truth.low, truth.power, places)) >= 0
  }
}

test "decimals are the slow model's, from just as many digits" (seed: Int) { check_decimals(seed) }

test "decimals from 3,000 fixed seeds are the slow model's, from just as many digits" {
  for seed in 0..3000 { check_decimals(seed) }
}

// Rounds as a prefix does, which floats.tests checks in exact arithmetic, and returns the bits.
fn slow_bits(whole: Integer, power: Int) -> u64 {
  digits = whole.magnitude.bytes().map(byte => msdf.Digit(whole.sign() * byte))
  float = Prefix {
    digits,
    exponent: if digits.is_empty() { 0 } else { power + 8 * digits.size },
  }.to_float()

  if float == 0.0 { 0 } else { float.bits() }
}

// Returns a number that's most often near a tie or a float, at the edges of the floats' ranges.
fn any_float_for(edit math: Calculator, edit rng: Rng) -> Known {
  biased = [0, 1, 2, 1023, 2046, rng.below(2047)][rng.below(6)]
  fraction = [0, 1, (1 << 52) - 1, rng.below(1 << 52), rng.below(1 << rng.below(52))][rng.below(5)]
  halves = 2 * (fraction + (min(biased, 1) << 52)) + rng.between(-1, 1)
  (whole, power) = (halves * [1, -1][rng.below(2)], max(biased, 1) - 1076)
  match rng.below(4) {
    0 => {
      digits = List.filled_by(rng.below(20), _ => [0, 1, -1, 255, -255, 128][rng.below(6)])
      known_digits(edit math, digits, power + rng.below(120))
    }
    1 => creeping(edit math, edit rng, whole, power)
    else => {
      center = Known {
        number: math.multiply(math.int(whole), math.from_digits([128], power + 1)),
        truth: reference.exactly(Integer.from_int(whole), power),
      }

      disguised(edit math, edit rng, center, power)
    }
  }
}

fn check_floats(seed: Int) {
  var rng = random.new(seed), math = Calculator()
  Known { number: x, truth } = any_float_for(edit math, edit rng)
  for _ in 0..3 {
    limit = 1 + rng.below([8, 20, 200][rng.below(3)])
    var model = copy math
    found = math.to_float(x, limit)
    expected = slow_rounding(edit model, x, limit, slow_bits)
    expect Rounded { low: found.low.bits(), high: found.high.bits() } == expected
    expect found.is_certain() == (expected.low == expected.high)
    expect math.digits_known(x) == model.digits_known(x)
    expect math.to_float(x, limit) == found
    expect math.digits_computed() == model.digits_computed()
    expect found.low <= F64.from_bits(slow_bits(truth.high, truth.power))
    expect found.high >= F64.from_bits(slow_bits(truth.low, truth.power))
  }
}

test "floats are the slow model's, from just as many digits" (seed: Int) { check_floats(seed) }

test "floats from 3,000 fixed seeds are the slow model's, from just as many digits" {
  for seed in 0..3000 { check_floats(seed) }
}

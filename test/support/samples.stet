// The numbers that many tests and scripts use.
import big { Integer, Nat }
import msdf { Calculator, Number, Prefix }

pub const greatest_limit = 1 << 30

// One digit settles a constant's sign, so any other limit would give the same.
pub fn ratio(edit math: Calculator, dividend: Int, divisor: Int) -> Number {
  math.divide(math.int(dividend), math.int(divisor), 1)
}

// Returns a new 1 / 3, whose digits never end.
pub fn third(edit math: Calculator) -> Number { ratio(edit math, 1, 3) }

// Whether a length is read exactly, or as the float that's nearest to it.
pub type Lengths = decimals | floats

// The cue ball rolls along x at 1000 mm/s from (0, 0.1), exactly between balls that rest at
// (100, 30.1) and (100, -29.9). Returns when it meets each.
pub fn split_shot(edit math: Calculator, lengths: Lengths) -> List<Number> {
  ["30.1", "-29.9"].map(y => {
    diameter = lengths.read(edit math, "52.5")
    dy = math.subtract(lengths.read(edit math, y), lengths.read(edit math, "0.1"))
    dx = math.sqrt(math.subtract(math.multiply(diameter, diameter), math.multiply(dy, dy)), 32)
    distance = math.subtract(lengths.read(edit math, "100"), dx)
    math.divide(distance, lengths.read(edit math, "1000"), 32)
  })
}

fn Lengths.read(self, edit math: Calculator, text: Str) -> Number {
  match self {
    :decimals => math.decimal(text)
    :floats => math.float(text.to_float() else panic("each length is a decimal"))
  }
}

// Returns a prefix in units of its last place. It's quick even on a long one.
pub fn whole_of(prefix: Prefix) -> Integer {
  plus = Nat.from_bytes(prefix.digits.map(digit => u8(max(digit, 0))))
  minus = Nat.from_bytes(prefix.digits.map(digit => u8(max(-digit, 0))))
  plus.to_integer().sub(minus.to_integer())
}

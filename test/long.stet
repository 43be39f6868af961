// Checks results of 70,000 digits, whose columns span several blocks, by exact integer arithmetic.
import big { Integer, Nat }
import msdf { Calculator, Number }

const digits = 70_000

data Wrong { result: Text }

// The true value is between low / 2^bits and high / 2^bits, if the prefix is right.
data Bounds { low: Integer, high: Integer, bits: Int }

fn bounds(edit math: Calculator, x: Number) -> Bounds {
  prefix = math.prefix(x, digits)
  plus = Nat.from_bytes(prefix.digits.map(digit => u8(max(digit, 0))))
  minus = Nat.from_bytes(prefix.digits.map(digit => u8(max(-digit, 0))))
  whole = plus.to_integer().sub(minus.to_integer())
  Bounds { low: whole.sub_int(1), high: whole.add_int(1), bits: -prefix.error_exponent() }
}

fn expect_square(edit math: Calculator, x: Number, square: Int, name: Str) {
  found = bounds(edit math, x)
  target = Integer.from_int(square).shl(2 * found.bits)
  is_right = found.low.sign() > 0
    and found.low.mul(found.low).compare(target) <= 0
    and target.compare(found.high.mul(found.high)) <= 0
  if not is_right { fail Wrong { result: name } }
}

fn main() {
  var math = Calculator()
  two = math.sqrt(math.int(2), 1)
  fourteen = math.sqrt(math.int(14), 1)
  expect_square(edit math, two, 2, "root")
  expect_square(edit math, math.add(two, two), 8, "sum")
  expect_square(edit math, math.multiply(two, fourteen), 28, "product")
  expect_square(edit math, math.divide(fourteen, two, 1), 7, "quotient")
}

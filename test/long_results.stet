// Checks results of 70,000 digits, whose columns span several blocks, by exact integer arithmetic.
import big { Integer }
import msdf { Calculator, Number }
import ./support/checks { check }
import ./support/samples { whole_of }

const digits = 70_000

// The true value is between low / 2^bits and high / 2^bits, if the prefix is right.
data Bounds { low: Integer, high: Integer, bits: Int }

fn bounds(edit math: Calculator, x: Number) -> Bounds {
  prefix = math.prefix(x, digits)
  whole = whole_of(prefix)
  Bounds { low: whole.sub_int(1), high: whole.add_int(1), bits: -prefix.error_exponent() }
}

fn check_square(edit math: Calculator, x: Number, square: Int, name: Str) {
  found = bounds(edit math, x)
  target = Integer.from_int(square).shl(2 * found.bits)
  is_right = found.low.sign() > 0
    and found.low.mul(found.low).compare(target) <= 0
    and target.compare(found.high.mul(found.high)) <= 0
  check(name, is_right)
}

fn main() {
  var math = Calculator()
  two = math.sqrt(math.int(2), 1)
  fourteen = math.sqrt(math.int(14), 1)
  check_square(edit math, two, 2, "root")
  check_square(edit math, math.add(two, two), 8, "sum")
  check_square(edit math, math.multiply(two, fourteen), 28, "product")
  check_square(edit math, math.divide(fourteen, two, 1), 7, "quotient")
}

// Reads and writes the longest decimals, and those at the edge of being too long.
import big { Integer }
import msdf { Calculator, Number, Prefix }
import ./support/checks { check }
import ./support/samples { greatest_limit, whole_of }

const most = 100_000

fn is_written_as(edit math: Calculator, x: Number, places: Int, text: Str) -> Bool {
  found = math.to_decimal(x, places, greatest_limit)
  found.is_certain() and found.low == text
}

fn is_too_long(edit math: Calculator, x: Number, places: Int, limit: Int) -> Bool {
  _ = math.to_decimal(x, places, limit) catch msdf.Problem.too_long { return true }
  false
}

fn check_root() {
  var math = Calculator()
  found = math.to_decimal(math.sqrt(math.int(2), 32), most, 50_000)
  check("the root's end", found.is_certain() and found.low.ends_with("5610147523"))

  // The whole root of 8 * 10^200,000 is twice the answer, rounded down.
  twice = Integer.from_int(10).pow(2 * most).mul_int(8).magnitude.sqrt().to_integer()
  check("the root", found.low == "1." + twice.add_int(1).shr(1).decimal()[1..])
}

fn check_longest_text() {
  var math = Calculator()
  (integer, fraction) = ("1234567891".repeat(most / 10), "9876543211".repeat(most / 10))
  text = "-{integer}.{fraction}{"4".repeat(49_998)}"
  check("the text's size", text.size == 250_000)
  x = math.decimal(text)
  check("the longest text", is_written_as(edit math, x, most, "-{integer}.{fraction}"))

  largest = math.decimal("9".repeat(249_993) + "e100000")
  check("the largest text", is_too_long(edit math, largest, most, greatest_limit))
  smallest = math.decimal("0." + "0".repeat(249_989) + "1e-100000")
  check("the smallest text", math.sign(smallest, 1) == :greater)
}

fn check_edge(sign: Str) {
  var math = Calculator()
  nines = sign + "9".repeat(most)
  check("under the edge", is_written_as(edit math, math.decimal("{nines}.49"), 0, nines))
  check("an exact tie", is_too_long(edit math, math.decimal("{nines}.5"), 0, greatest_limit))
  check("an endless tie", is_too_long(edit math, math.decimal("{nines}.95"), 1, 45_000))
  check("just one too long", is_too_long(edit math, math.decimal("{nines}.1"), 0, 32))

  for text in ["{sign}2e100000", "{sign}1.0000000001e100000", "{nines}.51"] {
    x = math.multiply(math.multiply(math.decimal("0.1"), math.int(10)), math.decimal(text))
    check("past the edge", is_too_long(edit math, x, 0, greatest_limit))
    count = math.digits_known(x)
    check("the last digit", is_past_edge(math.prefix(x, count)))
    check("the one before", count == 1 or not is_past_edge(math.prefix(x, count - 1)))
  }
}

// Whether all that a prefix could be is at least 10^100,000 - 1/2 in size.
fn is_past_edge(prefix: Prefix) -> Bool {
  least = whole_of(prefix).abs().sub_int(1)
  power = prefix.error_exponent() + 1
  twice_edge = Integer.from_int(10).pow(most).mul_int(2).sub_int(1)
  least.shl(max(power, 0)).compare(twice_edge.shl(max(-power, 0))) >= 0
}

fn main() {
  check_root()
  check_longest_text()
  for sign in ["", "-"] { check_edge(sign) }
}

// Times long results, whose cost is in their columns of products. The example times short ones.
import msdf { Calculator, Number }

const digits = 200_000

fn main() {
  var math = Calculator()
  third = math.divide(math.int(1), math.int(3), 1)
  root = math.sqrt(math.int(2), 1)
  time(edit math, "1 / 3", third)
  time(edit math, "sqrt(2)", root)
  time(edit math, "sqrt(2) + 1/3", math.add(root, third))
  time(edit math, "sqrt(2) * 1/3", math.multiply(root, third))
  time(edit math, "1/3 / sqrt(2)", math.divide(third, root, 1))

  start = Clock.monotonic()
  order = math.compare(math.multiply(root, root), math.int(2), digits)
  Console.print("sqrt(2)^2 against 2 is {order}, after {Clock.monotonic() - start}")
}

fn time(edit math: Calculator, name: Str, x: Number) {
  start = Clock.monotonic()
  last = math.digit(x, digits - 1)
  Console.print(
    "digit {digits.with_commas()} of {name} is {last}, after {Clock.monotonic() - start}"
  )
}

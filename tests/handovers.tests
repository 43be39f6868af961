// Stops each operation on either side of every change of path: from the node to the pipeline, and
// between a short loop and the general one. The proofs say that any digits given there are right.
// This is for what they leave out, which is that digits are given at all, with no panic, and that
// an exact result is noticed just when the plain version notices it.
import ../msdf { Digit }
import ./twins { Twin, Twins }

type Operation = add | subtract | multiply | divide | sqrt

// A lead has 6 digits, and a short factor has up to 7. None means that the operand is still going.
const sizes: List<Int?> = [1, 2, 5, 6, 7, 8, none]

// Returns the smallest scaled number or the largest, as `tail` is -255 or 255.
fn operand(edit math: Twins, size: Int?, tail: Int, exponent: Int) -> Twin {
  digits = List.filled_by(size else 60, at => Digit(if at == 0 and tail < 0 { 65 } else { tail }))
  constant = math.from_digits(digits, exponent)
  if size is none { math.add(constant, constant) } else { constant }
}

fn apply(edit math: Twins, operation: Operation, x: Twin, y: Twin) -> Twin {
  match operation {
    :add => math.add(x, y)
    :subtract => math.subtract(x, y)
    :multiply => math.multiply(x, y)
    :divide => math.divide(x, y, 4)
    :sqrt => math.sqrt(y, 4)
  }
}

// Asks for each of these counts in turn, for every pair of extreme operands.
fn stop_at(counts: [Int], operation: Operation, y_exponent: Int) {
  for x_size in sizes {
    for y_size in sizes {
      for (x_tail, y_tail) in [(255, 255), (255, -255), (-255, 255), (-255, -255)] {
        var math = Twins()
        x = operand(edit math, x_size, x_tail, 0)
        y = operand(edit math, y_size, y_tail, y_exponent)
        result = apply(edit math, operation, x, y)
        for count in counts { _ = math.prefix(result, count) }
        math.expect_same_digits()
      }
    }
  }
}

test "each operation carries on from each size of lead" {
  stop = each(1..=7)
  stop_at([stop, stop + 1, 16], each(Operation.all), each(0, 1))
}

test "a sum carries on wherever its smaller operand's digits begin and end" {
  gap = each(7, 8, 16, 39, 40, 48, 56, 64) * each(1, -1)
  stop_at([each(1, 5, 6), 7, 8, 9, 10, 13, 14, 15, 16, 18], :subtract, gap)
}

test "a product carries on where its columns first fill each width of vector" {
  stop = each(11, 12, 13, 35, 36, 37, 38)
  stop_at([stop, stop + 1, 50], :multiply, 0)
}

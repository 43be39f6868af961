// The comments in units/ argue that each estimate is within 1/4 of a place, which keeps a computed
// digit within 193. That a digit in a stream fits isn't proved, and a slip in one of those bounds
// would seldom push one past 255, so this looks for the smaller sign.
import random
import ../msdf { Calculator }
import ./helpers { awkward }

test "computed digits stay well inside their range" {
  var rng = random.new(12)
  for _ in 0..20_000 {
    var calculator = Calculator()
    x = awkward(edit calculator, edit rng, 12)
    y = awkward(edit calculator, edit rng, 12)
    if x.truth.is_zero() or y.truth.is_zero() { continue }
    size = if x.truth.is_negative() { calculator.negate(x.number) } else { x.number }
    results = [
      calculator.add(x.number, y.number),
      calculator.multiply(x.number, y.number),
      calculator.divide(x.number, y.number, 12),
      calculator.sqrt(size, 14),
    ]

    for result in results {
      expect calculator.prefix(result, 16).digits.all(digit => -193 <= digit <= 193)
    }
  }
}

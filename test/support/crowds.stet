// Draws long lists of numbers that are hard to sort.
import msdf { Calculator, Digit, Number }
import random { Rng }
import ./samples

// Returns numbers that close in on a center, from one side or both. Some lists have ties, exact
// numbers or vague ones, and they come rising, falling or shuffled.
pub fn draw(edit math: Calculator, edit rng: Rng, size: Int, limit: Int) -> List<Number> {
  third = samples.third(edit math)
  gap = math.subtract(math.decimal("0.1000001"), math.decimal("0.1"))
  endless_one = math.add(third, math.add(third, third))
  center = [math.int(0), math.int(0), math.int(1), third, endless_one][rng.below(5)]
  factor = [math.int(1), third, gap][rng.below(3)]

  // Offsets from 0 can be told apart at any scale, and those from other centers only to the limit.
  bits = [8, 4 * limit, 8 * limit + 20, 8 * size, 1 << 59][rng.below(5)]
  (kinds, negative) = ([1, 3, 255][rng.below(3)], [0.0, 0.5, 1.0][rng.below(3)])
  (vague, blur) = ([0.0, 0.0, 0.001, 0.3][rng.below(4)], [8, 8 * limit + 8][rng.below(2)])

  var xs = List.filled_by(size, at => {
    digit = (255 - rng.below(kinds)) * if rng.chance(negative) { -1 } else { 1 }
    scale = Int(i128(bits) * at / size)
    x = math.add(center, math.multiply(factor, math.from_digits([Digit(digit)], -scale)))
    if not rng.chance(vague) { return x }

    large = math.multiply(third, math.from_digits([100], rng.below(blur) - scale * rng.below(2)))
    math.subtract(math.add(x, large), large)
  })

  match rng.below(3) {
    0 => xs.reverse()
    1 => rng.shuffle(edit xs)
    else => {}
  }

  xs
}

// Is how a caller might sort, by comparing two at a time.
// allow(may-not-terminate): each call halves the list.
pub fn merge_sort(edit math: Calculator, xs: [Number], limit: Int) -> List<Number> {
  if xs.size <= 1 { return copy xs }
  left = merge_sort(edit math, xs[..xs.size / 2], limit)
  right = merge_sort(edit math, xs[xs.size / 2..], limit)
  var merged = List<Number>(), i = 0, j = 0
  while i < left.size and j < right.size {
    if math.compare(right[j], left[i], limit) == :less {
      merged.push(right[j])
      j += 1
    } else {
      merged.push(left[i])
      i += 1
    }
  }

  merged + left[i..] + right[j..]
}

# msdf
Arithmetic that gives signed digits on demand, most significant digit first. Join numbers into expressions, and a comparison pulls only the digits that it needs to be certain. It was made so that a snooker simulator can stop as soon as it knows which collision comes next.

Add it to a project with `stet add PATH/TO/THIS/FOLDER local/msdf`, and then:

    import local/msdf

    fn main() {
      var math = msdf.Calculator()
      root = math.sqrt(math.int(2), 32)  // 32 is a limit on the digits that may be read
      ratio = math.divide(math.int(665_857), math.int(470_832), 32)

      Console.print("{math.compare(root, ratio, 32)}")  // less
      Console.print("{math.digits_computed()}")         // 12
      Console.print("{math.prefix(root, 4).digits}")    // [91, -126, 122, -102]
      Console.print("{math.prefix(root, 8).to_float()}")  // 1.4142135623730951

      square = math.multiply(root, root)
      Console.print("{math.compare(square, math.int(2), 32)}")  // undecided
    }

## Digits
The radix is 256, and digits run from -255 to 255. A number is 2^exponent × (d1/256 + d2/256² + …), and its exponent is chosen with its first digit, so you never have to scale an input. Its first n digits are within 2^exponent / 256^n of the true value.

Every operation has a delay of one: digit n needs n + 1 digits of the operands. An adder takes constant time for a digit, and the others take time in proportion to n. A number keeps its digits, so use the same `Number` twice to share a subexpression.

| Method of `Calculator` | What it does |
|-|-|
| `int(n)`, `float(x)`, `from_digits(digits, exponent)` | Makes an exact constant. |
| `add`, `subtract`, `negate`, `multiply` | Joins numbers, and computes nothing yet. |
| `divide(x, y, limit)` | Fails with `:near_zero` if `limit` digits can't tell y from zero. |
| `sqrt(x, limit)` | The same for x, unless it has come out as exactly 0. Fails with `:negative_root` if x is below zero. |
| `rescale(x, limit)` | Drops the leading zeros that a cancellation leaves. `divide` and `sqrt` do that for you. |
| `digit(x, index)`, `prefix(x, count)` | Returns one digit, or the first few with their `exponent` and `error_exponent()`. |
| `compare(x, y, limit)`, `sign(x, limit)` | Returns `:less`, `:greater` or `:undecided`. Equal numbers are always undecided. |
| `least(xs, limit)` | Returns the positions of those that may be the least. If there's just one, it's certain. |
| `digits_known(x)`, `digits_computed()` | Counts the work so far. |

- A `Number` only means something in the `Calculator` that made it. Memory is freed when that's dropped, so make one for each table or frame.
- Delays add up along a chain, so a chain of n inexact operations computes about n²/2 digits. Add a long list in pairs, and not from left to right.
- Leading zeros count against a limit, and multiplying adds the operands' together. So `rescale` a small difference before you raise it to a power.

## The example
demo/ finds the first collision among 22 rolling balls on each of 3,000 made-up tables. It does that twice: on demand, and with every number that a decision depends on worked to full length first. Both together take about two seconds. Every hundredth table is symmetrical, and those give the ties.

    $ stet build demo/main.stet -o tmp/snooker && tmp/snooker
    3,000 tables of 22 balls, to at most 32 digits
      889 begin with two balls meeting
      2,088 begin with a ball meeting a cushion
      23 are undecided
    On demand     24,880,682 digits
    Full length  107,594,747 digits
    Saved         82,714,065 digits (76.9%)

`--tables` and `--digits` change those numbers. bench/main.stet times long results: 200,000 digits of a product, a quotient or a root take about 1.5 seconds.

## What's proved, and what's tested
**Proved:** no call changes a digit that has been given, or the exponent that came with it. Asking for digits that a number already has computes nothing.

**Only tested:**
- Prefixes are within their stated errors, declared orders are true, and only close numbers are left undecided or refused. These are checked against interval arithmetic of 10,000 bits, on extreme digits, random expressions and 300 of the example's tables. One result of each kind is checked to 70,000 digits. The error bounds are argued in the comments in units/.
- The delay is one digit, comparisons stop early and keep to their limits, and a shared number's digits are computed once.

**Checked at run time:** each digit is in range, each residual fits in 64 bits, and no operand's digit is read before it's computed. A failure there would be a bug, and panics.

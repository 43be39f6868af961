# msdf
This package does arithmetic that gives its digits on demand, most significant digit first. It was made for a snooker simulator, which often needs only a few leading digits to tell which collision comes next. You join numbers into expressions, and the package computes only the digits that it needs to be certain of their order. If it can't be certain within your limit, it says so and doesn't guess.

## Finding the next collision
In a Stet project, run `stet add PATH/TO/THIS/FOLDER local/msdf`. Put this program in src/main.stet, and start it with `stet run`.

```stet
import local/msdf { Calculator, Number }

const limit = 32  // No decision reads more than this many digits of a number.

// The cue ball rolls along the x axis from (0, 0) at 1000 mm/s. This returns the time at which it
// hits a ball that rests in its way at (x, y).
fn hit_time(edit math: Calculator, x: Str, y: Str) -> Number {
  (diameter, offset) = (math.decimal("52.5"), math.decimal(y))
  square = math.subtract(math.multiply(diameter, diameter), math.multiply(offset, offset))
  distance = math.subtract(math.decimal(x), math.sqrt(square, limit))
  math.divide(distance, math.decimal("1000"), limit)
}

fn main() {
  var math = Calculator(tag: 1)
  names = ["red", "blue", "black"]
  times = [
    hit_time(edit math, "300", "30"),
    hit_time(edit math, "299.9", "-30"),
    hit_time(edit math, "900", "0"),
  ]

  match math.least(times, limit) {
    [first] => Console.print("The cue ball hits the {names[first]} first.")
    tied => Console.print("These are too close to call: {tied.map(at => names[at]).join(", ")}.")
  }

  Console.print("The digits that it took were {times.map(time => math.digits_known(time))}.")
}
```

It prints this:

```text
The cue ball hits the blue first.
The digits that it took were [2, 2, 1].
```

A `Calculator` makes the numbers and keeps their digits, so make one for each table or frame, with a [tag](#tags) of its own. `least` returns the positions of the times that may come first. One position is a certain answer, and several are a tie as far as the limit can tell. If you move the blue to (300, -30), it ties with the red.

## What's proved, and what's only tested
A proof has no real numbers. So a number's *value* here is what the slow calculation in slow.stet gives for its expression, in fixed point, at every precision from 2^61 bits up. Those results tend to the true value, but that last step is only argued.

**These are proved,** for every sequence of calls with a Calculator's own numbers:
- A number's value never changes, and nor does a digit or an exponent that you've been given. That covers methods that are added later.
- Constants are exact, and each operation's result has the value that its name says.
- `decimal` accepts just the texts that have its form and are within its limits, and the number's value is the text's.
- Every prefix is within its stated error of the value, and `digit` gives the same digits as `prefix`.
- The value, correctly rounded, is never outside the two texts from `to_decimal`, or the two floats from `to_float`. So a certain answer is right. Each text is a decimal with the places that were asked for, and neither float is a NaN or -0.
- An order or a sign that's declared is right, so equal numbers are never put in order.
- `compare` and `sign` are only undecided for numbers that are *close*. That means within 4 units of the last digit that the limit allows, in the number with the greater exponent.
- `least` never leaves out a least number.
- Every number in a group from `least_first` is less than all those in later groups, and all that are left out.
- `least_first` never gives a position twice, and stops at the first group that brings it to as many as you wanted, or to all of them. No group is empty, and each has its positions in order.
- `compare`, `sign`, `least`, `least_first`, `to_decimal` and `to_float` never ask a number for more digits than their limit. `rescale`, `divide` and `sqrt` ask for at most two more.
- Asking for n digits takes a number to at most n, its operands to n + 1, theirs to n + 2, and so on. A number that's rescaled, as a divisor or for a root too, also gives the leading digits that are dropped. Asking for digits that a number already has computes nothing.
- `divide` refuses a divisor of 0, `rescale` refuses 0, and `sqrt` refuses a negative number.
- `:negative_root` is only given for a negative number, `:near_zero` for one that's close to 0, and `:not_finite` for a float that isn't finite. The only other failures are `:out_of_range`, `:not_decimal` from `decimal`, and `:too_long` from that or `to_decimal`.

Tags are proved too. A Calculator's tag never changes, and each `Number` that it returns has that tag. No method returns or fails when it's given a `Number` with a different one.

**The proofs rule out wrong answers, but not unhelpful ones.** They would allow `least` to keep every number, `least_first` to put them all in one group, or a rounding's `low` and `high` to be far apart. They would also allow a needless `:out_of_range`, or a call that panics or never ends. Nothing is proved about time or memory.

**These are only tested:**
- Calls with a Calculator's own numbers end, and don't panic. Numbers with different tags are never `==`, and the panic on a tag says why.
- Exponents don't drift upward over a long calculation, and `:out_of_range` is only given for one that's outside the range. The proved errors, and what counts as close, depend on those exponents.
- A comparison or a rounding stops as soon as it's certain, and is only left open if the digits within the limit leave it so. A rounding ignores digits past the limit.
- `least` drops every number that those digits rule out. `least_first` splits every group that they can split, and spends none on sorting the numbers that are left out.
- Sorting takes at most a few times as long as a merge sort. A repeated `Number` costs it and `least` next to nothing.
- A shared number's digits are computed once, `digits_computed` counts them, and an exact result stops computing. A rescaled number's first digit is at least 65.
- `Prefix.to_float` gives the nearest float, and at a tie the one whose last bit is 0. A value that rounds past the largest float gives an infinity.
- A decimal that binary can hold is a constant, and one digit settles any other's sign. The texts from `to_decimal` have no needless sign or zeros, and it fails with `:too_long` just when one would be too long.
- The larger example picks the first collision, and ignores a graze just when something is certain to come sooner. That's checked against interval arithmetic of 10,000 bits, as are prefixes and orders on random expressions.
- Digits, orders, failures and counts of work are exactly those of the plain version in tests/plain/. That version has no decimals or `least_first`.

**These are checked at run time,** and the proofs rely on that. Each digit that's put in a stream is in range, and each residual fits in 64 bits. No digit is read from a stream before it's computed, and a divisor or a radicand has been scaled. A failure there would be a bug, and panics.

## Reference
| Method of `Calculator` | What it does |
|-|-|
| `int(n)`, `float(x)`, `from_digits(digits, exponent)` | Makes an exact constant. An infinite float or a NaN fails with `:not_finite`. |
| `decimal(text)` | Makes a number that's exactly the text's value. |
| `add`, `subtract`, `negate`, `multiply` | Joins numbers, and computes nothing yet. |
| `divide(x, y, limit)` | Fails with `:near_zero` if `limit` digits can't tell y from zero. |
| `sqrt(x, limit)` | Fails in the same way for x, unless it has come out as exactly 0. Fails with `:negative_root` if x is below zero. |
| `rescale(x, limit)` | Drops the leading zeros that a cancellation leaves. `divide` and `sqrt` do that for you. |
| `digit(x, index)`, `prefix(x, count)` | Returns one digit, or the first few with their `exponent` and `error_exponent()`. |
| `compare(x, y, limit)`, `sign(x, limit)` | Returns `:less` or `:greater` if `limit` digits of each make that certain, and otherwise `:undecided`. Equal numbers are always undecided. |
| `least(xs, limit)` | Returns the positions of those that no other is certain to be less than. If there's just one, it's the least. |
| `least_first(xs, wanted, limit)` | Returns the positions of the least few, in order, in groups of those that tie. |
| `to_decimal(x, places, limit)`, `to_float(x, limit)` | Returns the lowest and the highest text or float that x could round to, as `low` and `high`. If they're the same, it `is_certain()`. |
| `digits_known(x)`, `digits_computed()` | Counts the work so far. |

A limit or a count is from 1 to 2^30 digits, and a Calculator holds up to 2^32 numbers. Going past either is a panic. A tie between endless numbers runs all the way to the limit, so the greatest isn't a safe way to say "no limit".

### Digits
The radix is 256, and digits run from -255 to 255. A number is 2^exponent × (d1/256 + d2/256² + …), and its exponent is chosen with its first digit, so you never have to scale an input. Its first n digits are within 2^exponent / 256^n of the true value.

Every operation has a delay of one, so digit n needs n + 1 digits of the operands. An adder takes constant time for a digit, and the others take time in proportion to n.
- A number keeps its digits, so use the same `Number` twice to share a subexpression. Building the same formula twice makes two numbers, and each computes its own digits.
- Delays add up along a chain, so a chain of n inexact operations computes about n²/2 digits. Add a long list in pairs, and not from left to right.
- Leading zeros aren't dropped automatically, since that would give up the fixed delay. They count against a limit, and multiplying adds the operands' together. So `rescale` a small difference before you raise it to a power.
- A sum can't tell that an operand is too small to matter until both have their first digits, so it may ask for more than it needs.

### Sorting and ties
This finds the next two collisions, and the second turns out to be a tie:

    var math = msdf.Calculator()
    times = ["0.25", "0.1", "0.01", "0.10"].map(text => math.decimal(text))
    Console.print("{math.least_first(times, 2, 32)}")  // [[2], [1, 3]]

- There are just enough groups to hold `wanted` positions, or all of them if that's too many. A group is never cut short, and its positions go from low to high. Wanting fewer than 1 is a panic, even for an empty list.
- Two numbers share a group just when `compare` leaves them undecided, or a chain of such pairs in the list links them. So a vague number that can't be told from two others puts all three in one group, even if those two are far apart.
- A number that you don't get only gives the digits that it takes to lose. None go to sorting such numbers among themselves.
- Listing a `Number` again costs next to nothing, here or in `least`.

### Decimals and floats
A text for `decimal` is an optional + or -, digits from 0 to 9, optionally a point and more digits, and optionally e or E with an optional sign and digits. Any other fails with `:not_decimal`. More than 250,000 characters fail with `:too_long`, and so does a written power of ten outside -100,000 to 100,000. A value that binary can hold, such as 52.5, is an exact constant, and any zero is the constant 0. Any other, such as 0.1, computes its digits on demand, and the first settles its sign.

`to_decimal` gives from 0 to 100,000 places, rounded to the nearest, and at a tie to the even last digit. Any other count of places is a panic. For example, `math.to_decimal(math.sqrt(math.int(2), 32), 3, 32)` is certain, and its `low` is "1.414".
- `low` and `high` are the roundings of a prefix less its error, and plus its error. A number that has come out exact has no error. Digits are pulled until the two agree, or to the limit.
- An endless number that's exactly at a tie always runs to the limit. So 0.15, to one place, gives "0.1" and "0.2".
- A text has no exponent, plus sign, separators or extra leading zeros, and one that's all zeros has no minus sign. If either would have more than 100,000 digits before the point, it fails with `:too_long`.

`to_float` pulls digits in the same way. It rounds as `Prefix.to_float` does, except that a zero is always +0.

### Tags
A `Number` only means something in the `Calculator` that made it. Memory is freed when that's dropped, so make one for each table or frame. Give each its own tag, so that a `Number` that was kept too long is caught:

    var last_frame = msdf.Calculator(tag: 1)
    kept = last_frame.int(77)

    var math = msdf.Calculator(tag: 2)
    order = math.compare(kept, math.int(2), 32)  // panics

Every method panics if any `Number` that it's given is from a Calculator with a different tag, even where the answer wouldn't depend on it. Such Numbers are never `==`. `Calculator()` has the tag 0, and a copy keeps its tag. A tag outside 0 to 2^32 - 1 is a panic.

Calculators with the same tag can't be told apart. In one of them, another's `Number` may silently stand for some other number.

### Copies, and looking ahead
A `Number` that was made before a Calculator was copied is good in both. One that's made afterward belongs only to the Calculator that made it. **Tags can't catch that slip,** since the two have the same tag. If the copy makes 77 and the original makes 1, the original writes the copy's 77 as "1", with no warning.

To look ahead safely, keep the copy inside a function, and let no `Number` out of it. Return plain values, such as texts, floats, orders or positions:

    fn clock_after(math: msdf.Calculator, now: msdf.Number, step: Str) -> Text {
      var ahead = copy math
      ahead.to_decimal(ahead.add(now, ahead.decimal(step)), 3, 32).low
    }

- To keep what the copy made, carry on with the copy in place of the original, as in `math = ahead`. Drop any `Number` that the original made after it was copied.
- Or look ahead with no copy. Making more numbers never changes those that you have, so it only costs their memory.

### Out of range
An exponent is from -2^60 to 2^60, and counts leading zeros. A step whose exponent would be outside that fails with `:out_of_range` whenever its digits are needed. So does every expression that uses it, even one whose value is in range, such as the step plus 0, less itself, or times 1 - 1. Joining numbers needs no digits, so the failure comes later, but `divide` reads its divisor at once, and `sqrt` and `rescale` their operand. The exceptions are these, where no digits are needed:
- **A product with the constant 0,** on either side, is the constant 0, whatever the other operand is. A zero from `int`, `float`, `decimal` or `from_digits` is that constant. So is its negation, its sum or difference with itself, a quotient of it, and the `sqrt` of an exact 0. A result that only cancels to 0, such as 1 - 1, isn't.
- **The constant 0 as a dividend** still fails if the divisor is out of range. But rescaling a divisor is a step too, and this skips it. So for `t = from_digits([1], -2^60)`, 0 / t is 0, though t / t fails.
- **A `Number` that's only compared with itself** can't fail. `compare(x, x, limit)` is undecided, and `least` and `least_first` give every position of a list that holds nothing else. Adding the constant 0 to x, or subtracting it, returns the same `Number`.

### The larger example
demo/ finds the first collision among 22 rolling balls on each of 3,000 made-up tables. It does that twice: on demand, and with every number that a decision depends on worked to full length first. Full length is the digit limit. Both together take two or three seconds, most of it at full length. Every hundredth table is symmetrical, and those give the ties.

    $ stet build demo/main.stet -o tmp/snooker && tmp/snooker
    3,000 tables of 22 balls, to at most 32 digits
      889 begin with two balls meeting
      2,088 begin with a ball meeting a cushion
      23 are undecided
    On demand     24,880,682 digits
    Full length  107,594,747 digits
    Saved         82,714,065 digits (76.9%)

`--tables` and `--digits` change those numbers.

The limit may be too low to settle whether two balls meet, as it always is for an exact graze. Such a pair is ignored if some collision is certain to come before the earliest moment at which they could touch. Otherwise the outcome is `:graze`, which counts as undecided.

### Speed
The first collision on a table of 22 balls takes under 0.1 ms. Sorting takes about as long as a merge sort by `compare`, or up to a few times that. bench/README.md has the measurements.

## A map of the files
| Files | What they hold |
|-|-|
| msdf.stet, problem.stet | The interface, its claims and its failures. |
| network.stet, stream.stet | All the numbers, and the digits that they've given. |
| node.stet, puller.stet | A number's first few digits, which are much the cheapest, since they're worked out within its 48-byte node. |
| pipeline.stet, schedule.stet | The numbers that are asked for more, and all that those depend on. These too compute on demand, and not ahead in batches. |
| units/, rescaling.stet | The arithmetic of each operation. |
| comparison.stet, bounds.stet, least.stet | Comparing two numbers, and finding the least of a list. |
| sorting.stet, sweep.stet | Making the groups for `least_first`, and choosing the digits that it pulls. |
| span.stet, dyadic.stet | The range that a number could lie in, for sorting and rounding. |
| rounding.stet, decimals.stet, numeral.stet, floats.stet | Reading and writing decimals and floats. |
| slow.stet, budget.stet | What the claims mean by a value and by a delay. Their other words are defined in the module that each is about. |
| proofs/, units/proofs/ | The reasons why the claims hold. |
| tests/, NAME.tests | The tests of what a caller sees, and those of one module's insides. tests/plain/ is the package without its tuning. |
| test/ | The scripts that check optimized builds on the largest inputs. test/support/ has the helpers that they share with the tests. |
| demo/, bench/ | The larger example, and the benchmarks. |

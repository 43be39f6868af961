# Reviews

## 2027-01-06
I read the spec, the code and the public claims, and tried the built package: 5 million runs of random calls with extreme digits and exponents, 100,000 ties, a million near ties, long chains of each operation, digit 2^30 of a third, and the example at limits from 1 to 1,000. Nothing panicked or hung.

### Bugs, all fixed
1. **`least` kept numbers that were certain to lose.** Take `v = a - a`, where `a` is 1e100 / 7. `least([v, 1, 1000], 32)` should give `[0, 1]`, since 1 is less than 1000. It gave `[0, 1, 2]`. So did `least([101.1, 99.1, 103.1], 1)`, though it dropped 103.1 if 99.1 came first.
2. **`compare` was undecided when the digits were certain.** `compare(1 - 1, 1e-7, 2)` and `compare(1 - 1, 1e-100, 32)` should be `:less`, since one digit of each shows that. Both were `:undecided`.
3. **Two exact zeros could run to the limit.** Take `t = from_digits([100], -2^40)`. NOTES.md says that `compare(1 - 1, t - t, 2^30)` is undecided at once. It took 10 seconds.

### For the owner to decide
The review left these unchanged. The owner has since had the first two and `to_float` mended, and accepted the rest as limits.
- **A `Number` from another Calculator gives a wrong answer with no warning.** A 77 from one was read as 1 in another. That's an easy slip with a Calculator for each frame. To refuse it, each would need an identity, from the caller or from a port such as Random.
- **In the example, a later graze hides an earlier collision.** With the cue ball at (0, 0) rolling along x, and balls at (100, 0) and (500, 52.5), the table is `:graze`, though the first is certainly hit sooner. It could give the graze a time, and race it with the others.
- **Leading zeros pile up unless the caller rescales.** `100001 - 100000`, squared 64 times, is 1 but fails with `:out_of_range`. Rescaling automatically would give up the fixed delay.
- **One step that's out of range fails the whole expression.** `1 + 0.5^(2^64)` does, and so do `t / t` and `sqrt(t)` for `t = from_digits([1], -2^60)`. No table comes near that.
- **An exact zero times an endless number isn't known to be zero.** `sqrt((1 - 1) * (1 / 3), 32)` fails with `:near_zero`, where the constant 0 would give 0.
- **A sum may compute digits that it doesn't need.** 32 digits of `1 + sqrt(2e-300)` take 33 of the root, or just 1 if its sign was asked for first.
- **`Prefix.to_float` may miss the nearest float by a hair.** `1 + 2^-53 + 2^-200` gives 1, and not the float above it.
- **The proofs stop short of the real numbers, and of showing that calls end.** I found nothing wrong with slow.stet's definitions.

## 2027-01-07
I read the spec, the ticket on sorting, the code and the public claims, and tried the package from callers that aren't committed:
- 2 million comparisons, sorts and roundings on random expressions, at limits from 1 to 150, against a model in exact fractions.
- 580,000 runs of random calls with extreme exponents, 2.7 million sorts asked for twice, and 3 million sets of results that should come out exact.
- 150,000 tables with grazes, ties and balls at rest, against a 120-digit calculation.
- The longest decimals, malformed ones, and README.md's examples in a new project.
- Lists of 100,000 times that are apart, tied, vague, repeated or clustered, at several limits.

I found no wrong answer and no unexpected panic. Sorting 100,000 times took about 3 seconds at worst, at a limit of 32.

### Bugs, since fixed
1. **`least_first` takes minutes on times that close in on one moment, if the limit is high enough to tell them apart.** A ball's ever shorter bounces give such times. Let `third` be 1 / 3, and the list be `subtract(third, from_digits([128], -k))` for k from 0 to 9,999.
   - `least_first(xs, 10_000, 2000)` should give `[0]`, `[1]` and so on in a second or two. A merge sort by `compare` takes 1.0 s, and computes the very same 6,258,752 digits. The ticket allows "a few seconds at most" for ten times as many numbers.
   - It gave the right groups, but took **104 s**. The first 2,500 took 1.2 s, and the first 5,000 took 12 s.
   - It shows at lower limits too. Take 100,000 times `third - from_digits([d], -e)`, with d drawn from 1 to 255, and e from 0 to 8 × limit - 17. Sorting them all took 3 s at a limit of 32, 9 s at 64, 31 s at 128 and **122 s** at 256.

### For the owner to decide
The owner has since had the second mended, and accepted the first and the third.
- **One vague number undoes the order of all that it overlaps.** Take `v = a - a`, where `a` is "1e100" / 7. `least_first([1000, 5, 1], 1, 32)` gives `[[2]]`, but with `v` at the end it gives `[[0, 1, 2, 3]]`. A simulator that takes a group as simultaneous would play 1000 along with 1.
- **Each copy of a tied Number costs as much as a new one.** With "0.1" and "0.10" listed 50,000 times each, and a limit of 10,000, only 20,000 digits are computed. But `least_first` took 14 s and 1.9 GB, and `least` took 42 s. At a limit of 100,000, `least_first` had taken 19 GB when I stopped it. At 32 it takes 0.1 s.
- **A typed decimal that's at a tie is never certain.** "0.15" to one place gives "0.1" and "0.2", as README.md says, and uses the whole limit to do so. A limit of 2^26 took 5 s and 450 MB, so the greatest isn't a safe way to say "no limit".
- **Tags only protect a caller who sets them.** With two plain `Calculator()`s, a 77 from one is still written as "1" by the other, with no warning. README.md says so, but most of its examples leave the tag out.

## 2027-01-07, second review
I read the spec, the ticket, the code and the review above, and tried what that left out, from callers that aren't committed:
- Sorting lists whose sizes are far apart, or that come from a cancellation, against a merge sort by `compare`.
- 20,000 runs of 60 random calls, built with and without AVX-512, with `--dev` and as Wasm, and the first 4,000 as JavaScript. All gave the same answers and counts. JavaScript was over 100 times slower than native code.
- 12 rallies of 600 collisions, against a 1,200-digit calculation.
- Roots, products and quotients written to 100,000 places, against whole-number arithmetic, and ties at that place and at the edge of `:too_long`.
- Recurrences of 200 to 1,000 steps, such as rotations, springs and Newton's method, and a million exact sums in a chain. Their exponents didn't drift, except as the gap on leading zeros allows.
- 200,000 Calculators one after another, which stayed within 14 MB, 2,000 in tasks, and the example's bad options.

I found no wrong answer and no panic. The program hasn't changed since the review above, so its bug stands.

### Bugs, since fixed
1. **`least_first` can take minutes at a limit of 32 too, on numbers that two digits each put in order.** The review above only saw that at higher limits, with millions of digits to compute. These lists shrink toward 0, far past a float's range. Each number is a small difference, `gap`, times a power of two.
   - Let `gap` be "0.1" - "0.1000001", and the list be `multiply(gap, from_digits([128], -8 * k))` for k from 0 to 19,999. `least_first(xs, 20_000, 32)` should give `[0]`, `[1]` and so on at once, since the ticket allows "a few seconds at most" for five times as many. A merge sort takes 8 ms, and computes the same 40,010 digits. It gave the right groups, but took **179 s**. The first 5,000 took 9 s, and the first 10,000 took 42 s.
   - It can be slow even if just one is wanted. Let `gap` be "0.1000001" - "0.1", and the list be `multiply(gap, from_digits([128], -k))` for k from 0 to 99,999. `least_first(xs, 1, 32)` rightly gave `[[99999]]`, but took **32 s**. `least` takes 29 ms, and computes the same 200,011 digits.
   - If `gap` is rescaled first, sorting all of either list takes 0.2 s or less.
   - Within a float's range, the worst that I found was 11 s for 100,000 numbers, where a merge sort takes 0.14 s. Those were the first `gap` times `float(r * 2^(1000 - 8 * (k % 250)))`, with r drawn from 1 to 2.

### For the owner to decide
The owner has since accepted these, and had README.md corrected on the first and the last.
- **Tags can't tell a Calculator from its copy.** A simulator might copy one to look ahead. With `ahead = copy now`, `kept = ahead.int(77)` and then `now.int(1)`, `now` writes `kept` as "1" with no warning, even if the caller set a tag. README.md says that a copy keeps its tag, and there's no way to give it another.
- **A running clock costs the square of its steps.** Adding `decimal("0.001")` to the last time, 10,000 times over, and sorting those times, computed 100 million digits and took 9 s. README.md warns of chains, but its advice to add in pairs doesn't fit a caller who needs every total. 100,000 steps of floats took 0.2 s, since their sums are exact.
- **Multiplying by the constant 0 hides `:out_of_range`.** With `t = from_digits([255], 2^60)`, `(t * t) * 0` is written as "0". That's the true value, but README.md says that an expression fails if any step is out of range, "whatever its value".

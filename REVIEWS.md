# Reviews

## 2027-01-06
I read the spec, the code and the public claims, and tried the built package: 5 million runs of random calls with extreme digits and exponents, 100,000 ties, a million near ties, long chains of each operation, digit 2^30 of a third, and the example at limits from 1 to 1,000. Nothing panicked or hung.

### Bugs, all fixed
1. **`least` kept numbers that were certain to lose.** Take `v = a - a`, where `a` is 1e100 / 7. `least([v, 1, 1000], 32)` should give `[0, 1]`, since 1 is less than 1000. It gave `[0, 1, 2]`. So did `least([101.1, 99.1, 103.1], 1)`, though it dropped 103.1 if 99.1 came first.
2. **`compare` was undecided when the digits were certain.** `compare(1 - 1, 1e-7, 2)` and `compare(1 - 1, 1e-100, 32)` should be `:less`, since one digit of each shows that. Both were `:undecided`.
3. **Two exact zeros could run to the limit.** Take `t = from_digits([100], -2^40)`. NOTES.md says that `compare(1 - 1, t - t, 2^30)` is undecided at once. It took 10 seconds.

### For the owner to decide
The review left these unchanged. The owner has since had the first two and `to_float` mended, and accepted the rest as limits.
- **A `Number` from another Calculator gives a wrong answer with no warning.** A 77 from one was read as 1 in another. That's an easy slip with a Calculator for each frame. To refuse it, each would need an identity, from the caller or from a port such as Random.
- **In the example, a later graze hides an earlier collision.** With the cue ball at (0, 0) rolling along x, and balls at (100, 0) and (500, 52.5), the table is `:graze`, though the first is certainly hit sooner. It could give the graze a time, and race it with the others.
- **Leading zeros pile up unless the caller rescales.** `100001 - 100000`, squared 64 times, is 1 but fails with `:out_of_range`. Rescaling automatically would give up the fixed delay.
- **One step that's out of range fails the whole expression.** `1 + 0.5^(2^64)` does, and so do `t / t` and `sqrt(t)` for `t = from_digits([1], -2^60)`. No table comes near that.
- **An exact zero times an endless number isn't known to be zero.** `sqrt((1 - 1) * (1 / 3), 32)` fails with `:near_zero`, where the constant 0 would give 0.
- **A sum may compute digits that it doesn't need.** 32 digits of `1 + sqrt(2e-300)` take 33 of the root, or just 1 if its sign was asked for first.
- **`Prefix.to_float` may miss the nearest float by a hair.** `1 + 2^-53 + 2^-200` gives 1, and not the float above it.
- **The proofs stop short of the real numbers, and of showing that calls end.** I found nothing wrong with slow.stet's definitions.

# Notes

## Rules that must always hold
1. A digit that I've been given never changes, and nor does its place value.
2. Every prefix lies within its stated error of the true value.
3. An order that's declared is the true order. So each number in a group from `least_first` is less than all those in later groups, and all those that I don't get. At every limit, a collision that the example calls certain really is the first.
4. Comparing or rounding pulls digits until the answer is certain, and no further. It never goes past my digit limit, and digits past that play no part in a rounding, even if they're already known. Numbers are only reported as undecided if that many digits of each leave the order open, as they always do for equal numbers.
5. Each operation gives a digit after a short fixed delay, however long a carry would have been.
6. A subexpression computes each digit once, however many expressions use it.
7. A divisor that may be zero, or a square root of what may be negative, is refused. It never hangs or gives wrong digits.
8. A Calculator never answers for a Number from one with a different tag, whichever method I call.
9. A decimal that I type stands for exactly that value.
10. The true value, correctly rounded, is never outside the two decimals or floats that I'm given. So a certain answer is right in every place.
11. `least_first` never gives a position twice, and when I want them all, none is missing. It spends no digits on sorting the numbers that I don't get among themselves.
12. Sorting any list of up to 100,000 takes a few seconds at most, however many I want. Where a merge sort by `compare` would itself take seconds, it takes at most a few times as long. There and in `least`, listing a Number again costs next to nothing in time or memory, whatever the limit.

## Other rules
- A result that's out of range fails each time that its digits are asked for, and other numbers are unharmed. `least_first` needs a digit of every number in the list, so it fails even for one that I wouldn't get.
- An exact result's later digits are 0, and aren't counted as computed. Nor are the digits of constants. Numbers that are known to be exactly equal are undecided at once, without running to the limit.
- Asking `least_first` the same again computes nothing, except now and then for a number that lies within the range of vaguer ones in its group.
- A result that's exactly zero, times an endless number, needn't be known to be zero. So `sqrt((1 - 1) * (1 / 3), 32)` fails with `:near_zero`, where the constant 0 would give 0.
- The constant 0 has the exponent -2^60.
- A negative prefix that's too small for any float gives -0 from `Prefix.to_float`.
- A text's length is counted in Unicode characters, and not in bytes. One that's short enough and has the wrong form fails with `:not_decimal`, whatever its power of ten.
- Reading a decimal computes nothing. One that binary can't hold takes up three of a Calculator's numbers.
- Writing fails with `:too_long` before the limit only once both texts would be too long and have the same sign. So a huge difference that can't be told from zero is followed to the limit first, since it may yet come out as exactly 0.
- In the example, the earliest moment at which a pair could touch allows for anything that the limit can't tell from zero to be as much as two units in its last place. A pair whose relative speed can't be told from zero also counts as unsettled. A rally in the benchmark stops at any unsettled pair, however late it could touch.

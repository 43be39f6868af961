# Notes

## Open questions
- SPEC.md doesn't say how long "full length" is. The example takes it to be the comparison's digit limit, which is 32 digits (256 bits) unless you give another.
- SPEC.md doesn't say what makes a subexpression shared. Here it's shared when the same `Number` is used twice. Building the same formula twice makes two numbers, and each computes its own digits.

## Rules that must always hold
1. A digit that I've been given never changes, and nor does its place value.
2. Every prefix lies within its stated error of the true value.
3. An order that's declared is the true order, so the collision that's picked really is the first.
4. A comparison stops as soon as the order is certain, and never goes past my digit limit. Equal numbers are reported as undecided.
5. Each operation gives a digit after a short fixed delay, however long a carry would have been.
6. A subexpression computes each digit once, however many expressions use it.
7. A divisor that may be zero, or a square root of what may be negative, is refused. It never hangs or gives wrong digits.

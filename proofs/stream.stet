// Facts about prefixes, which hold for any digits in range.

part of stream

pub proof fn powers_multiply(a: Int, b: Int) {
  require a >= 0, b >= 0
  claim radix_power(a + b) == radix_power(a) * radix_power(b)
}

pub proof fn small_powers() {
  claim radix_power(0) == 1 and radix_power(1) == 1 << 8 and radix_power(2) == 1 << 16
  claim radix_power(3) == 1 << 24 and radix_power(4) == 1 << 32 and radix_power(5) == 1 << 40
  claim radix_power(6) == 1 << 48 and radix_power(7) == 1 << 56
}

pub proof fn power_is_shift(count: Int) {
  require count >= 0
  claim radix_power(count) == 1 << (digit_bits * count)

  if count > 0 { power_is_shift(count - 1) }
}

pub proof fn prefix_stays(later: Stream, earlier: Stream, count: Int) {
  require later.continues(earlier), earlier.reaches(count)
  claim later.prefix(count) == earlier.prefix(count)

  if count > 0 { prefix_stays(later, earlier, count - 1) }
}

// However large the later digits are, they add up to less than one unit of an earlier place.
pub proof fn prefixes_nest(stream: Stream, short: Int, long: Int) {
  require 0 <= short <= long
  decreases long
  claim (stream.prefix(long) - stream.prefix(short) * radix_power(long - short)).abs()
    < radix_power(long - short)

  if short < long { prefixes_nest(stream, short, long - 1) }
}

pub proof fn zeros_pad(stream: Stream, short: Int, long: Int) {
  require 0 <= short <= long, every place in short + 1..=long { stream.digit(place) == 0 }
  decreases long
  claim stream.prefix(long) == stream.prefix(short) * radix_power(long - short)

  if short < long { zeros_pad(stream, short, long - 1) }
}

pub proof fn prefix_is_small(stream: Stream, count: Int) {
  claim stream.prefix(count).abs() < radix_power(count)
}

// If a stream encloses a mantissa, every prefix that it has is within its error of that.
pub proof fn every_prefix_is_near(stream: Stream, count: Int, top: Int, bottom: Int) {
  require stream.encloses(top, bottom), stream.reaches(count)
  decreases (stream.digits.size - count).abs()
  claim stream.is_near(count, top, bottom)

  if count < stream.digits.size {
    every_prefix_is_near(stream, count + 1, top, bottom)
    if count >= 0 { mul_monotonic(stream.digit(count + 1), 255, bottom) }
  } else if count > stream.digits.size {
    every_prefix_is_near(stream, count - 1, top, bottom)
  }
}

// A product is no larger than the product of its factors' limits.
pub proof fn product_is_within(a: Int, a_limit: Int, b: Int, b_limit: Int) {
  require a.abs() <= a_limit, b.abs() <= b_limit
  claim (a * b).abs() <= a_limit * b_limit
}

pub proof fn quotient_is_within(a: Int, limit: Int, factor: Int) {
  require factor > 0, (a * factor).abs() <= limit * factor
  claim a.abs() <= limit
}

// A first digit above 64 in size leaves a mantissa of at least 1/4, with that digit's sign.
pub proof fn scaled_is_large(stream: Stream, top: Int, bottom: Int) {
  require stream.encloses(top, bottom), stream.digit(1).abs() > 64
  claim 4 * top.abs() >= bottom and (top > 0) == (stream.digit(1) > 0)

  every_prefix_is_near(stream, 1, top, bottom)
}

pub proof fn same_digits(a: Stream, b: Stream, count: Int) {
  require every place in 1..=count { a.digit(place) == b.digit(place) }
  claim a.prefix(count) == b.prefix(count)

  if count > 0 { same_digits(a, b, count - 1) }
}

// Two places after a sign shows, the prefix is large, whatever those two digits are.
pub proof fn sign_comes_out(stream: Stream, earlier: Stream, limit: Int, count: Int) {
  require stream.continues(earlier), earlier.shows_sign_by(limit)
  claim if count >= limit + 2 { stream.prefix(count).abs() >= radix * radix }

  prove every place in 1..=limit {
    if count >= limit + 2 and earlier.shows_sign_at(place) {
      stream.prefix(count).abs() >= radix * radix
    }
  } by {
    if count >= limit + 2 and earlier.shows_sign_at(place) { prefixes_nest(stream, place, count) }
  }
}

proof fn bytes_make_prefix(stream: Stream, bytes: [u8], sign: Int, count: Int) {
  require 0 <= count <= bytes.size,
    every at in 0..count { stream.digit(at + 1) == sign * bytes[at] }
  claim stream.prefix(count) == sign * big_endian(bytes[..count])

  if count > 0 { bytes_make_prefix(stream, bytes, sign, count - 1) }
}

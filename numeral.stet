// Decimals as they're typed and printed.

import big { Integer, Nat }
import ./problem { Problem }

const max_characters = 250_000
const max_exponent = 100_000

const exponent_marks = ascii_set("eE")

// Stands for whole * 10^power.
pub data Numeral { whole: Integer, power: Int }

// Reads a text such as "-52.5" or "5.25E+1".
pub fn read(text: Str) -> Numeral fails Problem {
  if text.char_count() > max_characters { fail :too_long }

  mark = text.find_in(exponent_marks)
  (integer, fraction) = unsigned(text[..mark else text.size]).cut('.')
  exponent = if mark is some(at) { text[at + 1..] } else { "0" }
  is_decimal = is_digits(integer) and is_digits(fraction else "0") and is_digits(unsigned(exponent))
  if not is_decimal { fail :not_decimal }

  power = exponent.to_int() else fail :too_long
  if not (-max_exponent <= power <= max_exponent) { fail :too_long }

  places = fraction else ""
  size = Nat.parse_decimal(integer + places, max_characters) else panic("these are all digits")
  Numeral {
    whole: Integer.from_sign_and_magnitude(text.starts_with("-"), size),
    power: power - places.size,
  }
}

// Writes whole / 10^places, with just that many places.
pub fn write(whole: Integer, places: Size) -> Text {
  sign = if whole.negative { "-" } else { "" }
  digits = whole.magnitude.decimal().pad_start(places + 1, '0')
  point = digits.size - places
  if places == 0 { "{sign}{digits}" } else { "{sign}{digits[..point]}.{digits[point..]}" }
}

fn unsigned(text: Str) -> Str {
  if text.starts_with("+") or text.starts_with("-") { text[1..] } else { text }
}

fn is_digits(text: Str) -> Bool {
  not text.is_empty() and text.bytes.all(byte => byte.is_digit())
}

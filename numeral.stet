// Decimals as they're typed and printed.

part proofs/numeral

import big { Integer, Nat }
import ./problem { Problem }

const max_characters = 250_000
const max_power_of_ten = 100_000

const exponent_marks = ascii_set("eE")

// Stands for whole * 10^power.
pub data Numeral { whole: Integer, power: Int }

// Reads a text such as "-52.5" or "5.25E+1".
pub fn read(text: Str) -> Numeral fails Problem {
  claim if text.char_count() > max_characters {
    fails :too_long
  } else if not is_decimal(text) {
    fails :not_decimal
  } else if exponent_of(text).abs() > max_power_of_ten {
    fails :too_long
  } else {
    succeeds and result.whole.value() == whole_of(text) and result.power == power_of(text)
  }

  claim if succeeds { result.power.abs() <= max_power_of_ten + max_characters }

  if text.char_count() > max_characters { fail :too_long }

  mark = text.find_in(exponent_marks)
  (integer, fraction) = unsigned(text[..mark else text.size]).cut('.')
  exponent = if mark is some(at) { text[at + 1..] } else { "0" }
  has_form = is_digits(integer) and is_digits(fraction else "0") and is_digits(unsigned(exponent))
  if not has_form { fail :not_decimal }

  power = exponent.to_int() else fail :too_long
  if not (-max_power_of_ten <= power <= max_power_of_ten) { fail :too_long }

  places = fraction else ""
  size = Nat.parse_decimal(integer + places, max_characters) else panic("these are all digits")
  Numeral {
    whole: Integer.from_sign_and_magnitude(text.starts_with("-"), size),
    power: power - places.size,
  }
}

// Writes whole / 10^places, with just that many places.
pub fn write(whole: Integer, places: Size) -> Text {
  claim is_decimal(result) and whole_of(result) == whole.value() and power_of(result) == -places

  sign = if whole.negative { "-" } else { "" }
  digits = whole.magnitude.decimal().pad_start(places + 1, '0')
  point = digits.size - places
  text = if places == 0 { "{sign}{digits}" } else { "{sign}{digits[..point]}.{digits[point..]}" }
  proof {
    padded_digits_read_back(whole.magnitude.value(), places + 1)
    parts_read_back(text, whole.negative, digits[..point], digits[point..])
  }

  text
}

fn unsigned(text: Str) -> Str {
  if text.starts_with("+") or text.starts_with("-") { text[1..] } else { text }
}

fn is_digits(text: Str) -> Bool {
  not text.is_empty() and text.bytes.all(byte => byte.is_digit())
}

pub spec fn is_readable(text: [u8]) -> Bool {
  text.char_count() <= max_characters
    and is_decimal(text)
    and exponent_of(text).abs() <= max_power_of_ten
}

// Whether a text has the form of a decimal.
pub spec fn is_decimal(text: [u8]) -> Bool {
  (integer, fraction) = significand(text).cut('.')
  are_digits(integer)
    and (if fraction is some(digits) { are_digits(digits) })
    and (if text.find_in(exponent_marks) is some(at) { parsed_int(text[at + 1..]) is not none })
}

// A decimal stands for whole_of(text) * 10^power_of(text).
pub spec fn whole_of(text: [u8]) -> Int {
  (integer, fraction) = significand(text).cut('.')
  size = value_of_digits(integer + (fraction else []), 10)
  if text.starts_with("-") { -size } else { size }
}

pub spec fn power_of(text: [u8]) -> Int {
  exponent_of(text) - (significand(text).cut('.').1 else []).size
}

// Returns the power of ten as it's written.
pub spec fn exponent_of(text: [u8]) -> Int {
  at = text.find_in(exponent_marks) else return 0
  parsed_int(text[at + 1..]) else 0
}

// Returns what's between the sign and the exponent.
spec fn significand(text: [u8]) -> [u8] {
  signed = text[..text.find_in(exponent_marks) else text.size]
  if signed.starts_with("+") or signed.starts_with("-") { signed[1..] } else { signed }
}

spec fn are_digits(text: [u8]) -> Bool {
  text.size > 0 and every byte in text { '0' <= byte <= '9' }
}

// Why a text that's written reads back.

part of numeral

proof fn padded_digits_read_back(size: Int, width: Int) {
  spec digits = decimal(size).pad_start(width, '0')

  require size >= 0

  claim are_digits(digits) and digits.size >= width and value_of_digits(digits, 10) == size

  digits_are_characters(decimal(size))
  zeros_add_nothing(width - decimal(size).size, decimal(size))
}

proof fn digits_are_characters(digits: [u8]) {
  require every byte in digits { byte < 128 }
  claim digits.char_count() == digits.size

  if digits.size > 0 { digits_are_characters(digits[..digits.size - 1]) }
}

proof fn zeros_add_nothing(count: Int, digits: [u8]) {
  decreases (digits.size, max(count, 0))
  claim value_of_digits(repeated_byte('0', count) + digits, 10) == value_of_digits(digits, 10)

  if digits.size > 0 {
    zeros_add_nothing(count, digits[..digits.size - 1])
  } else if count > 0 {
    zeros_add_nothing(count - 1, digits)
  }
}

proof fn parts_read_back(text: [u8], is_negative: Bool, integer: [u8], fraction: [u8]) {
  spec size = value_of_digits(integer + fraction, 10)
  spec body = if fraction.size == 0 { integer } else { integer + ['.'] + fraction }

  require are_digits(integer), fraction.size == 0 or are_digits(fraction)
  require text == if is_negative { ['-'] + body } else { body }

  claim is_decimal(text) and power_of(text) == -fraction.size
  claim whole_of(text) == if is_negative { -size } else { size }

  prove text.find_in(exponent_marks) is none
}

// What a written decimal means, for the claims on reading and printing one. None of this is built.

pub spec fn has_minus(text: [u8]) -> Bool { text.size > 0 and text[0] == '-' }

pub spec fn unsigned(text: [u8]) -> [u8] {
  if has_minus(text) { text[1..] } else { text }
}

// All but the sign and the first point.
pub spec fn digits(text: [u8]) -> [u8] {
  body = unsigned(text)
  if body.find('.') is some(point) { body[..point] + body[point + 1..] } else { body }
}

pub spec fn places(text: [u8]) -> Int {
  body = unsigned(text)
  if body.find('.') is some(point) { body.size - point - 1 } else { 0 }
}

pub spec fn is_plain_decimal(text: [u8]) -> Bool {
  digits(text).size > 0 and every digit in digits(text) { '0' <= digit <= '9' }
}

// The text stands for `units(text) / 10^places(text)`.
pub spec fn units(text: [u8]) -> Int {
  magnitude = value_of_digits(digits(text), 10)
  if has_minus(text) { -magnitude } else { magnitude }
}

pub proof fn leading_zeros_add_nothing(zeros: Int, rest: [u8]) {
  claim value_of_digits(repeated_byte('0', zeros) + rest, 10) == value_of_digits(rest, 10)
}

pub proof fn smaller_is_no_longer(small: Int, large: Int) {
  require 0 <= small <= large
  claim decimal(small).size <= decimal(large).size

  if small >= 10 { smaller_is_no_longer(small / 10, large / 10) }
}

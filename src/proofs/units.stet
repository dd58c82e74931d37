// Lemmas for the proof of `parse_number`.
part of units

proof fn digits_are_bounded(digits: [u8], max_size: Int) {
  claim if max_size >= digits.size and every byte in digits { '0' <= byte <= '9' } {
    value_of_digits(digits, 10) < 10.power(max_size)
  }

  if digits.size > 0 { digits_are_bounded(digits[..digits.size - 1], max_size - 1) }
}

proof fn zeros_scale(digits: [u8], count: Int) {
  require count >= 0
  claim value_of_digits(digits + repeated_byte('0', count), 10)
    == value_of_digits(digits, 10) * 10.power(count)

  if count > 0 { zeros_scale(digits, count - 1) }
}

proof fn padding_scales(fraction: [u8]) {
  require 1 <= fraction.size <= 9

  spec padded = fraction.pad_end(9, '0')
  claim is_digits(fraction, 9) == every byte in padded { digit_of(byte) < 10 }
  claim if is_digits(fraction, 9) {
    value_of_digits(padded, 10) * 10.power(fraction.size) == value_of_digits(fraction, 10) * billion
      and value_of_digits(padded, 10) < billion
  }

  if is_digits(fraction, 9) {
    prove fraction.char_count() == fraction.size
    zeros_scale(fraction, 9 - fraction.size)
    digits_are_bounded(padded, 9)
    prove 10.power(9 - fraction.size) * 10.power(fraction.size) == billion
  }
}

// Lemmas about digits, for the claims in amount.stet.
part of amount

proof fn digits_join(high: [u8], low: [u8]) {
  claim value_of_digits(high + low, 10)
    == value_of_digits(high, 10) * Int(10).power(low.size) + value_of_digits(low, 10)

  if low.size > 0 { digits_join(high, low[..low.size - 1]) }
}

proof fn zeros_are_zero(zeros: [u8]) {
  require every c in zeros { c == '0' }
  claim value_of_digits(zeros, 10) == 0

  if zeros.size > 0 { zeros_are_zero(zeros[..zeros.size - 1]) }
}

proof fn signed_digits_parse(sign: [u8], digits: [u8]) {
  require sign == [] or sign == ['-'], is_digits(digits)
  claim parsed_int(sign + digits) is some(number)
    and number
      == if sign.size > 0 { -value_of_digits(digits, 10) } else { value_of_digits(digits, 10) }
}

proof fn moving_the_point_scales(text: [u8], exponent: Int, zeros: [u8]) {
  require is_amount(text), fraction_of(text).size + zeros.size == exponent
  require every c in zeros { c == '0' }
  claim parsed_int(sign_of(text) + whole_of(text) + fraction_of(text) + zeros) is some(number)
    and number == exact_units(text, exponent)

  (whole, fraction) = (whole_of(text), fraction_of(text))
  zeros_are_zero(zeros)
  digits_join(fraction, zeros)  // The padding scales the fraction up to the exponent.
  digits_join(whole, fraction + zeros)
  signed_digits_parse(sign_of(text), whole + (fraction + zeros))
}

// Reading an amount finds the parts that it was put together from.
proof fn parts_read_back(sign: [u8], whole: [u8], fraction: [u8], text: [u8]) {
  require sign == [] or sign == ['-'], is_digits(whole), fraction.size == 0 or is_digits(fraction)
  require text == if fraction.size == 0 { sign + whole } else { sign + whole + ['.'] + fraction }
  claim is_amount(text) and is_negative(text) == (sign.size > 0)
  claim whole_of(text) == whole and fraction_of(text) == fraction
}

spec fn with_point(digits: [u8], places: Int) -> [u8] {
  point = digits.size - places
  if 0 <= point < digits.size { digits[..point] + ['.'] + digits[point..] } else { digits }
}

proof fn placing_the_point_scales(units: Int, exponent: Int) {
  require fits_64_bits(units), exponent >= 0

  spec padded = zero_padded(units, Int(units < 0) + 1 + exponent)
  spec text = with_point(padded, exponent)
  claim every c in padded { c < 128 }
  claim is_amount(text) and fraction_of(text).size == exponent
  claim exact_units(text, exponent) == units

  sign: [u8] = if units < 0 { ['-'] } else { [] }
  size = if units < 0 { -units } else { units }
  zeros = repeated_byte('0', 1 + exponent - decimal(size).size)
  digits = zeros + decimal(size)
  decimal_back(size)
  zeros_are_zero(zeros)
  digits_join(zeros, decimal(size))

  (whole, fraction) = (digits[..digits.size - exponent], digits[digits.size - exponent..])
  prove whole + fraction == digits
  digits_join(whole, fraction)
  parts_read_back(sign, whole, fraction, text)
}

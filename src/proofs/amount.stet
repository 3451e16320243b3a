// Lemmas about digits, for the claims in amount.stet.
part of amount

proof fn digits_join(high: [u8], low: [u8]) {
  claim value_of_digits(high + low, 10)
    == value_of_digits(high, 10) * Int(10).power(low.size) + value_of_digits(low, 10)

  if low.size > 0 {
    rest = low[..low.size - 1]
    digits_join(high, rest)
    prove (high + low)[..high.size + low.size - 1] == high + rest
  }
}

proof fn zeros_are_zero(zeros: [u8]) {
  require every c in zeros { c == '0' }
  claim value_of_digits(zeros, 10) == 0

  if zeros.size > 0 { zeros_are_zero(zeros[..zeros.size - 1]) }
}

proof fn signed_digits_parse(sign: [u8], digits: [u8]) {
  require sign == [] or sign == ['-'], is_digits(digits)
  claim parsed_int(sign + digits) is some(number)
    and number
      == if sign.size > 0 { -value_of_digits(digits, 10) } else { value_of_digits(digits, 10) }

  prove (sign + digits)[sign.size..] == digits
}

proof fn moving_the_point_scales(text: [u8], exponent: Int, zeros: [u8]) {
  require is_amount(text), fraction_of(text).size + zeros.size == exponent
  require every c in zeros { c == '0' }
  claim parsed_int(sign_of(text) + whole_of(text) + fraction_of(text) + zeros) is some(number)
    and number == exact_units(text, exponent)

  (whole, fraction) = (whole_of(text), fraction_of(text))
  zeros_are_zero(zeros)
  digits_join(fraction, zeros)
  digits_join(whole, fraction + zeros)
  signed_digits_parse(sign_of(text), whole + (fraction + zeros))
  prove sign_of(text) + whole + fraction + zeros == sign_of(text) + (whole + (fraction + zeros))
}

expect to_units("1234.5", 2) == 123_450
expect to_units("-0.07", 2) == -7
expect to_units("1234", 0) == 1234
expect to_units("1.005", 3) == 1005
expect to_units("007", 2) == 700
expect to_units("-0.00", 2) == 0

test "extra fractional digits are refused, even zeros" {
  expect to_units(each("1.005", "1.000", "-0.070", "0.000"), 2) fails :too_precise
  expect to_units("100.0", 0) fails :too_precise
}

test "signs and separators outside the grammar are refused" {
  signs = ["-", "+1", "--1", "1-", "1.-5", "(1)", "−1", "$1"]
  separators = [".", "1.", ".5", "-.5", "1,234", "1,5", "1 234", "1_000", "1'000", "1.2.3"]
  others = ["", " 1", "1 ", "1\n", "1e3", "0x10", "NaN", "١٢", "１"]
  text = each(each(signs), each(separators), each(others))
  expect to_units(text, each(0, 2, 18)) fails :malformed
}

test "an amount may reach either end of 64 bits, and no further" {
  expect to_units("92233720368547758.07", 2) == Int.max_value()
  expect to_units("-92233720368547758.08", 2) == Int.min_value()
  expect to_units("-9223372036854775808", 0) == Int.min_value()
  expect to_units("9.223372036854775807", 18) == Int.max_value()
  expect to_units("92233720368547758.08", 2) fails :out_of_range
  expect to_units("-92233720368547758.09", 2) fails :out_of_range
  expect to_units("10", 18) fails :out_of_range
  expect to_units("9".repeat(100), 0) fails :out_of_range
  expect to_units("{"0".repeat(100)}1", 2) == 100
}

expect to_text(123_450, 2) == "1234.50"
expect to_text(-7, 2) == "-0.07"
expect to_text(0, 3) == "0.000"
expect to_text(-1234, 0) == "-1234"
expect to_text(Int.min_value(), 18) == "-9.223372036854775808"
expect to_text(Int.max_value(), 2) == "92233720368547758.07"

type Digit = Int where 0 <= it <= 9

test "an amount comes back as it was written, padded with zeros" (
  is_credit: Bool,
  whole: u16,
  digits: List<Digit>,
) {
  exponent = Exponent(each(0, 2, 3, 12))
  fraction = digits.first_items(exponent).map(digit => "{digit}").join("")
  before_point = if is_credit { "{whole}" } else { "-{Int(whole) + 1}" }
  written = if fraction.is_empty() { copy before_point } else { "{before_point}.{fraction}" }
  padded = if exponent == 0 {
    before_point
  } else {
    "{before_point}.{fraction.pad_end(exponent, '0')}"
  }

  expect to_text(to_units(written, exponent), exponent) == padded
}

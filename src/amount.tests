expect to_units("1234.5", 2) == 123_450
expect to_units("-0.07", 2) == -7
expect to_units("1234", 0) == 1234
expect to_units("1.005", 3) == 1005
expect to_units("007", 2) == 700
expect to_units("-0.00", 2) == 0

test "extra fractional digits are refused, even zeros" {
  expect to_units(each("1.005", "1.000", "-0.070", "0.000"), 2) fails :too_precise
  expect to_units("100.0", 0) fails :too_precise
}

test "signs and separators outside the grammar are refused" {
  signs = ["-", "+1", "--1", "1-", "1.-5", "(1)", "−1", "$1"]
  separators = [".", "1.", ".5", "-.5", "1,234", "1,5", "1 234", "1_000", "1'000", "1.2.3"]
  others = ["", " 1", "1 ", "1\n", "1e3", "0x10", "NaN", "١٢", "１"]
  text = each(each(signs), each(separators), each(others))
  expect to_units(text, each(0, 2, 18)) fails :malformed
}

test "an amount may reach either end of 64 bits, and no further" {
  expect to_units("92233720368547758.07", 2) == Int.max_value()
  expect to_units("-92233720368547758.08", 2) == Int.min_value()
  expect to_units("-9223372036854775808", 0) == Int.min_value()
  expect to_units("9.223372036854775807", 18) == Int.max_value()
  expect to_units("92233720368547758.08", 2) fails :out_of_range
  expect to_units("-92233720368547758.09", 2) fails :out_of_range
  expect to_units("10", 18) fails :out_of_range
  expect to_units("9".repeat(100), 0) fails :out_of_range
  expect to_units("{"0".repeat(100)}1", 2) == 100
}

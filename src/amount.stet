// Converts decimal text, such as "1234.5" or "-0.07", to whole minor units, and back.
//
//     amount = [ "-" ] digits [ "." digits ]
//     digits = one or more of the ASCII digits 0 to 9

part proofs/amount

// A major unit is 10^exponent minor units. Past 18, not even one major unit fits in 64 bits.
pub type Exponent = Int where 0 <= it <= 18

pub type Problem = malformed | too_precise | out_of_range

// ## What an amount means

spec fn is_digits(text: [u8]) -> Bool {
  text.size > 0 and every c in text { '0' <= c <= '9' }
}

spec fn is_negative(text: [u8]) -> Bool { text.size > 0 and text[0] == '-' }

spec fn sign_of(text: [u8]) -> [u8] {
  if is_negative(text) { ['-'] } else { [] }
}

spec fn unsigned(text: [u8]) -> [u8] {
  if is_negative(text) { text[1..] } else { text }
}

spec fn whole_of(text: [u8]) -> [u8] { unsigned(text).cut('.').0 }
pub spec fn fraction_of(text: [u8]) -> [u8] { unsigned(text).cut('.').1 else [] }

pub spec fn is_amount(text: [u8]) -> Bool {
  is_digits(whole_of(text)) and (not unsigned(text).has('.') or is_digits(fraction_of(text)))
}

// The value in minor units, of an amount that has at most `exponent` fractional digits.
pub spec fn exact_units(text: [u8], exponent: Int) -> Int {
  fraction = fraction_of(text)
  size = value_of_digits(whole_of(text), 10) * Int(10).power(exponent)
    + value_of_digits(fraction, 10) * Int(10).power(exponent - fraction.size)

  if is_negative(text) { -size } else { size }
}

pub spec fn fits_64_bits(number: Int) -> Bool { -(1 << 63) <= number < 1 << 63 }

// Why the text can't be converted, or none if it can.
pub spec fn problem_of(text: [u8], exponent: Int) -> Problem? {
  if not is_amount(text) { return :malformed }
  if fraction_of(text).size > exponent { return :too_precise }
  if not fits_64_bits(exact_units(text, exponent)) { return :out_of_range }
  none
}

// ## Converting

fn has_only_digits(text: Str) -> Bool { not text.is_empty() and text.bytes.all(c => c.is_digit()) }

pub fn to_units(text: Str, exponent: Exponent) -> Int {
  claim if problem_of(text, exponent) is some(problem) { fails problem } else { succeeds }
  claim if succeeds { result == exact_units(text, exponent) }

  sign = if text.starts_with("-") { "-" } else { "" }
  (whole, after_point) = text[sign.size..].cut('.')
  if not has_only_digits(whole) { fail Problem.malformed }
  if after_point is some(digits) and not has_only_digits(digits) { fail Problem.malformed }

  fraction = after_point else ""
  if fraction.size > exponent { fail Problem.too_precise }

  // Moving the point in the text leaves no arithmetic to round or overflow.
  zeros = "0".repeat(exponent - fraction.size)
  moved = "{sign}{whole}{fraction}{zeros}"
  proof moving_the_point_scales(text, exponent, zeros)
  moved.to_int() else fail Problem.out_of_range
}

pub fn to_text(units: Int, exponent: Exponent) -> Text {
  claim is_amount(result) and fraction_of(result).size == exponent
  claim exact_units(result, exponent) == units

  sign = if units < 0 { "-" } else { "" }
  padded = units.zero_pad(sign.size + 1 + exponent)
  point = padded.size - exponent
  proof placing_the_point_scales(units, exponent)
  if exponent == 0 { padded } else { "{padded[..point]}.{padded[point..]}" }
}

// Whatever is written reads back as the same number.
pub proof fn text_reads_back(units: Int, exponent: Exponent) {
  require fits_64_bits(units)
  claim to_units(to_text(units, exponent), exponent) returns read_back and read_back == units
}

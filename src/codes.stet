// The codes that name currencies and partners.
import error

// This is wider than ISO 4217, to leave room for codes such as USDC.
pub fn is_valid(code: Str) -> Bool {
  1 <= code.size <= 12 and code.bytes.all(c => c is 'A'..='Z' | '0'..='9')
}

pub fn check_valid(code: Str) {
  error.check(is_valid(code), "a code has 1 to 12 capital letters or digits")
}

fn entry(currency: Str, amount: Str) -> Entry? { Entry { currency, amount } }

test "lines keep their numbers, through a byte-order mark, CR LF, quotes and empty lines" {
  lines = lines_of("\u{feff}\"currency\",\"amount\"\r\nUSD,1.5\r\n\r\n\"JPY\",\"-7\"")
  expect lines.map(line => line.number) == [2, 4]
  expect lines.map(line => line.entry) == [entry("USD", "1.5"), entry("JPY", "-7")]
}

test "cells are passed on as they were written" {
  lines = lines_of("currency,amount\n usd,\"1,234.50\"\nUSD, 1\nUSD,\n")
  expect lines.map(line => line.entry)
    == [entry(" usd", "1,234.50"), entry("USD", " 1"), entry("USD", "")]
}

test "a line that isn't two cells has no entry, and doesn't spoil the next" {
  bad = each("USD,1,234.50", "USD,1,", "USD", " ", "USD;1", "USD,\"1", "USD,1\"5", "USD,1\rUSD,2")
  lines = lines_of("currency,amount\n{bad}\nUSD,1\n")
  expect lines.map(line => line.entry) == [none, entry("USD", "1")]
  expect lines[0].text == bad
}

test "a file needs the header and a line" {
  file = each(
    "",
    "currency,amount\n\n",
    "USD,1\nUSD,2",
    "amount,currency\n1,USD",
    "currency,amount,x\nUSD,1,2",
  )
  expect lines_of(file) fails error.Error { status: 400, .. }
}

test "a file may have the most lines, and no more" {
  file = "currency,amount\n{"USD,1\n".repeat(max_lines)}"
  expect lines_of(file).size == max_lines
  expect lines_of("{file}USD,1") fails error.Error { status: 413, .. }
}

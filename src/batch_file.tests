fn entry(currency: Str, amount: Str) -> Entry? { Entry { currency, amount } }

test "lines keep their numbers, through a byte-order mark, CR LF, quotes and empty lines" {
  lines = lines_of("\u{feff}\"currency\",\"amount\"\r\nUSD,1.5\r\n\r\n\"JPY\",\"-7\"")
  expect lines.map(line => line.number) == [2, 4]
  expect lines.map(line => line.entry) == [entry("USD", "1.5"), entry("JPY", "-7")]
}

test "cells are passed on as they were written" {
  lines = lines_of("currency,amount\n usd,\"1,234.50\"\nUSD, 1\nUSD,\n")
  expect lines.map(line => line.entry)
    == [entry(" usd", "1,234.50"), entry("USD", " 1"), entry("USD", "")]
}

test "a line that isn't two cells has no entry, and doesn't spoil the next" {
  bad = each("USD,1,234.50", "USD,1,", "USD", " ", "USD;1", "USD,\"1", "USD,1\"5", "USD,1\rUSD,2")
  lines = lines_of("currency,amount\n{bad}\nUSD,1\n")
  expect lines.map(line => line.entry) == [none, entry("USD", "1")]
  expect lines[0].text == bad
}

test "under the header with references, a line has an entry only if it's three cells" {
  bad = each("USD,1", "A,USD,1,234.50", "A,USD,1,", "A", "\"A,USD,1")
  lines = lines_of("\u{feff}\"reference\",currency,amount\r\n{bad}\n\"A,1\",USD,1.5\n,JPY,\n")
  expect has_references(lines) and not has_references(lines_of("currency,amount\n{bad}"))
  expect lines.map(line => line.entry) == [
    none,
    Entry { reference: "A,1", currency: "USD", amount: "1.5" },
    Entry { reference: "", currency: "JPY", amount: "" },
  ]
}

test "a byte-order mark is dropped from the start of any line, and from nowhere else" {
  mark = "\u{feff}"
  lines = lines_of("currency,amount\n{mark}USD,1\nUSD,{mark}1\n{mark}{mark}USD,1\n{mark}\n")
  expect lines.map(line => line.entry)
    == [entry("USD", "1"), entry("USD", "{mark}1"), entry("{mark}USD", "1"), none]
  expect lines[0].text == "{mark}USD,1"
}

// The claims take the meaning of a cell from the csv library, so this says it without that.
fn plain_cell(written: Str) -> Text? {
  if not written.bytes.any(c => c is '"' | ',' | '\r') { return written }
  inside = try (try written.strip_prefix("\"")).strip_suffix("\"")
  if inside.replace("\"\"", "").has('"') { none } else { inside.replace("\"\"", "\"") }
}

fn plain_entry(line: Str) -> Entry? {
  text = line.trim_prefix("\u{feff}")
  for at, c in text.bytes {
    if c == ','
        and plain_cell(text[..at]) is some(left)
        and plain_cell(text[at + 1..]) is some(right) {
      return entry(left, right)
    }
  }

  none
}

test "every line of up to six awkward characters has the cells that a plain reading gives it" {
  var lines: List<Text> = [""]
  for _ in 0..6 {
    lines = lines.flat_map(line => ["1", ",", "\"", "\r", " ", "\u{feff}"].map(c => line + c))
    for line in lines {
      expect (line, entry_of(line, :two_columns)) == (line, plain_entry(line))
    }
  }
}

data Written { entry: Entry, quotes: (Bool, Bool), empty_lines_before: [Bool; 2], has_cr: Bool }

fn spelled(cell: Str, is_quoted: Bool) -> Text {
  if is_quoted or cell.bytes.any(c => c is '"' | ',' | '\r') or cell.starts_with("\u{feff}") {
    "\"{cell.replace("\"", "\"\"")}\""
  } else {
    cell
  }
}

test "a file reads back as the lines that it was written from" (
  first: Written,
  rest: List<Written>,
) {
  var file = "currency,amount", expected = List<FileLine>(), number = 1
  for written in [first] + rest {
    for _ in 0..=written.empty_lines_before.count(is_there => is_there) {
      file.add(if written.has_cr { "\r\n" } else { "\n" })
      number += 1
    }

    // A cell can't span lines.
    (currency, amount) =
      (written.entry.currency.replace("\n", ""), written.entry.amount.replace("\n", ""))
    text = "{spelled(currency, written.quotes.0)},{spelled(amount, written.quotes.1)}"
    file.add(text)
    expected.push(FileLine { number, text, layout: :two_columns, entry: entry(currency, amount) })
  }

  expect lines_of(file + each("", "\n", "\r\n\n")) == expected
}

test "a file needs the header and a line" {
  file = each(
    "",
    "currency,amount\n\n",
    "USD,1\nUSD,2",
    "amount,currency\n1,USD",
    "currency,amount,x\nUSD,1,2",
    "reference,currency,amount\n\n",
    "currency,amount,reference\nUSD,1,A",
    "Reference,currency,amount\nA,USD,1",
    "reference,currency,amount,x\nA,USD,1,2",
  )
  expect lines_of(file) fails error.Error { status: 400, .. }
}

test "a file may have the most lines, and no more" {
  (header, line) = each(("currency,amount", "USD,1\n"), ("reference,currency,amount", "A,USD,1\n"))
  file = "{header}\n{line.repeat(max_lines)}"
  expect lines_of(file).size == max_lines
  expect lines_of(file + line) fails error.Error { status: 413, .. }
}

// Reads the lines of a partner's batch file, which is CSV with a currency and an amount on each.
import csv
import error

pub const max_lines = 10_000

// Both are as the partner wrote them.
pub data Entry { currency: Text, amount: Text }

// `number` counts every line of the file, as an editor does. `entry` is none unless the line has
// exactly two cells.
pub data FileLine { number: Int, text: Text, entry: Entry? }

// No valid cell has a line break, so each line is read by itself. A stray quote then spoils only
// its own line.
fn entry_of(line: Str) -> Entry? {
  var reader = csv.reader(line, ',')
  reader.max_cells = 2
  _ = reader.next() catch csv.ParseError(_) { return none }
  [currency, amount] = reader.row else return none
  Entry { currency, amount }
}

// Returns the lines after the header, apart from the empty ones. There's no third column, since an
// unquoted 1,234.50 could then be read as an amount of 1 and something else.
pub fn lines_of(file: Str) -> List<FileLine> {
  claim if succeeds { 1 <= result.size <= max_lines }

  texts = file.lines()
  header = texts.first() else fail error.bad_request("the file is empty", code: "bad_file")
  if entry_of(header) != some(Entry { currency: "currency", amount: "amount" }) {
    fail error.bad_request("the file's first line has to be currency,amount", code: "bad_file")
  }

  var lines = List<FileLine>()
  for index in 1..texts.size {
    text = texts[index]
    if text.is_empty() { continue }
    if lines.size == max_lines {
      fail error.new(413, "a batch has at most {max_lines} lines", code: "too_many_lines")
    }

    lines.push(FileLine { number: index + 1, text, entry: entry_of(text) })
  }

  error.check(not lines.is_empty(), "the file has no lines after its header", code: "bad_file")
  lines
}

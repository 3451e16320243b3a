// Reads the lines of a partner's batch file, which is CSV with a currency and an amount on each,
// and perhaps a reference before those.
import csv
import error

pub const max_lines = 10_000

// The columns that a file's header names.
pub type Layout = two_columns | with_references

// These are as the partner wrote them.
pub data Entry { reference: Text? = none, currency: Text, amount: Text }

// `number` counts every line of the file, as an editor does. `entry` is none unless the line has
// exactly one cell for each column.
pub data FileLine { number: Int, text: Text, layout: Layout, entry: Entry? }

pub fn has_references(lines: [FileLine]) -> Bool {
  lines.any(line => line.layout is :with_references)
}

// ## What a file holds

// A line's cells, by the csv library's definition of RFC 4180, or none if it doesn't have `count`
// of them. A byte-order mark at the start of any line is dropped.
spec fn cells_of(line: [u8], count: Int) -> List<List<u8>>? {
  record = csv.skip_to_record(csv.without_bom(line, true), false)
  cells = csv.cells_of(record, ',')
  if record != "" and csv.is_record(record, ',', count) and cells.size == count {
    cells
  } else {
    none
  }
}

spec fn is_entry_of(entry: Entry?, line: [u8], layout: Layout) -> Bool {
  match layout {
    :two_columns => match cells_of(line, 2) {
      some(cells) => entry is some(found)
        and found.reference is none
        and found.currency == cells[0]
        and found.amount == cells[1]
      none => entry is none
    }
    :with_references => match cells_of(line, 3) {
      some(cells) => entry is some(found)
        and found.reference is some(reference)
        and reference == cells[0]
        and found.currency == cells[1]
        and found.amount == cells[2]
      none => entry is none
    }
  }
}

spec fn is_header(line: [u8], layout: Layout) -> Bool {
  match layout {
    :two_columns =>
      cells_of(line, 2) is some(cells) and cells[0] == "currency" and cells[1] == "amount"
    :with_references => cells_of(line, 3) is some(cells)
      and cells[0] == "reference"
      and cells[1] == "currency"
      and cells[2] == "amount"
  }
}

spec fn has_header(texts: [Str]) -> Bool {
  texts.size > 0 and (is_header(texts[0], :two_columns) or is_header(texts[0], :with_references))
}

// The lines after the header, apart from the empty ones.
spec fn body_of(texts: [Str]) -> [Str] {
  if texts.size == 0 { [] } else { texts[1..].filter(text => text != "") }
}

pub spec fn are_in_order(lines: [FileLine]) -> Bool {
  every later in 0..lines.size {
    every earlier in 0..later { lines[earlier].number < lines[later].number }
  }
}

pub spec fn is_batch_file(texts: [Str]) -> Bool {
  has_header(texts) and 1 <= body_of(texts).size <= 10_000
}

spec fn is_line_of(line: FileLine, texts: [Str]) -> Bool {
  2 <= line.number <= texts.size
    and line.text == texts[line.number - 1]
    and line.text != ""
    and is_header(texts[0], line.layout)
    and is_entry_of(line.entry, line.text, line.layout)
}

// Each line of the body is there once and in order, with its own number, text and cells.
pub spec fn are_lines_of(lines: [FileLine], texts: [Str]) -> Bool {
  lines.size == body_of(texts).size
    and are_in_order(lines)
    and every line in lines { is_line_of(line, texts) }
}

// ## Reading

// No valid cell has a line break, so each line is read by itself. A stray quote then spoils only
// its own line.
fn entry_of(line: Str, layout: Layout) -> Entry? {
  claim is_entry_of(result, line, layout)

  var reader = csv.reader(line, ',')
  reader.max_cells = if layout is :with_references { 3 } else { 2 }
  _ = reader.next() catch csv.ParseError(_) { return none }
  match layout {
    :two_columns => {
      [currency, amount] = reader.row else return none
      Entry { currency, amount }
    }
    :with_references => {
      [reference, currency, amount] = reader.row else return none
      Entry { reference, currency, amount }
    }
  }
}

fn layout_of(header: Str) -> Layout? {
  claim match result {
    some(layout) => is_header(header, layout)
    none => not is_header(header, :two_columns) and not is_header(header, :with_references)
  }

  names = Entry { currency: "currency", amount: "amount" }
  if entry_of(header, :two_columns) == some(names) { return :two_columns }
  if entry_of(header, :with_references) == some(Entry { ..names, reference: "reference" }) {
    return :with_references
  }

  none
}

// Returns the lines after the header, apart from the empty ones. No column follows the amount,
// since an unquoted 1,234.50 could then be read as an amount of 1 and something else.
pub fn lines_of(file: Str) -> List<FileLine> {
  claim succeeds == is_batch_file(file.lines())
  claim if succeeds { 1 <= result.size <= max_lines }
  claim if succeeds { are_lines_of(result, file.lines()) }

  texts = file.lines()
  header = texts.first() else fail error.bad_request("the file is empty", code: "bad_file")
  layout = layout_of(header) else fail error.bad_request(
    "the file's first line has to be currency,amount or reference,currency,amount",
    code: "bad_file",
  )

  var lines = List<FileLine>()
  for index in 1..texts.size {
    text = texts[index]
    if text.is_empty() { continue }
    if lines.size == max_lines {
      fail error.new(413, "a batch has at most {max_lines} lines", code: "too_many_lines")
    }

    lines.push(FileLine { number: index + 1, text, layout, entry: entry_of(text, layout) })
  }

  error.check(not lines.is_empty(), "the file has no lines after its header", code: "bad_file")
  lines
}

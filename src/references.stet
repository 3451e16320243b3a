// Judges the references in a file. They're compared exactly, byte for byte.
import sql { Row }
import ./batch_file { FileLine }

pub data Value { currency: Text, minor_units: Int }
pub Value is Row

// The batch that has a reference and isn't voided, and the value of its line.
pub data Holder { batch_id: Int, value: Value }

// Some of a partner's references.
pub type Taken = Map<Text, Holder>

pub type Problem = malformed | repeated(first_line: Int) | imported(batch_id: Int)

// ## The rules

spec fn is_reference(text: [u8]) -> Bool {
  1 <= text.size <= 35 and every c in text {
    'a' <= c <= 'z'
      or 'A' <= c <= 'Z'
      or '0' <= c <= '9'
      or c == '-'
      or c == '_'
      or c == '.'
      or c == '/'
  }
}

// The number of the earliest line that has this reference, whether or not that line is refused.
spec fn first_line_with(reference: Text, lines: [FileLine]) -> Int? {
  lines.first_where(line => line.entry?.reference == some(reference))?.number
}

// What's wrong with the reference of a line that follows these, or none if nothing is.
pub spec fn problem_after(earlier: [FileLine], line: FileLine, taken: Taken) -> Problem? {
  reference = try (try line.entry).reference
  if not is_reference(reference) { return :malformed }
  if first_line_with(reference, earlier) is some(number) { return :repeated(number) }
  if taken.get(reference) is some(holder) { return :imported(holder.batch_id) }
  none
}

// The id of the batch that was found to have this line's reference.
pub spec fn batch_of(line: FileLine, taken: Taken) -> Int? {
  taken.get(try (try line.entry).reference)?.batch_id
}

// Each reference is well formed, and on just one line.
pub spec fn are_distinct(lines: [FileLine]) -> Bool {
  every at, line in lines {
    if line.entry?.reference is some(reference) {
      is_reference(reference)
        and every earlier in 0..at { lines[earlier].entry?.reference != some(reference) }
    }
  }
}

// ## Judging

pub fn is_well_formed(text: Str) -> Bool {
  claim result == is_reference(text)

  1 <= text.size <= 35
    and text.bytes.all(c => c.is_letter() or c.is_digit() or c is '-' | '_' | '.' | '/')
}

// Only these could have been imported. Any other may have a NUL, which the database would refuse.
pub fn well_formed_in(lines: [FileLine]) -> List<Text> {
  claim every reference: Text {
    result.has(reference)
      == (is_reference(reference) and lines.any(line => line.entry?.reference == some(reference)))
  }

  lines.filter_map(line => line.entry?.reference).filter(reference => is_well_formed(reference))
}

// Returns the problem with each line's reference, or none for a line that has no such problem.
pub fn problems_of(lines: [FileLine], taken: Taken) -> List<Problem?> {
  claim result.size == lines.size
  claim every at, line in lines { result[at] == problem_after(lines[..at], line, taken) }

  var problems = List<Problem?>(), first_lines = Map<Text, Int>()
  for at, line in lines {
    invariant every done in 0..at {
      problems[done] == problem_after(lines[..done], lines[done], taken)
    }

    invariant every reference: Text {
      if is_reference(reference) {
        first_lines.get(reference) == first_line_with(reference, lines[..at])
      }
    }

    problems.push(
      if line.entry?.reference is some(reference) {
        check(reference, line.number, edit first_lines, taken)
      } else {
        none
      }
    )
  }

  problems
}

fn check(
  reference: Text,
  line_number: Int,
  edit first_lines: Map<Text, Int>,
  taken: Taken,
) -> Problem? {
  if not is_well_formed(reference) { return :malformed }
  if first_lines.get(reference) is some(first_line) { return :repeated(first_line) }
  first_lines[reference] = line_number
  if taken.get(reference) is some(holder) { :imported(holder.batch_id) } else { none }
}

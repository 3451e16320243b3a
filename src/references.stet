// Judges the references in a file. They're compared exactly, byte for byte.
import ./batch_file { FileLine }

pub type Problem = malformed | repeated(first_line: Int)

// ## The rules

spec fn is_reference(text: [u8]) -> Bool {
  1 <= text.size <= 35 and every c in text {
    'a' <= c <= 'z'
      or 'A' <= c <= 'Z'
      or '0' <= c <= '9'
      or c == '-'
      or c == '_'
      or c == '.'
      or c == '/'
  }
}

// The number of the earliest line that has this reference, whether or not that line is refused.
spec fn first_line_with(reference: Text, lines: [FileLine]) -> Int? {
  lines.first_where(line => line.entry?.reference == some(reference))?.number
}

// What's wrong with the reference of a line that follows these, or none if nothing is.
pub spec fn problem_after(earlier: [FileLine], line: FileLine) -> Problem? {
  reference = try (try line.entry).reference
  if not is_reference(reference) { return :malformed }
  if first_line_with(reference, earlier) is some(number) { return :repeated(number) }
  none
}

// Importing these lines would import no payment twice.
pub spec fn are_new(lines: [FileLine]) -> Bool {
  every at, line in lines {
    if line.entry?.reference is some(reference) {
      is_reference(reference)
        and every earlier in 0..at { lines[earlier].entry?.reference != some(reference) }
    }
  }
}

// ## Judging

pub fn is_well_formed(text: Str) -> Bool {
  claim result == is_reference(text)

  1 <= text.size <= 35
    and text.bytes.all(c => c.is_letter() or c.is_digit() or c is '-' | '_' | '.' | '/')
}

// Returns the problem with each line's reference, or none for a line that has no such problem.
pub fn problems_of(lines: [FileLine]) -> List<Problem?> {
  claim result.size == lines.size
  claim every at, line in lines { result[at] == problem_after(lines[..at], line) }

  var problems = List<Problem?>(), first_lines = Map<Text, Int>()
  for line in lines {
    problems.push(
      if line.entry?.reference is some(reference) {
        check(reference, line.number, edit first_lines)
      } else {
        none
      }
    )
  }

  problems
}

fn check(reference: Text, line_number: Int, edit first_lines: Map<Text, Int>) -> Problem? {
  if not is_well_formed(reference) { return :malformed }
  if first_lines.get(reference) is some(first_line) { return :repeated(first_line) }
  first_lines[reference] = line_number
  none
}

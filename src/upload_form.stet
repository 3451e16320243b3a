// Reads an upload's form, and checks its file and its fields.
import error
import multipart { FileHeader }
import streams
import system
import server/db { Tx }
import ./batch_file { FileLine }
import ./partners

// ## Reading
// A `multipart.Form` would refuse a field that isn't UTF-8 before the checks below could say what's
// wrong with it.

pub data File { header: FileHeader, content: List<u8> }

// A field has U+FFFD in place of any bytes that aren't UTF-8, and no right value has that.
pub data Form { fields: List<(Text, Text)>, files: List<File> }

fn Form.values_of(self, wanted: Str) -> List<Text> {
  claim result.size == @fields.count(((name, _)) => name == wanted)
  claim every (name, value) in @fields {
    if name == wanted { result.has(value) }
  }

  @fields.filter(((name, _)) => name == wanted).map(((_, value)) => copy value)
}

// The route limits the body's size.
pub fn Form.of(content_type: Str?, body: [u8]) -> Form {
  var reader = multipart.form(content_type, max_files: system.no_limit)
  reader.max_total_field_bytes = system.no_limit

  var files = List<File>(), at: Size = 0
  while reader.next_file(() => streams.next_from(body, edit at)) is some(header) {
    files.push(File { header, content: reader.whole_file(body, edit at) })
  }

  fields = reader.finish_as_bytes().map(((name, value)) => (copy name, value.utf8_lossy()))
  Form { fields, files }
}

// ## Checking

// What a form asks for, once it has been checked.
pub data Submission {
  file_name: Text,
  content: Text,
  lines: List<FileLine>,
  partner: Text?,
  may_skip: Bool,
}

// A form is refused for its file, then for its partner, and then for `skip_imported`.
pub fn Submission.of(edit tx: Tx, form: Form) -> Submission {
  claim if succeeds {
    form.files.size == 1
      and result.content.bytes == form.files[0].content
      and batch_file.is_batch_file(result.content.lines())
      and batch_file.are_lines_of(result.lines, result.content.lines())
  }

  claim if succeeds {
    any partner_of(_, sent, lines) returned partner {
      identical(sent, form) and lines == result.lines and partner == result.partner
    }
  }

  claim if succeeds {
    any asks_to_skip(sent, lines) returned may_skip {
      identical(sent, form) and lines == result.lines and may_skip == result.may_skip
    }
  }

  error.check(form.files.size == 1, "send exactly one file", code: "bad_file")
  file = form.files[0]
  error.check(file.header.field_name == "file", "send it in the field named file", code: "bad_file")
  content =
    file.content.utf8() else fail error.bad_request("the file isn't UTF-8", code: "bad_file")

  lines = batch_file.lines_of(content)
  partner = partner_of(edit tx, form, lines)
  may_skip = asks_to_skip(form, lines)
  Submission { file_name: file.header.client_file_name, content, lines, partner, may_skip }
}

// A file with references needs exactly one partner, and any other file needs none.
fn partner_of(edit tx: Tx, form: Form, lines: [FileLine]) -> Text? {
  claim if succeeds { (result is not none) == batch_file.has_references(lines) }
  claim if succeeds {
    every (name, value) in form.fields {
      if name == "partner" { result == some(value) }
    }
  }

  claim if succeeds and result is some(code) {
    form.values_of("partner").size == 1 and partners.is_recorded(_, code) returned true
  }

  sent = form.values_of("partner")
  if not batch_file.has_references(lines) {
    error.check(sent.is_empty(), "a file without references has no partner", code: "bad_partner")
    return none
  }

  error.check(sent.size == 1, "send exactly one partner with this file", code: "bad_partner")
  error.check(
    partners.is_recorded(edit tx, sent[0]),
    "no partner has that code",
    code: "bad_partner",
  )
  sent[0]
}

// Only a file with references can have its imported lines skipped.
fn asks_to_skip(form: Form, lines: [FileLine]) -> Bool {
  spec values = form.values_of("skip_imported")
  claim succeeds
    == (values.size == 0
      or (values.size == 1 and values[0] == "true" and batch_file.has_references(lines)))
  claim if succeeds { result == (values.size == 1) }

  sent = form.values_of("skip_imported")
  if sent.is_empty() { return false }

  error.check(
    sent.size == 1 and sent[0] == "true",
    "send skip_imported once, as true",
    code: "bad_skip",
  )
  error.check(
    batch_file.has_references(lines),
    "a file without references has nothing to skip",
    code: "bad_skip",
  )
  true
}

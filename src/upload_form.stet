// Reads an upload's form. A `multipart.Form` would refuse a field that isn't UTF-8 before the
// upload could say what's wrong with it.
import multipart { FileHeader }
import streams
import system

pub data File { header: FileHeader, content: List<u8> }

// A field has U+FFFD in place of any bytes that aren't UTF-8, and no right value has that.
pub data Form { fields: List<(Text, Text)>, files: List<File> }

pub fn Form.values_of(self, wanted: Str) -> List<Text> {
  claim result.size == @fields.count(((name, _)) => name == wanted)
  claim every (name, value) in @fields {
    if name == wanted { result.has(value) }
  }

  @fields.filter(((name, _)) => name == wanted).map(((_, value)) => copy value)
}

// The route limits the body's size.
pub fn Form.of(content_type: Str?, body: [u8]) -> Form {
  var reader = multipart.form(content_type, max_files: system.no_limit)
  reader.max_total_field_bytes = system.no_limit

  var files = List<File>(), at: Size = 0
  while reader.next_file(() => streams.next_from(body, edit at)) is some(header) {
    files.push(File { header, content: reader.whole_file(body, edit at) })
  }

  fields = reader.finish_as_bytes().map(((name, value)) => (copy name, value.utf8_lossy()))
  Form { fields, files }
}

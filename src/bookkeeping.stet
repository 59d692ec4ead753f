// The header fields in which mail programs keep track of the messages that they store. They're
// added and changed whenever a message is opened or filed.

import extra/mime

fn is_bookkeeping(name: Str) -> Bool {
  lower = name.lower_ascii()
  lower is "status" | "x-status" | "x-keywords" | "x-uid" | "x-gmail-labels"
    or lower is "content-length" | "lines"
    or lower.starts_with("x-mozilla-")
}

// The parser also gives a field any stray lines below it, which aren't indented and aren't its own.
fn stray_lines_of(field: [u8]) -> [u8] {
  for at in 1..field.size {
    if field[at - 1] == '\n' and field[at] is not (' ' | '\t') { return field[at..] }
  }

  []
}

// Returns `message` without those fields of its own header, or their continuation lines.
pub fn strip(message: [u8]) -> List<u8> {
  header = mime.Headers.parse(message)
  var kept = List<u8>(), rest = message
  for field in header.fields() {
    start = rest.find_bytes(field.raw) else panic("a header's fields are in its message, in order")
    kept.extend(rest[..start])
    kept.extend(if is_bookkeeping(field.name) { stray_lines_of(field.raw) } else { field.raw })
    rest = rest[start + field.raw.size..]
  }

  kept.extend(rest)
  kept
}

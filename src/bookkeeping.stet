// The header fields in which mail programs keep track of the messages that they store. They're
// added and changed whenever a message is opened or filed.

import extra/mime

const names: List<Text> = [
  "Status", "X-Status", "X-Keywords", "X-UID", "X-Gmail-Labels", "Content-Length", "Lines",
]

const mozilla_prefix = "X-Mozilla-"

fn is_bookkeeping(name: Str) -> Bool {
  names.any(known => name.equals_no_case_ascii(known))
    or name.first_bytes(mozilla_prefix.size).equals_no_case_ascii(mozilla_prefix)
}

// The parser also gives a field any stray lines below it, which aren't indented and aren't its own.
fn own_size(field: [u8]) -> Size {
  for at in 1..field.size {
    if field[at - 1] == '\n' and field[at] is not (' ' | '\t') { return at }
  }

  field.size
}

// Returns `message` without those fields of its own header, or their continuation lines.
pub fn strip(message: [u8]) -> List<u8> {
  header = mime.Headers.parse(message)
  fields = header.fields()
  first = fields.first() else return copy message

  // Each field follows the one before it, but the first may follow a byte-order mark.
  var at = message.find_bytes(first.raw) else panic("a field is part of its message")
  var kept = List<u8>(), start = 0
  for field in fields {
    if is_bookkeeping(field.name) {
      kept.extend(message[start..at])
      start = at + own_size(field.raw)
    }

    at += field.raw.size
  }

  kept.extend(message[start..])
  kept
}

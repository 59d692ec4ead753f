// Gets at the messages that are attached to a mail, and repairs what saving one can leave above its
// header.

import system
import extra/mime { Part }
import ./place { Heading }

// The parser keeps its own limit on depth. It only says how much of a chain is parsed in one go.
pub const parser_limits = mime.Limits {
  max_header_bytes: system.no_limit,
  max_parts: system.no_limit,
}

pub fn is_message(headers: mime.Headers) -> Bool {
  headers.content_type() is "message/rfc822" | "message/global"
    or (headers.file_name() is some(name) and name.lower_ascii().ends_with(".eml"))
}

pub fn heading_of(headers: mime.Headers) -> Heading {
  senders = mime.parse_mailboxes_lossy(headers.get("from") else [])
  Heading {
    sender: senders.map(mailbox => mailbox.address).join(", "),
    subject: headers.get_text("subject") else "",
  }
}

// The message that's attached as `part`, if the parser has been through all of its own parts.
pub fn parsed_message(part: Part) -> read Part? {
  if part.is_multipart or after_stray_first_line(part.body) is not none { return none }

  message = try part.parts.first()
  is_cut_off =
    message.attachments().any(inner => inner.headers.content_type().starts_with("multipart/"))
  if is_cut_off { none } else { message }
}

// The bytes of the message that's attached as `part`.
pub fn decoded_message(part: Part) -> List<u8> {
  decoded = part.decoded_body_lossy()
  if after_stray_first_line(decoded) is some(rest) { return copy rest }

  decoded
}

// Returns what follows a blank line or a ">From " line that was left above a message's header. The
// parser would take that header for text, and wouldn't decode what's below it.
fn after_stray_first_line(message: [u8]) -> [u8]? {
  (line, some(rest)) = message.cut('\n') else return none
  if not (line.trim().is_empty() or line.starts_with(">From ")) { return none }

  headers = mime.Headers.parse(rest)
  is_mime = headers.fields().any(field => field.name.lower_ascii().starts_with("content-"))
  if is_mime { rest } else { none }
}

// An attached message may still have the separator line of the mailbox that it was saved from.
pub fn without_separator(message: [u8]) -> [u8] {
  rest = message.strip_prefix("From ") else return message
  is_field = rest.trim_start().starts_with(":")
  if is_field { message } else { rest.cut('\n').1 else [] }
}

// Whether one of a message's own multiparts ends with no closing boundary. The parser only reports
// that for the outermost message.
pub fn is_truncated(part: Part) -> Bool {
  part.is_multipart and part.parts.any(inner => inner.end == part.end or is_truncated(inner))
}

// Whether the parser finds a stray line outside the attached messages that begin with one. Each of
// those is parsed again without its first line, and reports its own damage then.
pub fn has_other_stray_line(bytes: [u8], message: Part) -> Bool {
  var others = List<u8>(), start = 0
  for (from, to) in spans_with_stray_first_line(message) {
    others.extend(bytes[start..from])
    start = to
  }

  others.extend(bytes[start..])
  mime.parse(others, parser_limits).1.has(:stray_line)
}

// The attached messages inside `part` that have a stray first line, as the spans of their bytes.
fn spans_with_stray_first_line(part: Part) -> List<(Size, Size)> {
  is_parsed_message = not part.is_multipart and not part.parts.is_empty()
  if is_parsed_message and after_stray_first_line(part.body) is not none {
    return [(part.body_start, part.end)]
  }

  part.parts.flat_map(inner => spans_with_stray_first_line(inner))
}

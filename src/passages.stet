// Splits a message's text where an inline forward or a quotation begins or ends. That keeps a
// forwarder's note, and the "Date:" of a forwarded header, out of the receipt below them.

import unicode
import ./line { Line }
import ./mentions { find_mentions }
import ./place { Heading, Place }
import ./receipt { Field }

pub data Passage { place: Place, lines: List<Line> }

// Mail programs wrap plain text at a column from 72 to 80.
const min_wrap_width = 72
const max_wrap_width = 80

fn read_lines(written: [Line], may_wrap: Bool) -> List<Line> {
  var lines = written.map(line => line.plain())
  if not may_wrap { return lines }

  for at in 1..lines.size {
    next_word = lines[at].text.words().first() else continue
    width = written[at - 1].text.trim_end().char_count()
    lines[at - 1].is_full = width + 1 + next_word.char_count() > min_wrap_width
      and lines[at - 1].text.char_count() <= max_wrap_width
  }

  lines
}

const marker_decoration = ascii_set("-_=: ")

type Marker = start | end

fn forward_marker(text: Str) -> Marker? {
  match text.trim_chars(marker_decoration).lower_ascii() {
    "forwarded message" | "begin forwarded message" | "original message" => :start
    "end forwarded message" | "end of forwarded message" => :end
    else => none
  }
}

// A forwarder's mail program writes the header in its own language, whatever the receipt's is.
table field_name(label: Str) -> Str? {
  "from" or "de" or "von"                 => "from"
  "date" or "sent" or "envoyé" or "datum" or "gesendet" or "fecha" or "enviado el" => "date"
  "subject" or "objet" or "sujet" or "betreff" or "asunto" => "subject"
  "to" or "à" or "pour" or "an" or "para" => "to"
  "cc"                                    => "cc"
  "bcc"                                   => "bcc"
  "reply-to"                              => "reply-to"
  else                                    => none
}

fn header_field(text: Str) -> (Text, Text)? {
  (label, some(value)) = text.cut(':') else return none
  (copy (try field_name(unicode.lower(label.trim()))), value.trim())
}

// Whether a line between two fields can be the rest of a long value that was wrapped.
fn may_be_wrapped(text: Text) -> Bool {
  not text.is_empty() and forward_marker(text) is none and find_mentions([Line(text)]).is_empty()
}

// Counts the lines after the first that are the rest of a wrapped subject, whatever they say. They
// have to lead up to a blank line or another field, which a receipt's first line seldom does.
fn wrapped_count(lines: [Line]) -> Size {
  for at in 1..lines.size {
    if lines[at].text.is_empty() or header_field(lines[at].text) is not none { return at - 1 }
    if not lines[at - 1].is_full or lines[at].quote_depth != lines[0].quote_depth { break }
  }

  0
}

// If `lines` begin with a field that has one blank line and another field below it, returns where
// that other field is.
fn next_spaced_field(lines: [Line]) -> Size? {
  if header_field((try lines.first()).text) is none { return none }

  blank = 1 + wrapped_count(lines)
  is_spaced = (try lines.get(blank)).text.is_empty()
    and header_field((try lines.get(blank + 1)).text) is not none
  if is_spaced { blank + 1 } else { none }
}

// The plain version of an HTML mail may have a blank line after each of a header's fields. One gap
// is no sign of that, since it parts any header from a receipt's date.
fn is_double_spaced(lines: [Line]) -> Bool {
  next_spaced_field(lines) is some(second) and next_spaced_field(lines[second..]) is not none
}

// A receipt that ends with its date can run straight into a forward's header. That shows when a
// second date turns up, and the header goes on with a new field in the lines `after` it.
fn is_date_taken_from_above(fields: Map<Text, Text>, after: [Line]) -> Bool {
  fields.keys().first() == some("date")
    and header_field(after.first()?.text else "") is some((name, _))
    and not fields.has(name)
}

type QuotedHeader { heading: Heading, line_count: Size }

// Reads the header that a mail program writes above an inline forward, if `lines` begin with one.
fn read_header(lines: [Line], follows_marker: Bool) -> QuotedHeader? {
  var fields = Map<Text, Text>(), line_count = 0
  is_spaced = is_double_spaced(lines)
  for at, line in lines {
    if at < line_count { continue }
    if line.quote_depth != lines[0].quote_depth { break }
    if header_field(line.text) is some((name, value)) {
      after = lines[min(at + if is_spaced { 2 } else { 1 }, lines.size)..]
      if name == "date" and is_date_taken_from_above(fields, after) { return none }
      if fields.has(name) { break }

      // A From with no gap below it begins a header of its own, and no header ends with its date.
      if is_spaced
          and name == "from"
          and header_field(lines.get(at + 1)?.text else "") is not none {
        return none
      }

      if is_spaced and name == "date" and header_field(after.first()?.text else "") is none {
        break
      }

      line_count = at + 1 + if name == "subject" { wrapped_count(lines[at..]) } else { 0 }
      fields[name] = value + lines[at + 1..line_count].map(rest => " {rest.text}").join("")
    } else if is_spaced and line.text.is_empty() {
      if header_field(lines.get(at + 1)?.text else "") is none { break }
    } else if fields.is_empty() or not may_be_wrapped(line.text) {
      break
    }
  }

  // A receipt can have a "From:" of its own, which names the shop.
  sender = try fields.get("from")
  if not (follows_marker or fields.has("subject") or sender.has('@')) { return none }

  QuotedHeader { heading: Heading { sender, subject: fields.get("subject") else "" }, line_count }
}

// Mail programs put the forwarder's signature below an inline forward, under a line of two dashes.
// A shop's signature may be what names the vendor, so it's only cut off below a whole receipt.
fn cut_at_signatures(passage: Passage) -> List<Passage> {
  var pieces = List<Passage>(), fields = Set<Field>(), start = 0, checked = 0
  for at, line in passage.lines {
    if line.text != "--" { continue }

    for mention in find_mentions(passage.lines[checked..at]) { fields.add(mention.field) }
    checked = at
    if fields.size == Field.all.size {
      pieces.push(Passage { place: passage.place, lines: copy passage.lines[start..at] })
      start = at
      fields.clear()
    }
  }

  pieces + [Passage { place: passage.place, lines: copy passage.lines[start..] }]
}

type OpenForward { quote_depth: Size, place: Place }

// `place` is that of the whole text. `may_wrap` is false for HTML, whose lines are never wrapped.
pub fn split(written: [Line], place: Place, may_wrap: Bool) -> List<Passage> {
  lines = read_lines(written, may_wrap)
  var passages = List<Passage>(), current = Passage { place, lines: [] }
  var forwards = List<OpenForward>(), quote_depth: Size = 0, at = 0, follows_marker = false
  while at < lines.size {
    line = lines[at]
    header = read_header(lines[at..], follows_marker)
    at += header?.line_count else 1
    if line.text.is_empty() {
      // A cell's last line may have only invisible characters.
      if line.ends_stack and edit current.lines.last() is some(last) { last.ends_stack = true }

      continue
    }

    marker = forward_marker(line.text)
    follows_marker = marker == some(:start)
    if header is none and line.quote_depth == quote_depth and marker is none {
      current.lines.push(line)
      continue
    }

    // A forward that's quoted ends with its quotation.
    quote_depth = line.quote_depth
    while forwards.last() is some(last) and last.quote_depth > quote_depth { _ = forwards.pop() }
    if marker == some(:end) { _ = forwards.pop() }

    var next = Passage { place: forwards.last()?.place else place, lines: [] }
    if header is some(found) {
      next.place = next.place.then(:forwarded_inline(found.heading))
      forwards.push(OpenForward { quote_depth, place: next.place })
    } else if marker is none {
      next.lines.push(line)
    }

    passages.push(replace(edit current, next))
  }

  passages.push(current)
  passages.retain(passage => not passage.lines.is_empty())
  passages.flat_map(passage => cut_at_signatures(passage))
}

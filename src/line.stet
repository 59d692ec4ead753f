// A line of a text, and how to clear it of what mail programs add.

import unicode

// What a line's layout shows is kept apart from its words, so that it can't change a value or a
// code.
//
// `follows_tag` says for each ASCII digit of `text`, in order, whether there's an HTML tag between
// it and the digit before. It's empty for plain text. It goes by digits and not by offsets because
// spaces and marks come and go as a line is read. So whatever adds, drops or moves a digit has to
// do the same to its flag, which is why only this module can change `text`.
pub type Line {
  pub readonly text: Text,
  follows_tag: List<Bool> = [],
  pub quote_depth: Size = 0,
  // it ends a cell of several lines, and the next cell has several too
  pub ends_stack: Bool = false,
  pub is_full: Bool = false,  // the next word wouldn't have fitted, so the line may go on below
}

pub fn Line.new(take text: Text) -> Line { Line { text } }

pub fn lines_of(text: Str) -> List<Line> { text.lines().map(line => Line(line)) }

fn digit_count(text: Str) -> Size { text.bytes.count(byte => byte.is_digit()) }

// Adds a character of an HTML page. `follows_tag` only matters for a digit.
pub fn Line.push(edit self, c: Char, follows_tag: Bool) {
  @text.push_char(c)
  if c is '0'..='9' { @follows_tag.push(follows_tag) }
}

// Returns what has been pushed, trimmed, and leaves this line empty.
pub fn Line.take_pushed(edit self) -> Line {
  pushed = Line { text: @text.trim(), follows_tag: replace(edit @follows_tag, []) }
  @text.clear()
  pushed
}

// Adds another line of the same HTML page, after a tab.
pub fn Line.add_column(edit self, take column: Line) {
  @text.push('\t')
  @text.add(column.text)
  @follows_tag.append(take column.follows_tag)
}

// Returns a line for each of `pieces`, which between them have to have this line's digits, in
// order.
pub fn Line.cut_into(self, take pieces: List<Text>) -> List<Line> {
  var lines = List<Line>(), flags = @follows_tag[..]
  for text in take pieces {
    count = if flags.is_empty() { 0 } else { digit_count(text) }
    lines.push(Line { text, follows_tag: flags[..count] })
    flags = flags[count..]
  }

  if edit lines.last() is some(last) { last.ends_stack = @ends_stack }

  lines
}

// Whether a tag is between two digits that are side by side in `amount`, whose digits have to be
// the line's first.
pub fn Line.has_tag_inside(self, amount: Str) -> Bool {
  var count = 0
  for at, byte in amount.bytes {
    if not byte.is_digit() { continue }

    touches_digit = at > 0 and amount[at - 1].is_digit()
    if touches_digit and @follows_tag.get(count) == some(true) { return true }
    count += 1
  }

  false
}

const quote_marks = ascii_set("> \t")

// Applies `plain_text`, and moves the quote marks that begin the line into its `quote_depth`.
pub fn Line.plain(self) -> Line {
  text = plain_text(@text)
  start = text.skip(0, quote_marks)
  quote_depth = @quote_depth + text[..start].count(">")
  Line {
    text: if start == 0 { text } else { copy text[start..] },
    follows_tag: @flags_outside_links(),
    quote_depth,
    ends_stack: @ends_stack,
  }
}

// A link's digits are the only ones that `plain_text` drops.
fn Line.flags_outside_links(self) -> List<Bool> {
  if @follows_tag.is_empty() { return [] }

  var flags = copy @follows_tag, kept = List<Bool>(), done = 0, start = 0
  for (from, to) in link_spans(@text) {
    first = done + digit_count(@text[start..from])
    kept.extend(flags[done..first])
    done = first + digit_count(@text[from..to])
    start = to

    // A tag before one of the link's digits is now before the next digit.
    if done < flags.size and flags[first..done].has(true) { flags[done] = true }
  }

  kept + flags[done..]
}

// Undoes what mail programs and tills add: links, *bold*, column rules, odd spaces and invisible
// marks.
pub fn plain_text(line: Str) -> Text {
  var plain = ""
  for c in without_links(line).chars {
    if c is '|' | '\t' {
      plain.push('\t')
    } else if c == '*' or c.is_space() {
      plain.push(' ')
    } else if not unicode.is_default_ignorable(c) {
      plain.push_char(c)
    }
  }

  plain.trim()
}

// Some mail programs make a link of whatever looks like a phone number, as a receipt number may.
const link_schemes: List<Text> = ["http:", "https:", "tel:", "cid:", "image:"]

table closing_bracket(byte: u8) -> u8? {
  '<'  => '>'
  '('  => ')'
  '['  => ']'
  else => none
}

// The plain version of an HTML mail has each link's address, and each picture's name, in brackets.
fn link_spans(line: Str) -> List<(Size, Size)> {
  var spans = List<(Size, Size)>(), end = 0
  for at, byte in line.bytes {
    if at < end { continue }

    closing = closing_bracket(byte) else continue
    inside = line[at + 1..].trim_start()
    if link_schemes.any(scheme => inside.first_bytes(scheme.size).equals_no_case_ascii(scheme)) {
      end = line.bytes[at..].find(closing).map(length => at + length + 1) else line.size
      spans.push((at, end))
    }
  }

  spans
}

fn without_links(line: Str) -> Text {
  var kept = "", start = 0
  for (from, to) in link_spans(line) {
    kept.add(line[start..from])
    start = to
  }

  kept + line[start..]
}

// The codes of passages depend on this.
pub fn single_spaced(text: Str) -> Text { text.words().list().join(" ") }

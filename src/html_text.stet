// Turns an HTML mail into lines of text, with tabs between a table's cells.

import html
import unicode
import html/appearance
import ./labels { split_label }
import ./line { Line, plain_text }

// Struck-out text is left out too, since it's an old price.
fn is_hidden(tag: html.Tag) -> Bool {
  style = appearance.read_style(tag.get("style") else "", tag.get("hidden"))
  tag.name is "script" | "style" | "title" | "s" | "del" | "strike"
    or style.is_displayed == some(false)
    or style.is_invisible
    or style.is_struck
}

// A hidden element, and the elements that are open from that one inward, with a count of each name.
type Hidden { name: Text, open: List<Text> = [], counts: Map<Text, Int> = Map() }

fn Hidden.has_open(self, name: Str) -> Bool { (@counts.get(name) else 0) > 0 }

// An end tag also ends whatever was left open inside its element.
fn Hidden.add(edit self, token: html.Token) {
  if token is :start(tag) and not html.is_void(tag.name) {
    @open.push(tag.name)
    @counts.increment(tag.name)
  } else if token is :end(name) and @has_open(name) {
    while @open.pop() is some(inner) {
      @counts[inner] -= 1
      if inner == name { break }
    }
  }
}

// HTML lets some end tags be left out. Such an element ends at the next one of its kind.
fn Hidden.ends_at_start_of(self, name: Str) -> Bool {
  match (@name[..], name) {
    ("p", _) => appearance.separates_words(name) and name is not ("br" | "button")
    (_, "td" | "th") => not @has_open("table") and not @has_open("tr")
    (_, "tr") => not @has_open("table") and @name is not ("thead" | "tbody" | "tfoot")
    ("thead" | "tbody" | "tfoot", "thead" | "tbody" | "tfoot") => not @has_open("table")
    ("li", "li") => not @has_open("ul") and not @has_open("ol")
    ("dt" | "dd", "dt" | "dd") => not @has_open("dl")
    else => false
  }
}

// Whether the element has ended by `token`, with no end tag of its own.
fn Hidden.ends_before(self, token: html.Token) -> Bool {
  match token {
    :start(tag) => @ends_at_start_of(tag.name)

    // This ends a block that's around it. A stray </p> or </br> ends nothing.
    :end(name) =>
      appearance.separates_words(name) and name is not ("p" | "br") and not @has_open(name)
    :text(_) | :comment(_) => false
  }
}

// Where in the page's lines a table's open cell starts, and which line it may be joined to. If the
// cell before it in its row has several lines, `stack_end` is the last of them.
type Table { cell_start: Size? = none, row_line: Size? = none, stack_end: Size? = none }

// The first table stands for the page itself, which may have cells with no table around them.
type Page {
  lines: List<Line> = [],
  line: Line = Line(""),
  has_tag_since_digit: Bool = false,
  tables: List<Table> = [Table {}],
  hidden: Hidden? = none,
  open_quotes: Size = 0,
  is_preformatted: Bool = false,
}

// Quotations that are deeper than this count as one.
const max_quote_depth = 100

fn is_blank(text: Str) -> Bool { unicode.trim(text).is_empty() }

fn Page.end_line(edit self) {
  var ended = @line.take_pushed()
  starts_cell = @tables[@tables.size - 1].cell_start == some(@lines.size)
  if starts_cell and is_blank(ended.text) { return }

  ended.quote_depth = min(@open_quotes, max_quote_depth)
  @lines.push(ended)
}

// Whether a table's cell is just a vendor's label, which needs its value beside it.
fn is_vendor_label(cell: Str) -> Bool {
  not cell.has('\t')
    and split_label(plain_text(cell)) is some(found)
    and found.label.field is :vendor
    and found.value.is_empty()
}

// Whether a table's cell begins a field, which would be missed in the middle of a line. A total is
// found there, and a vendor's label with no colon is a heading or part of a menu.
fn needs_own_line(cell: Str) -> Bool {
  found = split_label(plain_text(cell)) else return false
  match found.label.field {
    :total => false
    :vendor => found.has_colon or found.label.style is :phrase
    :date | :number => true
  }
}

// Whether the first line of `cell` goes on the same line as the `row` so far. A cell of several
// lines stands apart, since its first and last have nothing to do with the cells beside them.
fn continues_row(row: Line, cell: [Line]) -> Bool {
  if row.quote_depth != cell[0].quote_depth { return false }
  if is_vendor_label(row.text) { return true }

  cell.size == 1 and (row.text.ends_with(":") or not needs_own_line(cell[0].text))
}

// Lays a cell out by its lines alone, since mail programs wrap its text in blocks of their own.
fn Page.end_cell(edit self) {
  edit open = @tables[@tables.size - 1]
  start = open.cell_start.take() else return
  while @lines.size > start and is_blank(@lines[@lines.size - 1].text) { _ = @lines.pop() }
  if @lines.size == start { return }

  is_one_line = @lines.size == start + 1
  if open.row_line == some(start - 1) and continues_row(@lines[start - 1], @lines[start..]) {
    var emptied = Line("")
    emptied.quote_depth = @lines[start].quote_depth
    first = replace(edit @lines[start], emptied)
    @lines[start - 1].add_column(first)
    if is_one_line { _ = @lines.pop() }
  }

  if not is_one_line and open.stack_end is some(at) { @lines[at].ends_stack = true }

  open.row_line = if is_one_line { @lines.size - 1 } else { none }
  open.stack_end = if is_one_line { none } else { @lines.size - 1 }
}

fn Page.add_table_tag(edit self, name: Str, is_start: Bool) {
  if name == "table" and is_start { return @tables.push(Table {}) }

  @end_cell()
  innermost = @tables.size - 1
  match name {
    "td" | "th" => if is_start { @tables[innermost].cell_start = @lines.size }
    "table" if innermost > 0 => _ = @tables.pop()
    else => @tables[innermost] = Table {}
  }
}

fn Page.add_text(edit self, text: Str) {
  for c in text.chars {
    if @is_preformatted and c == '\n' {
      @end_line()
    } else if @is_preformatted or c is not (' ' | '\t' | '\r' | '\n') {
      @line.push(c, follows_tag: @has_tag_since_digit)
      if c is '0'..='9' { @has_tag_since_digit = false }
    } else if not @line.text.ends_with(" ") {
      @line.push(' ', follows_tag: false)
    }
  }
}

fn Page.add_tag(edit self, name: Str, is_start: Bool) {
  if name != "br" and appearance.separates_words(name) and not @line.text.is_blank() { @end_line() }
  match name {
    "br" => @end_line()
    "table" | "tr" | "td" | "th" => @add_table_tag(name, is_start)
    "sup" => @add_text(" ")  // Raised cents mustn't turn 12 and 50 into 1250.
    "pre" => @is_preformatted = is_start
    "blockquote" if is_start => @open_quotes += 1
    "blockquote" if @open_quotes > 0 => @open_quotes -= 1
    else => {}
  }
}

fn Page.add(edit self, token: html.Token) {
  if @hidden is some(hidden) and hidden.ends_before(token) { @hidden = none }
  if @hidden is none {
    if token is :start(tag) and is_hidden(tag) {
      if not html.is_void(tag.name) { @hidden = Hidden { name: tag.name } }
    } else if token is :start(_) | :end(_) {
      @has_tag_since_digit = true
    }
  }

  if edit @hidden is some(hidden) {
    hidden.add(token)
    if hidden.open.is_empty() { @hidden = none }
    return
  }

  match token {
    :start(tag) => @add_tag(tag.name, is_start: true)
    :end(name) => @add_tag(name, is_start: false)
    :text(text) => @add_text(text)
    :comment(_) => {}
  }
}

pub fn to_lines(source: Str) -> List<Line> {
  var page = Page {}
  for token in html.tokenizer(source) { page.add(token) }
  for _ in 0..page.tables.size { page.add_tag("table", is_start: false) }

  page.lines
}

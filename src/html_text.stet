// Turns an HTML mail into lines of text, with tabs between a table's cells.

import html
import unicode
import ./labels

table is_block(name: Str) -> Bool {
  "p" or "div" or "table" or "tr" or "li" or "dt" or "dd" or "hr" or "pre" or "blockquote" => true
  "h1" or "h2" or "h3" or "h4" or "h5" or "h6" or "center" or "address" or "caption" => true
  "section" or "article" or "header" or "footer" or "td" or "th" => true
  else => false
}

// Struck-out text is left out too, since it's an old price.
fn is_hidden(tag: html.Tag) -> Bool {
  tag.name is "script" | "style" | "title" | "s" | "del" | "strike"
    or tag.get("hidden") is not none
    or (tag.get("style") else "").lower_ascii().replace(" ", "").contains("display:none")
}

// A hidden element, and how many elements of its name are open.
type Hidden { name: Text, open_count: Int }

type Line { quote_depth: Size, text: Text }

// Where in the page's lines a table's open cell starts, and which line it may be joined to.
type Table { cell_start: Size? = none, row_line: Size? = none }

// The first table stands for the page itself, which may have cells with no table around them.
type Page {
  lines: List<Line> = [],
  line: Text = "",
  tables: List<Table> = [Table {}],
  hidden: Hidden? = none,
  open_quotes: Size = 0,
  is_preformatted: Bool = false,
}

// Every line repeats its quote marks, so without a limit a small page could fill the memory.
const max_quote_marks = 100

fn is_blank(text: Str) -> Bool { unicode.trim(text).is_empty() }

fn Page.end_line(edit self) {
  starts_cell = @tables[@tables.size - 1].cell_start == some(@lines.size)
  if not (starts_cell and is_blank(@line)) {
    @lines.push(Line { quote_depth: min(@open_quotes, max_quote_marks), text: @line.trim() })
  }

  @line.clear()
}

// Whether the first line of `cell` goes on the same line as the `row` so far. A cell of several
// lines stands apart, since its first and last have nothing to do with the cells beside them.
fn continues_row(row: Line, cell: [Line]) -> Bool {
  if row.quote_depth != cell[0].quote_depth { return false }
  if labels.is_vendor_label(row.text) { return true }

  cell.size == 1 and (row.text.ends_with(":") or not labels.needs_own_line(cell[0].text))
}

// Lays a cell out by its lines alone, since mail programs wrap its text in blocks of their own.
fn Page.end_cell(edit self) {
  edit open = @tables[@tables.size - 1]
  start = open.cell_start.take() else return
  while @lines.size > start and is_blank(@lines[@lines.size - 1].text) { _ = @lines.pop() }
  if @lines.size == start { return }

  is_one_line = @lines.size == start + 1
  if open.row_line == some(start - 1) and continues_row(@lines[start - 1], @lines[start..]) {
    first = replace(edit @lines[start].text, "")
    @lines[start - 1].text.add("\t{first}")
    if is_one_line { _ = @lines.pop() }
  }

  open.row_line = if is_one_line { @lines.size - 1 } else { none }
}

fn Page.add_table_tag(edit self, name: Str, is_start: Bool) {
  if name == "table" and is_start { return @tables.push(Table {}) }

  @end_cell()
  innermost = @tables.size - 1
  match name {
    "td" | "th" => if is_start { @tables[innermost].cell_start = @lines.size }
    "table" if innermost > 0 => _ = @tables.pop()
    else => @tables[innermost].row_line = none
  }
}

fn Page.add_text(edit self, text: Str) {
  for c in text.chars {
    if @is_preformatted {
      if c == '\n' { @end_line() } else { @line.push_char(c) }
    } else if c is not (' ' | '\t' | '\r' | '\n') {
      @line.push_char(c)
    } else if not @line.ends_with(" ") {
      @line.push(' ')
    }
  }
}

fn Page.add_tag(edit self, name: Str, is_start: Bool) {
  if is_block(name) and not @line.is_blank() { @end_line() }
  match name {
    "br" => @end_line()
    "table" | "tr" | "td" | "th" => @add_table_tag(name, is_start)
    "sup" => @add_text(" ")  // Raised cents mustn't turn 12 and 50 into 1250.
    "pre" => @is_preformatted = is_start
    "blockquote" if is_start => @open_quotes += 1
    "blockquote" if @open_quotes > 0 => @open_quotes -= 1
    else => {}
  }
}

fn Page.add(edit self, token: html.Token) {
  if edit @hidden is some(hidden) {
    if token is :start(tag) and tag.name == hidden.name { hidden.open_count += 1 }
    if token is :end(name) and name == hidden.name { hidden.open_count -= 1 }
    if hidden.open_count == 0 { @hidden = none }
    return
  }

  match token {
    :start(tag) if is_hidden(tag) and not html.is_void(tag.name) => @hidden = Hidden {
      name: tag.name,
      open_count: 1,
    }
    :start(tag) => @add_tag(tag.name, is_start: true)
    :end(name) => @add_tag(name, is_start: false)
    :text(text) => @add_text(text)
    :comment(_) => {}
  }
}

pub fn to_text(source: Str) -> Text {
  var page = Page {}
  for token in html.tokenizer(source) { page.add(token) }
  for _ in 0..page.tables.size { page.add_tag("table", is_start: false) }

  var text = ""
  for line in page.lines {
    if line.quote_depth > 0 { text.add(">".repeat(line.quote_depth) + " ") }
    text.add("{line.text}\n")
  }

  text
}

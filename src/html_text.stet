// Turns an HTML mail into lines of text, with tabs between a table's cells.

import html

table is_block(name: Str) -> Bool {
  "p" or "div" or "table" or "tr" or "li" or "dt" or "dd" or "hr" or "pre" or "blockquote" => true
  "h1" or "h2" or "h3" or "h4" or "h5" or "h6" or "center" or "address" or "caption" => true
  "section" or "article" or "header" or "footer" => true
  else => false
}

// Struck-out text is left out too, since it's an old price.
fn is_hidden(tag: html.Tag) -> Bool {
  tag.name is "script" | "style" | "title" | "s" | "del" | "strike"
    or tag.get("hidden") is not none
    or (tag.get("style") else "").lower_ascii().replace(" ", "").contains("display:none")
}

// A hidden element, and how many elements of its name are open.
type Hidden { name: Text, open_count: Int }

type Page {
  text: Text = "",
  line: Text = "",
  hidden: Hidden? = none,
  open_quotes: Size = 0,
  is_preformatted: Bool = false,
}

// Every line repeats its quote marks, so without a limit a small page could fill the memory.
const max_quote_marks = 100

fn Page.end_line(edit self) {
  if @open_quotes > 0 {
    @text.add(">".repeat(min(@open_quotes, max_quote_marks)) + " ")
  }

  @text.add("{@line.trim()}\n")
  @line.clear()
}

fn Page.add_text(edit self, text: Str) {
  for c in text.chars {
    if @is_preformatted {
      if c == '\n' { @end_line() } else { @line.push_char(c) }
    } else if c is not (' ' | '\t' | '\r' | '\n') {
      @line.push_char(c)
    } else if not @line.ends_with(" ") {
      @line.push(' ')
    }
  }
}

fn Page.add_tag(edit self, name: Str, is_start: Bool) {
  if is_block(name) and not @line.is_blank() { @end_line() }
  match name {
    "br" => @end_line()
    "td" | "th" => if is_start { @line.push('\t') }
    "sup" => @add_text(" ")  // Raised cents mustn't turn 12 and 50 into 1250.
    "pre" => @is_preformatted = is_start
    "blockquote" if is_start => @open_quotes += 1
    "blockquote" if @open_quotes > 0 => @open_quotes -= 1
    else => {}
  }
}

fn Page.add(edit self, token: html.Token) {
  if edit @hidden is some(hidden) {
    if token is :start(tag) and tag.name == hidden.name { hidden.open_count += 1 }
    if token is :end(name) and name == hidden.name { hidden.open_count -= 1 }
    if hidden.open_count == 0 { @hidden = none }
    return
  }

  match token {
    :start(tag) if is_hidden(tag) and not html.is_void(tag.name) => @hidden = Hidden {
      name: tag.name,
      open_count: 1,
    }
    :start(tag) => @add_tag(tag.name, is_start: true)
    :end(name) => @add_tag(name, is_start: false)
    :text(text) => @add_text(text)
    :comment(_) => {}
  }
}

pub fn to_text(source: Str) -> Text {
  var page = Page {}
  for token in html.tokenizer(source) { page.add(token) }
  if not page.line.is_blank() { page.end_line() }
  page.text
}

fn to_text(source: Str) -> Text {
  to_lines(source)
    .map(line => {
      quotes = if line.quote_depth > 0 { ">".repeat(line.quote_depth) + " " } else { "" }
      "{quotes}{line.text}\n"
    })
    .join("")
}

expect to_text("<p>Fish &amp;\n  <b>Chips</b></p><div><div>a<br><br>b") == "Fish & Chips\na\n\nb\n"
expect to_text("<table><tr><th>Total<td>$1<tr><td>Date</td></table>") == "Total\t$1\nDate\n"
expect to_text("<pre>a  b\nc</pre>d\ne") == "a  b\nc\nd e\n"
expect to_text("note<blockquote>a<br>b</blockquote></blockquote>bye") == "note\n> a\n> b\nbye\n"
expect to_text("<blockquote>a<blockquote>b</blockquote>c") == "> a\n>> b\n> c\n"
expect to_text("<blockquote>".repeat(101) + "a") == ">".repeat(100) + " a\n"
expect to_text("$12<sup>50</sup>") == "$12 50\n"

test "what a reader doesn't see is left out" {
  hidden = each(
    "<style>p \{ color: red }</style>",
    "<!-- 9 -->",
    "<s>9</s>",
    "<img hidden>",
    `<div style="DISPLAY: none"><div>9</div>9</div>`,
  )
  expect to_text("Total {hidden}5") == "Total 5\n"
}

type Markup = bare | paragraphs | divisions | inner_table
data DrawnCell { line_count: Int where 0 <= it <= 3, markup: Markup }

fn DrawnCell.html(self, lines: [Text]) -> Text {
  match @markup {
    :bare => lines.join("<br>")
    :paragraphs => lines.map(line => "<p>{line}</p>\n").join("") + "<p>&nbsp;</p>"
    :divisions => "<div><br></div>" + lines.map(line => "<div>{line}<br></div>").join("")
    :inner_table => "<table>{lines.map(line => "<tr><td>{line}").join("")}</table>"
  }
}

test "whatever is inside its cells, a row is one line, apart from cells of several lines" (
  rows: List<List<DrawnCell>>,
  has_end_tags: Bool,
) {
  var page = "<table>", expected = ""
  for y, row in rows {
    page.add("<tr>")
    for x, cell in row {
      lines = List.filled_by(cell.line_count, at => "w{y}.{x}.{at}")
      page.add("<td>{cell.html(lines)}{if has_end_tags { "</td>" } else { "" }}")
      expected.add(if lines.size > 1 { "\n{lines.join("\n")}\n" } else { "{lines.join("")} " })
    }

    expected.add("\n")
  }

  expect words_by_line(to_text(page + "</table>")) == words_by_line(expected)
}

fn words_by_line(text: Str) -> List<Text> {
  lines = text.replace("\u{a0}", " ").lines().map(line => line.words().list().join(" "))
  lines.filter(line => not line.is_empty())
}

// Each has an element's tags, and those of the list or row that it belongs in.
table Element | outer: Str    | name: Str | outer_end: Str | may_stay_open: Bool {
  inline      | "<div>"       | "span"    | "</div>"       | false
  division    | "<div>"       | "div"     | "</div>"       | false
  paragraph   | "<div>"       | "p"       | "</div>"       | true
  item        | "<ul>"        | "li"      | "</ul>"        | true
  definition  | "<dl>"        | "dd"      | "</dl>"        | true
  cell        | "<table><tr>" | "td"      | "</table>"     | true
  row         | "<table>"     | "tr"      | "</table>"     | true
}

table Hiding | attribute: Str {
  plain      | "hidden"
  display    | "style='color: red; DISPLAY :\n none !important'"
  visibility | "style='visibility: hidden'"
  struck     | "style='text-decoration: line-through'"
}

data Child { hiding: Hiding?, has_end_tag: Bool, inside: List<Siblings> }
data Siblings { element: Element, children: List<Child> }

// Numbers each child's word by its `path`, and adds those that a browser shows to `shown`.
fn Siblings.html(self, path: Str, is_shown: Bool, edit shown: List<Text>) -> Text {
  var page = copy @element.outer
  for at, child in @children {
    (word, is_child_shown) = ("{path}.{at}", is_shown and child.hiding is none)
    if is_child_shown { shown.push(word) }

    page.add("<{@element.name} {child.hiding?.attribute else ""}>")
    page.add(if @element is :row { "<td>{word} " } else { "{word} " })

    // A paragraph can't hold blocks.
    if @element is not :paragraph {
      for number, inner in child.inside {
        page.add(inner.html("{word}/{number}", is_child_shown, edit shown))
      }
    }

    if child.has_end_tag or not @element.may_stay_open { page.add("</{@element.name}>") }
  }

  page + @element.outer_end
}

test "just the words that a browser shows are read" (drawn: Siblings) {
  var shown = List<Text>()
  page = drawn.html("w", true, edit shown) + "end"
  expect to_text(page).words().map(word => copy word) == shown + ["end"]
}

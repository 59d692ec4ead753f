expect to_text("<p>Fish &amp;\n  <b>Chips</b></p><div><div>a<br><br>b") == "Fish & Chips\na\n\nb\n"
expect to_text("<table><tr><th>Total<td>$1<tr><td>Date</td></table>") == "Total\t$1\nDate\n"
expect to_text("<pre>a  b\nc</pre>d\ne") == "a  b\nc\nd e\n"
expect to_text("note<blockquote>a<br>b</blockquote></blockquote>bye") == "note\n> a\n> b\nbye\n"
expect to_text("<blockquote>a<blockquote>b</blockquote>c") == "> a\n>> b\n> c\n"
expect to_text("<blockquote>".repeat(101) + "a") == ">".repeat(100) + " a\n"
expect to_text("$12<sup>50</sup>") == "$12 50\n"

test "what a reader doesn't see is left out" {
  hidden = each(
    "<style>p \{ color: red }</style>",
    "<!-- 9 -->",
    "<s>9</s>",
    "<img hidden>",
    `<div style="DISPLAY: none"><div>9</div>9</div>`,
  )
  expect to_text("Total {hidden}5") == "Total 5\n"
}

type Markup = bare | paragraphs | divisions | inner_table
data DrawnCell { line_count: Int where 0 <= it <= 3, markup: Markup }

fn DrawnCell.html(self, lines: [Text]) -> Text {
  match @markup {
    :bare => lines.join("<br>")
    :paragraphs => lines.map(line => "<p>{line}</p>\n").join("") + "<p>&nbsp;</p>"
    :divisions => "<div><br></div>" + lines.map(line => "<div>{line}<br></div>").join("")
    :inner_table => "<table>{lines.map(line => "<tr><td>{line}").join("")}</table>"
  }
}

test "whatever is inside its cells, a row is one line, apart from cells of several lines" (
  rows: List<List<DrawnCell>>,
  has_end_tags: Bool,
) {
  var page = "<table>", expected = ""
  for y, row in rows {
    page.add("<tr>")
    for x, cell in row {
      lines = List.filled_by(cell.line_count, at => "w{y}.{x}.{at}")
      page.add("<td>{cell.html(lines)}{if has_end_tags { "</td>" } else { "" }}")
      expected.add(if lines.size > 1 { "\n{lines.join("\n")}\n" } else { "{lines.join("")} " })
    }

    expected.add("\n")
  }

  expect words_by_line(to_text(page + "</table>")) == words_by_line(expected)
}

fn words_by_line(text: Str) -> List<Text> {
  lines = text.replace("\u{a0}", " ").lines().map(line => line.words().list().join(" "))
  lines.filter(line => not line.is_empty())
}

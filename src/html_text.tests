expect to_text("<p>Fish &amp;\n  <b>Chips</b></p><div><div>a<br><br>b") == "Fish & Chips\na\n\nb\n"
expect to_text("<table><tr><th>Total<td>$1<tr><td>Date</td></table>") == "Total\t$1\nDate\n"
expect to_text("<pre>a  b\nc</pre>d\ne") == "a  b\nc\nd e\n"
expect to_text("note<blockquote>a<br>b</blockquote></blockquote>bye") == "note\n> a\n> b\nbye\n"
expect to_text("<blockquote>a<blockquote>b</blockquote>c") == "> a\n>> b\n> c\n"
expect to_text("<blockquote>".repeat(101) + "a") == ">".repeat(100) + " a\n"
expect to_text("$12<sup>50</sup>") == "$12 50\n"

test "what a reader doesn't see is left out" {
  hidden = each(
    "<style>p \{ color: red }</style>",
    "<!-- 9 -->",
    "<s>9</s>",
    "<img hidden>",
    `<div style="DISPLAY: none"><div>9</div>9</div>`,
  )
  expect to_text("Total {hidden}5") == "Total 5\n"
}

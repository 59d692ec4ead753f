import ./cells { cells_of }
import ./html_text

// Whatever makes a line's digits be joined, dropped or cut apart. A 1 always follows a tag.
const scraps: List<Text> = [
  "<b>1", "0", " ", "   ", "&gt;", "|", "*", "Total", "Total: ", "Date: ", "Receipt #", "<br>",
  "<td>", "<tr>", "<table>", "</table>", "<pre>", "<blockquote>", "(https://a.example/0)", "[cid:0",
]

test "each digit of a page keeps its own flag, all the way to its cell" (drawn: List<u8>) {
  written = html_text.to_lines(drawn.map(at => copy scraps[Int(at) % scraps.size]).join(""))
  plain = written.map(line => line.plain())
  for line in written + plain + cells_of(plain).map(cell => cell.line) {
    digits = line.text.bytes.filter(byte => byte.is_digit())
    expect line.follows_tag.size == digits.size
    for at, digit in digits { expect digit == '0' or line.follows_tag[at] }
  }
}

import server/scenarios { CommandResult, run_command }
import ./contents { paid_receipt, readings_in }
import ./main { with_tool }
import ./sample_mail { Slip, html_part, jan, mail, multipart, order, shop_mail, submission }

test "a doubtful total is explained" with scenarios {
  with_tool(() => {
    input = submission(shop_mail("R1", "12.50 Visa").replace("Total:", "Total"))
    expect run_command("-", input: input).stdout
      .contains(`receipt rejected: it isn't clear that "12.50 Visa" is the total`)
  })
}

// Each line is a paragraph.
fn Slip.page(self) -> Text {
  html_part(@text().lines().map(line => "<p>{line}</p>").join(""))
}

test "a total with a tag between two digits is in doubt" with scenarios {
  raised =
    Slip { ..order, number: "1", total: `$12<span style="vertical-align:super">50</span>` }.page()
  tiny = Slip { ..order, number: "2", total: `$<span style="font-size:0">9</span>12.50` }.page()
  versions = multipart(
    [
      Slip { ..order, number: "3" }.part(),
      Slip { ..order, number: "3", total: "$12<small>50</small>" }.page(),
    ],
    "alternative",
  )
  bold = Slip { ..order, number: "10<wbr>04", total: "$<b>12</b>.50" }.page()
  input = submission(mail("ann@example.com", "Ink", raised), jan(5))
    + submission(mail("bob@example.com", "Pens", tiny), jan(6))
    + submission(mail("cy@example.com", "Paper", versions), jan(7))
    + submission(mail("di@example.com", "Tape", bold), jan(8))
  with_tool(() => {
    expect run_command("-", input: input) == CommandResult {
      exit_code: 3,
      stdout: """
        #  Message  Employee        Vendor  Date        Total  Number  Flag
        1        3  cy@example.com  Acme    2027-01-04  12.50  3
        2        4  di@example.com  Acme    2027-01-04  12.50  1004

        To check by hand:
          message 1, 2027-01-05 09:00:00 UTC: receipt rejected: it isn't clear that "$1250" is the total [x6e8be1351fd0]
            submitted by ann@example.com, "Ink"
          message 2, 2027-01-06 09:00:00 UTC: receipt rejected: it isn't clear that "$912.50" is the total [xcf15e4512147]
            submitted by bob@example.com, "Pens"

        4 messages, 2 receipts, 0 duplicates, 2 to check by hand

        """,
    }
  })
}

// A table with one row, which has a cell of labels and a cell of values.
fn stacked(labels: Str, values: Str) -> Text {
  "<table><tr><td>{labels.replace(", ", "<br>")}</td><td>{values.replace(", ", "<br>")}</td></tr></table>"
}

// Ann, Bob, Cy and Di each send one of `parts`, from January 5 to 8.
fn four_orders(parts: [Text; 4]) -> Text {
  submission(mail("ann@example.com", "Order", parts[0]), jan(5))
    + submission(mail("bob@example.com", "Order", parts[1]), jan(6))
    + submission(mail("cy@example.com", "Order", parts[2]), jan(7))
    + submission(mail("di@example.com", "Order", parts[3]), jan(8))
}

test "a label that's stacked beside stacked values is in doubt" with scenarios {
  page = order.page()
  (number, total) = ("<p>Receipt number: 1</p>", "<p>Total: 12.50</p>")
  input = four_orders([
    page.replace(total, stacked("Subtotal, Discount, Total", "$50.00, -$10.00, $40.00")),
    Slip { ..order, number: "2" }.page()
      .replace(total, stacked("Subtotal, Delivery, Tax, Total", "$20.00, Free, $2.00, $22.00")),
    page.replace(number, stacked("Customer no.:, Invoice no.:", "5001, 77")),
    Slip { ..order, number: "4" }.page().replace(total, stacked("Thank you, Total", "$9.00")),
  ])
  with_tool(() => {
    expect run_command("-", input: input) == CommandResult {
      exit_code: 3,
      stdout: """
        #  Message  Employee        Vendor  Date        Total  Number  Flag
        1        4  di@example.com  Acme    2027-01-04   9.00  4

        To check by hand:
          message 1, 2027-01-05 09:00:00 UTC: receipt rejected: it isn't clear that "$50.00" is the total [xe31d2b3d09f3]
            submitted by ann@example.com, "Order"
          message 2, 2027-01-06 09:00:00 UTC: receipt rejected: it isn't clear that "$20.00" is the total [xc7171c860db9]
            submitted by bob@example.com, "Order"
          message 3, 2027-01-07 09:00:00 UTC: receipt rejected: it isn't clear that "5001" is the receipt number [x5a22fb3795a0]
            submitted by cy@example.com, "Order"

        4 messages, 1 receipt, 0 duplicates, 3 to check by hand

        """,
    }
  })
}

// Its plain text, with a line for each of `cells` in place of its total.
fn Slip.ending_in(self, cells: Str) -> Text {
  @part().replace("Total: {@total}", cells.replace(", ", "\n"))
}

test "a total below its label is in doubt above any amount" with scenarios {
  input = four_orders([
    order.ending_in("Subtotal, Discount, Total, $50.00, -$10.00, $40.00"),
    Slip { ..order, number: "2" }.ending_in("Subtotal, Tax, Total, $10, $2, $12"),
    Slip { ..order, number: "3" }.ending_in("Room, Room, Total, $20.00, $20.00, $40.00"),
    Slip { ..order, number: "4" }.ending_in("Total, $9.00, Thank you"),
  ])
  with_tool(() => {
    expect run_command("-", input: input) == CommandResult {
      exit_code: 3,
      stdout: """
        #  Message  Employee        Vendor  Date        Total  Number  Flag
        1        4  di@example.com  Acme    2027-01-04   9.00  4

        To check by hand:
          message 1, 2027-01-05 09:00:00 UTC: receipt rejected: it isn't clear that "$50.00" is the total [xe31d2b3d09f3]
            submitted by ann@example.com, "Order"
          message 2, 2027-01-06 09:00:00 UTC: receipt rejected: it isn't clear that "$10" is the total [xc44d38ca46ef]
            submitted by bob@example.com, "Order"
          message 3, 2027-01-07 09:00:00 UTC: receipt rejected: it isn't clear that "$20.00" is the total [x4e2538708bce]
            submitted by cy@example.com, "Order"

        4 messages, 1 receipt, 0 duplicates, 3 to check by hand

        """,
    }
  })
}

// What a page may have inside a value. None of it adds a character that's read.
table Insert   | html: Str                             | is_shown_tag: Bool {
  raised       | "<span style='vertical-align:super'>" | true
  small        | "<small>"                             | true
  end_tag      | "</b>"                                | true
  unknown      | "<o:p></o:p>"                         | true
  word_break   | "<wbr>"                               | true
  picture      | "<img src=a.png>"                     | true
  struck       | "<s><b>9</b></s>"                     | false
  hidden       | "<i style='display:none'>9</i>"       | false
  hidden_image | "<img hidden>"                        | false
  comment      | "<!-- 9 -->"                          | false
  soft_hyphen  | "&shy;"                               | false
  link         | "(https://a.example/77)"              | false
}

// Each goes before the character at a position, which wraps around.
type Inserts = List<(u8, Insert)> where it.size <= 3

fn inserts_at(at: Size, value: Str, inserts: Inserts) -> List<Insert> {
  inserts.filter(insert => Int(insert.0) % value.size == at).map(insert => insert.1)
}

fn with_inserts(value: Str, inserts: Inserts) -> Text {
  List
    .filled_by(value.size, at => {
      inserts_at(at, value, inserts).map(insert => copy insert.html).join("") + value[at..at + 1]
    })
    .join("")
}

// Each has # for the total, and % for the other fields' lines.
const total_places: List<Text> = [
  "%<p>Total: #",
  "<p>Total #</p>%",
  "%<p>Total<p>#",
  "%<p>Total: # (incl. 2<b>0</b> VAT)",
  "%<table><tr><td>1<b>2</b> items<td>Total<td>#</table>",
  "<blockquote>%<pre>Order no: 1<b>2</b>   Total: #   Invoice no: 3<b>4</b></pre>",
]

test "a total is in doubt just when a tag that's shown is between two of its digits" (
  inserts: [Inserts; 4],
) {
  (total, place) = (each("$1,234.56", "1234,56EUR"), each(total_places))
  others = "<p>Vendor: {with_inserts("Shop24", inserts[1])}"
    + "<p>Date: {with_inserts("2027-01-05", inserts[2])}"
    + "<p>Receipt no: {with_inserts("1004", inserts[3])}</p>"
  is_split = List.filled_by(total.size - 1, at => at + 1).any(at => {
    total[at - 1].is_digit()
      and total[at].is_digit()
      and inserts_at(at, total, inserts[0]).any(insert => insert.is_shown_tag)
  })

  remark = if place.contains("VAT") { " (incl. 20 VAT)" } else { "" }
  expected: Text = if is_split {
    "total {total}{remark}?"
  } else {
    "Shop24; 2027-01-05; 123456; 1004"
  }

  page = place.replace("#", with_inserts(total, inserts[0])).replace("%", others)
  expect readings_in(html_part(page)) == [expected]
}

test "a link doesn't hide a tag between a total's digits" {
  page = "Amount paid: $12<small>(https://a.example/77)50"
  expect readings_in(html_part(paid_receipt + page)) == ["total $1250?"]
}

// How a cell's lines are written. The last has a line that's only an invisible character.
const cell_styles: List<(Text, Text, Text)> = [
  ("", "<br>", ""),
  ("<p>", "<p>", "<p>&nbsp;"),
  ("<div>", "</div><div>", "</div>"),
  ("<table><tr><td>", "<tr><td>", "</table>"),
  ("", "<br>", "<br>&zwnj;"),
]

fn cell_of(lines: [Text], style: u8) -> Text {
  (open, between, close) = cell_styles[style % 5]
  "<td>{open}{lines.join(between)}{close}</td>"
}

// The labels and values that are above a receipt's own. Each value has some field's form, or none.
const other_rows: List<(Text, Text)> = [
  ("Subtotal", "$50.00"),
  ("Delivery", "Free"),
  ("Discount", "-"),
  ("Customer no.:", "5001"),
  ("Buyer:", "Ann Lee"),
  ("Due", "2027-02-01"),
]

// In the order of the fields. Each outranks the label that `lesser_fields` has.
const own_rows: List<(Text, Text)> = [
  ("Sold by", "Acme"),
  ("Date", "2027-01-05"),
  ("Total", "12.50"),
  ("Invoice no.", "R1"),
]

const lesser_fields = "Receipt from Bolt<br>Date paid: 1/9/27<br>Amount due: 0.00<br>Order #9"

data Stack { field: Field, has_colon: Bool, above: Others, styles: [u8; 2], has_spacer: Bool }

type Others = List<u8> where 1 <= it.size <= 3

test "a label at the foot of a stack takes no value from the stack beside it" (stack: Stack) {
  (label, value) = own_rows[Int(stack.field)]
  above = stack.above.map(drawn => copy other_rows[drawn % 6])
  row = cell_of(
    above.map(pair => copy pair.0) + [label + if stack.has_colon { ":" } else { "" }],
    stack.styles[0],
  )
    + (if stack.has_spacer { "<td>&nbsp;</td>" } else { "" })
    + cell_of(above.map(pair => copy pair.1) + [value], stack.styles[1])
  expect readings_in(html_part("{lesser_fields}<table><tr>{row}</table>"))
    == ["{stack.field.name} {above[0].1}?"]
}

test "a label at the foot of a cell keeps its value if there's no stack beside it" {
  rest = each(
    "<td>R1<td>1 High St<br>Bath",
    "<td><br>R1<br><br>",
    "<tr><td>R1<br>Thanks",
    "</table><table><tr><td>R1<br>Thanks",
    " R1<td>1 High St<br>Bath",
    "<td>Receipt #R1<br>Thanks",
    "<td>5001<br>R1</table>Invoice no: R1",
  )
  page = "Vendor: Acme<br>Date: 1/5/27<br>Total: 12.50<table><tr><td>Welcome<br>Invoice no:{rest}"
  expect readings_in(html_part(page)) == ["Acme; 2027-01-05; 1250; R1"]
}

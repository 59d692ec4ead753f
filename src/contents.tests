import server/scenarios { CommandResult, run_command }
import ./main { with_tool }
import ./sample_mail {
  Slip, base64_part, html_part, jan, lunch, mail, multipart, order, receipt_body, submission,
  text_part, with_parts,
}
import ./search { Container, findings_in, outline }

test "text files are read once, and other files are reported" {
  message = with_parts([
    "Content-Type: text/plain; name=r.txt\n\n{receipt_body("R1")}",
    base64_part("application/pdf; name=r.pdf", "%PDF"),
    "Content-Type: image/png\nContent-ID: <logo>\n\nPNG",
    "Content-Type: image/png\nContent-ID: <a>\nContent-Disposition: attachment\n\nPNG",
    "Content-Type: text/plain\nContent-Disposition: attachment; filename=n.txt\n\nhello",
    html_part("<img src=cid:logo><img src=cid:a>"),
  ])
  expect outline(message)
    == ["1:r.txt/R1", "2:r.pdf/application/pdf", "4:/image/png", "5:n.txt/no receipt"]
}

test "a receipt in either version of a message, or in both, is found once" {
  body = receipt_body("R1")
  (plain, rich) = each((body, body), ("See the HTML.", body), (body, "Total: 12.50"))
  expect outline(multipart([text_part(plain), html_part(rich)], "alternative")) == ["R1"]
}

test "if the two versions differ, the HTML counts" {
  versions = [text_part(receipt_body("R1")), html_part(receipt_body("R2"))]
  expect outline(multipart(versions, "alternative")) == ["R2"]
}

test "the HTML counts as it's shown, unless only the plain version has a receipt" with scenarios {
  reduced = "<p>Vendor: Acme</p><p>Date: 2027-01-04</p><p>Receipt number: 1</p>"
    + `<div style="display:none">Grand total: 99.00</div>`
    + "<table><tr><td>Total</td><td><s>$20.00</s> $15.00</td></tr></table>"
  ink = multipart([Slip { ..order, total: "20.00" }.part(), html_part(reduced)], "alternative")
  with_stub = multipart([lunch.part(), html_part("<p>Total: 12.50</p>")], "alternative")
  input = submission(mail("ann@example.com", "Ink", ink), jan(5))
    + submission(mail("bob@example.com", "Lunch", with_stub), jan(6))
  with_tool(() => {
    expect run_command("-", input: input) == CommandResult {
      stdout: """
        #  Message  Employee         Vendor       Date        Total  Number  Flag
        1        1  ann@example.com  Acme         2027-01-04  15.00  1
        2        2  bob@example.com  Corner Cafe  2027-01-04  12.50  R-1001

        2 messages, 2 receipts, 0 duplicates, 0 to check by hand

        """,
    }
  })
}

test "each text in a message has its own best version" {
  first = multipart([text_part(receipt_body("R1")), html_part("Hi")], "alternative")
  second = multipart([text_part("See the HTML."), html_part(receipt_body("R2"))], "alternative")
  expect outline(with_parts([first, second])) == ["R1", "R2"]
}

test "a signed mail's texts each have their own best version" {
  first = multipart([text_part(receipt_body("R1")), html_part("Hi")], "alternative")
  second = multipart([text_part("See the HTML."), html_part(receipt_body("R2"))], "alternative")
  signature = base64_part("application/pgp-signature", "sig")
  expect outline(multipart([multipart([first, second]), signature], "signed")) == ["R1", "R2"]
}

// A text that's either a receipt, or several texts. It may have a version that's only a stub.
data DrawnText { container: Container, is_html: Bool, stub: Stub?, texts: List<DrawnText> }
data Stub { is_html: Bool, is_first: Bool }

fn DrawnText.part(self, number: Str, edit numbers: List<Text>) -> Text {
  var parts = List<Text>()
  for at, text in @texts { parts.push(text.part("{number}.{at}", edit numbers)) }
  if parts.is_empty() { numbers.push(number) }

  part = if not parts.is_empty() {
    multipart(parts, if @container is :alternative { "parallel" } else { @container.name })
  } else if @is_html {
    html_part(receipt_body(number))
  } else {
    text_part(receipt_body(number))
  }

  stub = @stub else return part
  other = if stub.is_html { html_part("Hi") } else { text_part("Hi") }
  multipart(if stub.is_first { [other, part] } else { [part, other] }, "alternative")
}

test "each receipt is found once, however texts and their versions nest" (text: DrawnText) {
  var numbers = List<Text>()
  message = text.part("1", edit numbers)

  // The parser lists a multipart/related's later texts as files, which are read after the others.
  found = outline(message).map(line => copy (line.cut_last('/').1 else line))
  expect found.filter(number => number != "no receipt").sorted() == numbers.sorted()
}

test "a garbled receipt is reported, unless it's only in a version that doesn't count" {
  garbled = receipt_body("R\u{fffd}1")
  versions = [text_part(garbled), html_part(receipt_body("R1"))]
  expect outline(multipart(versions, "alternative")) == ["R1"]
  expect outline(base64_part("text/plain; name=r.txt", garbled))
    == ["1:r.txt/R\u{fffd}1", "1:r.txt/damaged"]
}

test "a long subject in HTML doesn't go on below" {
  subject = "word ".repeat(13)
  text = "From: a@x\nSubject: {subject}\n{receipt_body("R1").replace("Acme\n", "Acme\n\n")}"
  expect outline(html_part(text)) == ["inline/R1"]
}

test "only flowed text is rejoined" {
  body = receipt_body("R1 \n2")
  expect outline("Content-Type: text/plain; format=Flowed; DelSp=yes\n\n{body}") == ["R12"]
  expect outline("Content-Type: text/plain; format=flowed\n\n{body}") == ["R1 2"]
  expect outline(text_part(body)) == ["R1"]
}

pub const paid_receipt = "Receipt from Acme<br>Date paid: 2027-01-05<br>Receipt #R1<br>"

// Each finding, as its receipt's four fields, or as the field and the value that are in doubt.
pub fn readings_in(message: Str) -> List<Text> {
  findings_in(message, 0).map(finding => match finding.outcome {
    :receipt(found) => "{found.vendor}; {found.date}; {found.total}; {found.number}"
    :problem(:rejected(:doubtful(field, value), _, _)) => "{field.name} {value}?"
    else => "to check"
  })
}

test "Outlook's paragraphs inside a table's cells don't change a receipt" {
  page = each(
    "{paid_receipt}<table><tr><td>Qty<td>Total<tr><td>2<td>12.50<tr><td>Amount paid<td>12.50",
    "<table><tr><td>Vendor<td>Acme</table>Date: 1/5/27<br>Total: 12.50<br>Order #R1",
    "<table><tr><td>Subject:<td>Receipt #9<tr><td>Date:<td>6 Jan 2027<tr><td>From:<td>a@x</table>"
      + "{paid_receipt}Total: 12.50",
    "<table><tr><td>Welcome<td>Receipt #R1</table>Vendor: Acme<br>Date: 1/5/27<br>Total: 12.50",
    "<table><tr><td>Total: 12.50<br>Vendor: Acme<td>1 High St<br>Bath</table>{paid_receipt}",
    "<table><tr><td>Sold by<td>Acme<br>Bath</table>Date: 1/5/27<br>Total: 12.50<br>Order #R1",
  )
  cell = each("<td>", "<td><p class=MsoNormal>")
  expect readings_in(html_part(page.replace("<td>", cell))) == ["Acme; 2027-01-05; 1250; R1"]
}

test "a total is found in the middle of a row" {
  row = each("<td>2 items<td>Total<td>$12.50", "<td>Date<td>1/5/27<td>Total:<td>$<td>12.50")
  cell = each("<td>", "<td><p>")
  page = "{paid_receipt}<table><tr>{row.replace("<td>", cell)}</table>Amount paid: 20"
  expect readings_in(html_part(page)) == ["Acme; 2027-01-05; 1250; R1"]
}

test "a hidden element ends where a browser ends it" {
  page = each(
    `<div><p style="display:none">Preview</div>Total: 12.50`,
    "<table><tr><td hidden>x<tr><td>Total<td>12.50</table>",
  )
  expect readings_in(html_part("{paid_receipt}Amount: 10{page}")) == ["Acme; 2027-01-05; 1250; R1"]
}

test "a total that a style hides or strikes out isn't read" {
  style = each("text-decoration:line-through", "visibility:hidden", "display:\tnone")
  page = "{paid_receipt}<span style='{style}'>Total: 15</span><br>Amount paid: 12.50"
  expect readings_in(html_part(page)) == ["Acme; 2027-01-05; 1250; R1"]
}

test "a block's words don't run into the receipt's" {
  name = each("nav", "main", "aside", "figure", "form", "button")
  page = "Total: 12.50<br>{paid_receipt.trim_suffix("<br>")}<{name}>Help</{name}>"
  expect readings_in(html_part(page)) == ["Acme; 2027-01-05; 1250; R1"]
}

const paid_lines = "Receipt from Acme\nDate paid: 2027-01-05\nReceipt #R1\nTotal: 12.50\n"

test "a receipt doesn't take the date of a header that's double-spaced, or in French" {
  header = each(
    "From: Acme <shop@x>\n\nDate: Wed, Jan 6, 2027 at 10:15 AM\n\nSubject: Hi\n\nTo: ann@x\n\n",
    "Sujet : Hi\nDate : Wed, 6 Jan 2027 10:15:00 +0100\nDe : Acme <shop@x>\nPour : ann@x\n\n",
    "Von: Acme <shop@x>\nDate: Mi., 6. Jan. 2027 um 10:15 Uhr\nSubject: Hi\nTo: <ann@x>\n\n",
  )
  expect readings_in(text_part(header + paid_lines)) == ["Acme; 2027-01-05; 1250; R1"]
}

test "a flowed forward and a German one in Latin-1 give the same receipt" with scenarios {
  quoted = "Content-Type: text/plain; charset=utf-8; format=flowed\n\n"
    + "Please pay this.\n\nBegin forwarded message:\n\n"
    + "> From: till@cafe.example\n> Subject: Your receipt\n> Date: 5 January 2027\n>\n"
    + "> Receipt from Café \n> Müller\n> Date paid: 2027-01-04\n> Receipt #R-7\n> Total: $1,234.50\n"
  german = "Content-Type: text/plain; charset=iso-8859-1\n"
    + "Content-Transfer-Encoding: quoted-printable\n\n"
    + "Von: till@cafe.example\nGesendet: 5. Januar 2027\nAn: bob@example.com\nBetreff: Beleg\n\n"
    + "Merchant: CAF=C9 M=DCLLER\nDate: 04.01.2027\nInvoice no. r7\nTotal: 1.234,5 EUR\n"
  input = submission(mail("ann@example.com", "Lunch", quoted), jan(5))
    + submission(mail("bob@example.com", "Dinner", german), jan(6))
  with_tool(() => {
    expect run_command("-", input: input) == CommandResult {
      exit_code: 1,
      stdout: """
        #  Message  Employee         Vendor       Date          Total  Number  Flag
        1        1  ann@example.com  Café Müller  2027-01-04  1234.50  R-7     original
        2        2  bob@example.com  CAFÉ MÜLLER  2027-01-04  1234.50  r7      DUPLICATE of #1

        Claimed 2 times: Café Müller, 2027-01-04, 1234.50, number R-7
          original #1: message 1, 2027-01-05 09:00:00 UTC
            submitted by ann@example.com, "Lunch"
            > inline: message from till@cafe.example, "Your receipt"
          duplicate #2: message 2, 2027-01-06 09:00:00 UTC
            submitted by bob@example.com, "Dinner"
            > inline: message from till@cafe.example, "Beleg"

        2 messages, 2 receipts, 1 duplicate, 0 to check by hand

        """,
    }
  })
}

test "a note below the end of a forward isn't part of its receipt" {
  text = "From: shop@x\n\n{paid_lines}\n----- End forwarded message -----\n\nStore: Downtown\n"
  expect readings_in(text_part(text)) == ["Acme; 2027-01-05; 1250; R1"]
}

test "a link or a picture after the vendor isn't part of its name" {
  extra = each(
    "(https://acme.example/?u=1)",
    "( https://acme.example )",
    "[https://acme.example/]",
    "<HTTPS://acme.example>",
    "[mailto:shop@x]",
    "[image: logo]",
    "[cid:image001.png@01D]",
  )
  expect readings_in(text_part(paid_lines.replace("Acme", "Acme {extra}")))
    == ["Acme; 2027-01-05; 1250; R1"]
}

test "a sentence after the vendor isn't part of its name" {
  rest = each(". We hope to see you\nagain.", "! Your order is below.", ", we hope you enjoy it")
  text = paid_lines.replace("Receipt from Acme", "Thank you for shopping at Acme{rest}")
  expect readings_in(text_part(text)) == ["Acme; 2027-01-05; 1250; R1"]
}

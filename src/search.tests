import server/scenarios { CommandResult, run_command }
import ./drawn_mail { Drawn }
import ./main { with_tool }
import ./sample_mail {
  FirstLine, Slip, attached, base64_part, forward, html_part, jan, lunch, mail, multipart, order,
  receipt_body, shop_mail, submission, text_part, with_parts,
}

pub fn findings_in(message: Str, max_depth: Depth) -> List<Finding> {
  top = Place.submitted(Heading { sender: "", subject: "" })
  search(message, top, Settings { max_depth, date_order: :month_first }).findings
}

// Each finding, as the attachment numbers that lead to it and what was there.
fn outline(message: Str, max_depth: Depth = 100) -> List<Text> {
  findings_in(message, max_depth).map(finding => {
    path = finding.place.steps().map(step => match step {
      :submitted(_) => ""
      :attached(number, _) => "{number}/"
      :forwarded_inline(_) => "inline/"
      :file(number, name) => "{number}:{name}/"
    })

    path.join("") + match finding.outcome {
      :receipt(receipt) => receipt.number
      :problem(:rejected(_, _, _)) => "rejected"
      :problem(:too_deep(_)) => "too deep"
      :problem(:no_receipt(_)) => "no receipt"
      :problem(:unread_file(content_type, _)) => content_type
      :problem(:damaged(_)) => "damaged"
    }
  })
}

expect outline(shop_mail("R1")) == ["R1"]
expect outline(each("", mail("ann@x", "Hello", text_part("Lunch?")))) == ["no receipt"]
expect outline(forward("ann@x", "Fwd", shop_mail("R1", "1.005"))) == ["1/rejected"]
expect outline(forward("ann@x", "Fwd", shop_mail("R1")).replace("\n", "\r\n")) == ["1/R1"]

test "a chain is searched exactly to the limit, even past the parser's own" {
  depth = each(1, 2, 49, 50, 51, 101)
  var message = each(shop_mail("R1"), with_parts([multipart([text_part(receipt_body("R1"))])]))
  for _ in 0..depth { message = forward("ann@x", "Fwd", message) }

  expect outline(message, depth) == ["1/".repeat(depth) + "R1"]
  expect outline(message, depth - 1) == ["1/".repeat(depth) + "too deep"]
}

test "a message beyond --max-depth is reported with its chain" with scenarios {
  with_tool(() => {
    input = submission(forward("bob@x", "Mine", forward("ann@x", "Lunch", shop_mail("R1"))))
    expect run_command("--max-depth 2 -", input: input).exit_code == 0
    expect run_command("--max-depth 1 -", input: input) == CommandResult {
      exit_code: 3,
      stdout: """
        To check by hand:
          message 1, 2027-01-07 08:00:00 UTC: not searched: this message is deeper than --max-depth 1
            submitted by bob@x, "Mine"
            > attachment 1: message from ann@x, "Lunch"
            > attachment 1: message from shop@acme.example, "Your receipt"

        1 message, 0 receipts, 0 duplicates, 1 to check by hand

        """,
    }
  })
}

test "text files are read once, and other files are reported" {
  message = with_parts([
    "Content-Type: text/plain; name=r.txt\n\n{receipt_body("R1")}",
    base64_part("application/pdf; name=r.pdf", "%PDF"),
    "Content-Type: image/png\nContent-ID: <logo>\n\nPNG",
    "Content-Type: image/png\nContent-ID: <a>\nContent-Disposition: attachment\n\nPNG",
    "Content-Type: text/plain\nContent-Disposition: attachment; filename=n.txt\n\nhello",
    html_part("<img src=cid:logo><img src=cid:a>"),
  ])
  expect outline(message)
    == ["1:r.txt/R1", "2:r.pdf/application/pdf", "4:/image/png", "5:n.txt/no receipt"]
}

test "a receipt in either version of a message, or in both, is found once" {
  body = receipt_body("R1")
  (plain, rich) = each((body, body), ("See the HTML.", body), (body, "Total: 12.50"))
  expect outline(multipart([text_part(plain), html_part(rich)], "alternative")) == ["R1"]
}

test "if the two versions differ, the HTML counts" {
  versions = [text_part(receipt_body("R1")), html_part(receipt_body("R2"))]
  expect outline(multipart(versions, "alternative")) == ["R2"]
}

test "the HTML counts as it's shown, unless only the plain version has a receipt" with scenarios {
  reduced = "<p>Vendor: Acme</p><p>Date: 2027-01-04</p><p>Receipt number: 1</p>"
    + `<div style="display:none">Grand total: 99.00</div>`
    + "<table><tr><td>Total</td><td><s>$20.00</s> $15.00</td></tr></table>"
  ink = multipart([Slip { ..order, total: "20.00" }.part(), html_part(reduced)], "alternative")
  with_stub = multipart([lunch.part(), html_part("<p>Total: 12.50</p>")], "alternative")
  input = submission(mail("ann@example.com", "Ink", ink), jan(5))
    + submission(mail("bob@example.com", "Lunch", with_stub), jan(6))
  with_tool(() => {
    expect run_command("-", input: input) == CommandResult {
      stdout: """
        #  Message  Employee         Vendor       Date        Total  Number  Flag
        1        1  ann@example.com  Acme         2027-01-04  15.00  1
        2        2  bob@example.com  Corner Cafe  2027-01-04  12.50  R-1001

        2 messages, 2 receipts, 0 duplicates, 0 to check by hand

        """,
    }
  })
}

test "a long subject in HTML doesn't go on below" {
  subject = "word ".repeat(13)
  text = "From: a@x\nSubject: {subject}\n{receipt_body("R1").replace("Acme\n", "Acme\n\n")}"
  expect outline(html_part(text)) == ["inline/R1"]
}

test "only flowed text is rejoined" {
  body = receipt_body("R1 \n2")
  expect outline("Content-Type: text/plain; format=Flowed; DelSp=yes\n\n{body}") == ["R12"]
  expect outline("Content-Type: text/plain; format=flowed\n\n{body}") == ["R1 2"]
  expect outline(text_part(body)) == ["R1"]
}

test "a mail's signature isn't reported" {
  parts = [
    text_part(receipt_body("R1")),
    base64_part("application/pkcs7-signature", each("sig", "s".repeat(20_000))),
  ]
  expect outline(multipart(parts, "signed")) == ["R1"]
}

test "each text in a message has its own best version" {
  first = multipart([text_part(receipt_body("R1")), html_part("Hi")], "alternative")
  second = multipart([text_part("See the HTML."), html_part(receipt_body("R2"))], "alternative")
  expect outline(with_parts([first, second])) == ["R1", "R2"]
}

test "a message that's attached inside one version is searched" {
  rich = multipart([html_part("Here it is"), attached(shop_mail("R1"))])
  expect outline(multipart([text_part("Here it is"), rich], "alternative")) == ["1/R1"]
  expect outline(multipart([rich, html_part("Here it is")], "alternative")) == ["1/R1"]
}

test "a digest's messages are searched" {
  digest = multipart(["\n{shop_mail("R1")}", "\n{shop_mail("R2")}"], "digest")
  expect outline(mail("ann@x", "Claims", digest)) == ["1/R1", "2/R2"]
}

test "a digest's messages and an .eml file count toward --max-depth" with scenarios {
  till = mail("till@cafe.example", "Your receipt", lunch.part())
  saved =
    multipart([text_part("Here.\n"), base64_part("application/octet-stream; name=saved.EML", till)])
  passed_on = multipart([attached(mail("di@example.com", "Lunch", multipart([attached(till)])))])
  messages = [
    mail("bob@example.com", "Saved", saved),
    mail("cy@example.com", "Passed on", passed_on),
  ]
  digest = multipart(messages.map(message => "\n{message}"), "digest")
  input = submission(mail("ann@example.com", "Team", digest), jan(5))
  with_tool(() => {
    expect run_command("--max-depth 2 -", input: input) == CommandResult {
      exit_code: 3,
      stdout: """
        #  Message  Employee         Vendor       Date        Total  Number  Flag
        1        1  ann@example.com  Corner Cafe  2027-01-04  12.50  R-1001

        To check by hand:
          message 1, 2027-01-05 09:00:00 UTC: not searched: this message is deeper than --max-depth 2
            submitted by ann@example.com, "Team"
            > attachment 2: message from cy@example.com, "Passed on"
            > attachment 1: message from di@example.com, "Lunch"
            > attachment 1: message from till@cafe.example, "Your receipt"

        1 message, 1 receipt, 0 duplicates, 1 to check by hand

        """,
    }
  })
}

test "damage is reported, and what's left is still read" {
  whole = forward("ann@x", "Fwd", shop_mail("R1"))
  expect outline(whole.cut_last_text("--b").0) == ["damaged", "1/R1"]
  expect outline(base64_part("text/plain", receipt_body("R1")).replace("\n\n", "\n\n!"))
    == ["damaged", "R1"]
}

test "a damaged encoding of an attached message is reported" {
  part = base64_part("message/rfc822", shop_mail("R1")).replace("\n\n", "\n\n!")
  expect outline(with_parts([part])) == ["1/damaged", "1/R1"]
}

test "parts that nest too deeply for the parser are reported" {
  var part = text_part(receipt_body("R1"))
  for _ in 0..101 { part = multipart([part]) }
  expect outline(mail("ann@x", "Claim", part)) == ["1:/multipart/mixed"]
}

type Wrapping = plain | base64 | eml_file | text_eml_file | global
type Container = mixed | related | alternative | signed | report

type Tree {
  wrapping: Wrapping,
  first_line: FirstLine,
  inside: Container?,
  has_receipt: Bool,
  children: List<Tree>,
}

// Writes a tree as a message whose receipts are numbered by their paths.
fn write_tree(tree: Tree, path: Str) -> Text {
  var parts: List<Text> = [
    text_part(if tree.has_receipt { receipt_body("0/{path}") } else { "Hi" }),
  ]
  for index, child in tree.children {
    message = child.first_line.text + write_tree(child, "{path}{index + 1}/")
    part = match child.wrapping {
      :plain => attached(message)
      :base64 => base64_part("message/rfc822", message)
      :eml_file => base64_part("application/octet-stream; name=Fwd.EML", message)
      :text_eml_file => "Content-Type: text/plain; name=fwd.eml\n\n{message}"
      :global => "Content-Type: message/global\n\n{message}"
    }

    parts.push(if child.inside is some(kind) { multipart([part], kind.name) } else { part })
  }

  with_parts(parts)
}

fn expected_outline(tree: Tree, path: Str, levels_left: Int) -> List<Text> {
  if levels_left < 0 { return ["{path}too deep"] }
  if not tree.has_receipt and tree.children.is_empty() { return ["{path}no receipt"] }

  var lines: List<Text> = if tree.has_receipt { ["{path}0/{path}"] } else { [] }
  for index, child in tree.children {
    lines.append(expected_outline(child, "{path}{index + 1}/", levels_left - 1))
  }

  lines
}

test "every message in a tree is searched or reported" (tree: Tree) {
  limit = each(0, 1, 2, 100)
  expect outline(write_tree(tree, ""), limit) == expected_outline(tree, "", limit)
}

test "however a receipt is laid out and forwarded, it keeps its identity" (drawn: Drawn) {
  var found_at = List<(receipt.Identity, Int)>()
  for finding in findings_in(mail("ann@x", "Claim", drawn.part()), 3) {
    if finding.outcome is :receipt(found) {
      found_at.push((found.identity(), finding.place.steps().size - 1))
    } else {
      // Only a forwarder's summary, which has no receipt number, is left to check by hand.
      expect finding.outcome is :problem(:rejected(:missing([:number]), _, _))
    }
  }

  expect found_at == drawn.expected().map(due => (due.sale.identity(), due.chain.size))
}

pub const paid_receipt = "Receipt from Acme<br>Date paid: 2027-01-05<br>Receipt #R1<br>"

// Each finding, as its receipt's four fields, or as the field and the value that are in doubt.
pub fn readings_in(message: Str) -> List<Text> {
  findings_in(message, 0).map(finding => match finding.outcome {
    :receipt(found) => "{found.vendor}; {found.date}; {found.total}; {found.number}"
    :problem(:rejected(:doubtful(field, value), _, _)) => "{field.name} {value}?"
    else => "to check"
  })
}

test "Outlook's paragraphs inside a table's cells don't change a receipt" {
  page = each(
    "{paid_receipt}<table><tr><td>Qty<td>Total<tr><td>2<td>12.50<tr><td>Amount paid<td>12.50",
    "<table><tr><td>Vendor<td>Acme</table>Date: 1/5/27<br>Total: 12.50<br>Order #R1",
    "<table><tr><td>Subject:<td>Receipt #9<tr><td>Date:<td>6 Jan 2027<tr><td>From:<td>a@x</table>"
      + "{paid_receipt}Total: 12.50",
    "<table><tr><td>Welcome<td>Receipt #R1</table>Vendor: Acme<br>Date: 1/5/27<br>Total: 12.50",
    "<table><tr><td>Total: 12.50<br>Vendor: Acme<td>1 High St<br>Bath</table>{paid_receipt}",
    "<table><tr><td>Sold by<td>Acme<br>Bath</table>Date: 1/5/27<br>Total: 12.50<br>Order #R1",
  )
  cell = each("<td>", "<td><p class=MsoNormal>")
  expect readings_in(html_part(page.replace("<td>", cell))) == ["Acme; 2027-01-05; 1250; R1"]
}

test "a hidden element ends where a browser ends it" {
  page = each(
    `<div><p style="display:none">Preview</div>Total: 12.50`,
    "<table><tr><td hidden>x<tr><td>Total<td>12.50</table>",
  )
  expect readings_in(html_part("{paid_receipt}Amount: 10{page}")) == ["Acme; 2027-01-05; 1250; R1"]
}

test "a total that a style hides or strikes out isn't read" {
  style = each("text-decoration:line-through", "visibility:hidden", "display:\tnone")
  page = "{paid_receipt}<span style='{style}'>Total: 15</span><br>Amount paid: 12.50"
  expect readings_in(html_part(page)) == ["Acme; 2027-01-05; 1250; R1"]
}

test "a block's words don't run into the receipt's" {
  name = each("nav", "main", "aside", "figure", "form", "button")
  page = "Total: 12.50<br>{paid_receipt.trim_suffix("<br>")}<{name}>Help</{name}>"
  expect readings_in(html_part(page)) == ["Acme; 2027-01-05; 1250; R1"]
}

const paid_lines = "Receipt from Acme\nDate paid: 2027-01-05\nReceipt #R1\nTotal: 12.50\n"

test "a receipt doesn't take the date of a header that's double-spaced, or in French" {
  header = each(
    "From: Acme <shop@x>\n\nDate: Wed, Jan 6, 2027 at 10:15 AM\n\nSubject: Hi\n\nTo: ann@x\n\n",
    "Sujet : Hi\nDate : Wed, 6 Jan 2027 10:15:00 +0100\nDe : Acme <shop@x>\nPour : ann@x\n\n",
    "Von: Acme <shop@x>\nDate: Mi., 6. Jan. 2027 um 10:15 Uhr\nSubject: Hi\nTo: <ann@x>\n\n",
  )
  expect readings_in(text_part(header + paid_lines)) == ["Acme; 2027-01-05; 1250; R1"]
}

test "a flowed forward and a German one in Latin-1 give the same receipt" with scenarios {
  quoted = "Content-Type: text/plain; charset=utf-8; format=flowed\n\n"
    + "Please pay this.\n\nBegin forwarded message:\n\n"
    + "> From: till@cafe.example\n> Subject: Your receipt\n> Date: 5 January 2027\n>\n"
    + "> Receipt from Café \n> Müller\n> Date paid: 2027-01-04\n> Receipt #R-7\n> Total: $1,234.50\n"
  german = "Content-Type: text/plain; charset=iso-8859-1\n"
    + "Content-Transfer-Encoding: quoted-printable\n\n"
    + "Von: till@cafe.example\nGesendet: 5. Januar 2027\nAn: bob@example.com\nBetreff: Beleg\n\n"
    + "Merchant: CAF=C9 M=DCLLER\nDate: 04.01.2027\nInvoice no. r7\nTotal: 1.234,5 EUR\n"
  input = submission(mail("ann@example.com", "Lunch", quoted), jan(5))
    + submission(mail("bob@example.com", "Dinner", german), jan(6))
  with_tool(() => {
    expect run_command("-", input: input) == CommandResult {
      exit_code: 1,
      stdout: """
        #  Message  Employee         Vendor       Date          Total  Number  Flag
        1        1  ann@example.com  Café Müller  2027-01-04  1234.50  R-7     original
        2        2  bob@example.com  CAFÉ MÜLLER  2027-01-04  1234.50  r7      DUPLICATE of #1

        Claimed 2 times: Café Müller, 2027-01-04, 1234.50, number R-7
          original #1: message 1, 2027-01-05 09:00:00 UTC
            submitted by ann@example.com, "Lunch"
            > inline: message from till@cafe.example, "Your receipt"
          duplicate #2: message 2, 2027-01-06 09:00:00 UTC
            submitted by bob@example.com, "Dinner"
            > inline: message from till@cafe.example, "Beleg"

        2 messages, 2 receipts, 1 duplicate, 0 to check by hand

        """,
    }
  })
}

test "a note below the end of a forward isn't part of its receipt" {
  text = "From: shop@x\n\n{paid_lines}\n----- End forwarded message -----\n\nStore: Downtown\n"
  expect readings_in(text_part(text)) == ["Acme; 2027-01-05; 1250; R1"]
}

test "a link or a picture after the vendor isn't part of its name" {
  extra = each(
    "(https://acme.example/?u=1)",
    "( https://acme.example )",
    "[https://acme.example/]",
    "<HTTPS://acme.example>",
    "[mailto:shop@x]",
    "[image: logo]",
    "[cid:image001.png@01D]",
  )
  expect readings_in(text_part(paid_lines.replace("Acme", "Acme {extra}")))
    == ["Acme; 2027-01-05; 1250; R1"]
}

test "a sentence after the vendor isn't part of its name" {
  rest = each(". We hope to see you\nagain.", "! Your order is below.", ", we hope you enjoy it")
  text = paid_lines.replace("Receipt from Acme", "Thank you for shopping at Acme{rest}")
  expect readings_in(text_part(text)) == ["Acme; 2027-01-05; 1250; R1"]
}

test "a signed mail's texts each have their own best version" {
  first = multipart([text_part(receipt_body("R1")), html_part("Hi")], "alternative")
  second = multipart([text_part("See the HTML."), html_part(receipt_body("R2"))], "alternative")
  signature = base64_part("application/pgp-signature", "sig")
  expect outline(multipart([multipart([first, second]), signature], "signed")) == ["R1", "R2"]
}

// A text that's either a receipt, or several texts. It may have a version that's only a stub.
data DrawnText { container: Container, is_html: Bool, stub: Stub?, texts: List<DrawnText> }
data Stub { is_html: Bool, is_first: Bool }

fn DrawnText.part(self, number: Str, edit numbers: List<Text>) -> Text {
  var parts = List<Text>()
  for at, text in @texts { parts.push(text.part("{number}.{at}", edit numbers)) }
  if parts.is_empty() { numbers.push(number) }

  part = if not parts.is_empty() {
    multipart(parts, if @container is :alternative { "parallel" } else { @container.name })
  } else if @is_html {
    html_part(receipt_body(number))
  } else {
    text_part(receipt_body(number))
  }

  stub = @stub else return part
  other = if stub.is_html { html_part("Hi") } else { text_part("Hi") }
  multipart(if stub.is_first { [other, part] } else { [part, other] }, "alternative")
}

test "each receipt is found once, however texts and their versions nest" (text: DrawnText) {
  var numbers = List<Text>()
  message = text.part("1", edit numbers)

  // The parser lists a multipart/related's later texts as files, which are read after the others.
  found = outline(message).map(line => copy (line.cut_last('/').1 else line))
  expect found.filter(number => number != "no receipt").sorted() == numbers.sorted()
}

test "a garbled receipt is reported, unless it's only in a version that doesn't count" {
  garbled = receipt_body("R\u{fffd}1")
  versions = [text_part(garbled), html_part(receipt_body("R1"))]
  expect outline(multipart(versions, "alternative")) == ["R1"]
  expect outline(base64_part("text/plain; name=r.txt", garbled))
    == ["1:r.txt/R\u{fffd}1", "1:r.txt/damaged"]
}

test "an inline photo that no text shows is reported" {
  photo = "Content-Type: image/jpeg\nContent-Disposition: inline; filename=IMG_1.jpg\n"
    + "Content-ID: <a@phone>\n\nJPEG"
  expect outline(with_parts([text_part(receipt_body("R1")), photo]))
    == ["R1", "1:IMG_1.jpg/image/jpeg"]
}

data Picture { has_id: Bool, is_attachment: Bool, is_shown: Bool }

test "a small picture is reported unless it's inline and the message's HTML shows it" (
  pictures: List<Picture>,
) {
  (open, close) =
    each((`<img src="cid:`, `">`), ("<img src=CID:", ">"), ("<p style='background:url(cid:", ")'>"))
  mark = each("@", "%40")
  var page = receipt_body("R1"), parts = List<Text>(), expected: List<Text> = ["R1"]
  for at, picture in pictures {
    // Each ID begins with all the earlier ones.
    domain = "x".repeat(at + 1)
    id = if picture.has_id { "Content-ID: <p@{domain}>\n" } else { "" }
    disposition = if picture.is_attachment { "attachment" } else { "inline" }
    parts.push("Content-Type: image/png\nContent-Disposition: {disposition}\n{id}\nPNG")
    if picture.is_shown { page.add("{open}p{mark}{domain}{close}") }
    if picture.is_attachment or not (picture.has_id and picture.is_shown) {
      expected.push("{at + 1}:/image/png")
    }
  }

  expect outline(multipart([html_part(page)] + parts, "related")) == expected
}

test "a pasted picture is reported if it has 20,000 bytes once it's decoded" {
  size = each(19_999, 20_000)
  picture = "Content-ID: <a>\n" + each(
    base64_part("image/png; name=shot.png", "x".repeat(size)),
    "Content-Type: image/png; name=shot.png\n\n{"x".repeat(size)}",
  )
  page = html_part(receipt_body("R1") + `<img src="cid:a">`)
  expected: List<Text> = if size == 20_000 { ["R1", "1:shot.png/image/png"] } else { ["R1"] }
  expect outline(multipart([page, picture], "related")) == expected
  expect outline(multipart([text_part("Hi"), multipart([page, picture], "related")], "alternative"))
    == expected
}

test "a total is found in the middle of a row" {
  row = each("<td>2 items<td>Total<td>$12.50", "<td>Date<td>1/5/27<td>Total:<td>$<td>12.50")
  cell = each("<td>", "<td><p>")
  page = "{paid_receipt}<table><tr>{row.replace("<td>", cell)}</table>Amount paid: 20"
  expect readings_in(html_part(page)) == ["Acme; 2027-01-05; 1250; R1"]
}

fn encoded_shop_mail() -> Text {
  mail("till@x", "Receipt", base64_part("text/plain", receipt_body("R1")))
}

test "an attached message's encoded receipt is found below a blank line or a >From line" {
  part = each(
    attached("\n" + encoded_shop_mail()),
    base64_part(
      "application/octet-stream; name=a.eml",
      ">From till@x Mon Jan  4 09:00:00 2027\n" + encoded_shop_mail(),
    ),
  )
  expect outline(with_parts([part])) == ["1/R1"]
}

test "a first line is only skipped above a header that has a Content- field" {
  expect outline(with_parts([attached("\n" + receipt_body("R1"))])) == ["1/R1"]
  expect outline(with_parts([attached("\nFrom: a@x\nSubject: S\n\n{receipt_body("R1")}")]))
    == ["1/inline/R1"]
  expect outline(with_parts([attached("\n\n" + encoded_shop_mail())])) == ["1/no receipt"]
  expect outline(with_parts([attached("\n" + encoded_shop_mail().replace("Content", "cONTENT"))]))
    == ["1/R1"]
}

test "a skipped first line doesn't hide another stray line" {
  skipped = ">From till@x\n" + encoded_shop_mail()
  stray = "Subject: a\nb\n"
  expect outline(stray + with_parts([attached(skipped)])) == ["damaged", "1/R1"]
  expect outline(with_parts([attached(skipped.replace("Subject:", "{stray}To:"))]))
    == ["1/damaged", "1/R1"]
}

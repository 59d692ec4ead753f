// These tests run the real main on a simulated machine.

import time
import server/scenarios { CommandResult, run_command }
import ./code
import ./drawn_mail { Drawn, Expected, Sale }
import ./printed { PrintedGroup, read_back }
import ./sample_mail {
  Slip, attached, base64_part, below_note, cab, entered_file, feb, forward, html_part, jan, lunch,
  mail, multipart, note, order, pdf, receipt_body, shop_mail, submission, terms, terms_row,
  text_part,
}

const example_mailbox: [u8] = embed "../example/claims.mbox"
const example_report: [u8] = embed "../example/report.txt"

pub fn with_tool(scene: fn()) {
  files: [(Str, [u8])] = [("claims.mbox", example_mailbox)]
  scenarios.run(main, autostart: false, files: files, scene)
}

pub fn run_entered(rows: Str, input: Str, options: Str = "") -> CommandResult {
  scenarios.write_file("entered.csv", entered_file(rows))
  run_command("{options} --entered entered.csv -", input: input)
}

test "the example's report" with scenarios {
  with_tool(() => {
    expected = CommandResult { exit_code: 1, stdout: example_report.utf8_lossy() }
    expect run_command("claims.mbox") == expected
    expect run_command("-", input: example_mailbox) == expected
  })
}

test "a mailbox with nothing wrong exits with 0" with scenarios {
  with_tool(() => {
    expect run_command("-")
      == CommandResult { stdout: "0 messages, 0 receipts, 0 duplicates, 0 to check by hand\n" }
    expect run_command(
      "-",
      input: submission(shop_mail("R1")) + submission(shop_mail("R2")),
    ).exit_code == 0
  })
}

test "a message beyond --max-depth is reported with its chain" with scenarios {
  with_tool(() => {
    input = submission(forward("bob@x", "Mine", forward("ann@x", "Lunch", shop_mail("R1"))))
    expect run_command("--max-depth 2 -", input: input).exit_code == 0
    expect run_command("--max-depth 1 -", input: input) == CommandResult {
      exit_code: 3,
      stdout: """
        To check by hand:
          message 1, 2027-01-07 08:00:00 UTC: not searched: this message is deeper than --max-depth 1
            submitted by bob@x, "Mine"
            > attachment 1: message from ann@x, "Lunch"
            > attachment 1: message from shop@acme.example, "Your receipt"

        1 message, 0 receipts, 0 duplicates, 1 to check by hand

        """,
    }
  })
}

test "--day-first decides an ambiguous date" with scenarios {
  with_tool(() => {
    input = submission(shop_mail("R1").replace("2027-01-05", "03/04/2027"))
    expect run_command("-", input: input).stdout.contains("2027-03-04")
    expect run_command("--day-first -", input: input).stdout.contains("2027-04-03")
  })
}

test "mail can't add lines or escape codes to the report" with scenarios {
  with_tool(() => {
    body = receipt_body("R1").replace("Acme", "Ac\u{1b}me")
    message = mail("a\u{1b}@x", "=?utf-8?Q?a=0Aforged=1B?=", text_part(body))
    input = submission(message).repeat(2) + submission(message.replace("12.50", "1\u{1b}"))
    output = run_command("-", input: input).stdout
    expect output.contains("1 duplicate, 1 to check")
    expect not output.contains("\u{1b}") and not output.contains("\nforged")
  })
}

test "a folder's own data is skipped, but only at the start" with scenarios {
  with_tool(() => {
    header = "X-IMAP: 1 2\n"
    input = submission(header + "Subject: FOLDER INTERNAL DATA\n\n")
      + submission(header + shop_mail("R1"))
    expect run_command("-", input: input).stdout
      .ends_with("1 message, 1 receipt, 0 duplicates, 0 to check by hand\n")
  })
}

test "errors exit with 2 and print no report" with scenarios {
  with_tool(() => {
    expect run_command("none")
      == CommandResult { exit_code: 2, stderr: "receipts: none: no such file or folder\n" }
    expect run_command("-", input: "hello\n") == CommandResult {
      exit_code: 2,
      stderr: "receipts: -: this isn't an mbox file, since it doesn't begin with a From line\n",
    }

    expect run_command("").exit_code == 2
    expect run_command("--max-depth -1 claims.mbox").exit_code == 2
  })
}

test "--help describes --since" with scenarios {
  with_tool(() => { expect run_command("--help").stdout.contains("--since DATE") })
}

type Few = Int where 0 <= it <= 2

// A submission, with the hours that its Received field, separator line and Date field give.
type Submitted { employee: Few, received: Few?, stored: Few, sent: Few?, content: Drawn }
type Submissions = List<Submitted> where it.size <= 4

fn Submitted.text(self) -> Text {
  received = @received.map(hour => "Received: by mx; 7 Jan 2027 0{hour + 1}:00 +0100\n") else ""
  sent = @sent.map(hour => "Date: 7 Jan 2027 0{hour}:00 +0000\n") else ""
  message = mail("Someone <e{@employee}@x>", "Claim", @content.part())
  submission(received + sent + message, jan(7, "0{@stored}:00:00"))
}

// One sale, and four that each differ from it in one field.
fn similar_sales() -> List<Sale> {
  (some(date), some(next_day)) =
    (time.Date.of(2027, 1, 5), time.Date.of(2027, 1, 6)) else panic("those are dates")
  sale = Sale { shop: :cafe, date, total: 123_450, number: 7 }
  [
    sale,
    Sale { ..sale, shop: :acme },
    Sale { ..sale, date: next_day },
    Sale { ..sale, total: 123_405 },
    Sale { ..sale, number: 70 },
  ]
}

// A receipt that the report should list. `turn` sorts them by when they were submitted.
type Listed {
  row: Int,
  message: Int,
  employee: Text,
  hour: Int,
  turn: (Int, Int, Int),
  due: Expected,
}

fn listed_in(submissions: [Submitted]) -> List<Listed> {
  var all = List<Listed>()
  for at, submitted in submissions {
    hour = submitted.received else submitted.stored
    for due in submitted.content.expected() {
      row = all.size + 1
      turn: (Int, Int, Int) = (hour, submitted.sent.map(sent => Int(sent)) else 99, row)
      all.push(Listed {
        row,
        message: at + 1,
        employee: "e{submitted.employee}@x",
        hour,
        turn,
        due,
      })
    }
  }

  all
}

// The vendor, date, total and number, as they should be printed.
fn Listed.fields(self) -> List<Text> {
  (sale, is_retyped) = (@due.sale, @due.style.is_retyped)
  [
    if is_retyped { sale.shop.retyped } else { sale.shop.title },
    "{sale.date}",
    "{sale.total / 100}.{(sale.total % 100).zero_pad(2)}",
    if is_retyped { "r{sale.number}" } else { "R-{sale.number}" },
  ]
}

fn Listed.heading(self) -> Text { "message {@message}, 2027-01-07 0{@hour}:00:00 UTC" }

fn Listed.chain(self) -> Text {
  "    submitted by {@employee}, \"Claim\"\n" + @due.chain.map(line => "    {line}\n").join("")
}

fn Listed.in_group(self, role: Str) -> Text { "  {role} #{@row}: {@heading()}\n{@chain()}" }

// Its entry on the hand list, if it's like one of the `higher` rows.
fn Listed.near_match(self, higher: [Listed]) -> Text? {
  mine = @due.sale
  for other in higher {
    theirs = other.due.sale
    fields = [
      ("vendor", mine.shop != theirs.shop),
      ("date", mine.date != theirs.date),
      ("total", mine.total != theirs.total),
    ]
    if mine.number == theirs.number and fields.filter(field => field.1) is [(name, _)] {
      return "  {@heading()}: #{@row} is like #{other.row}, but for its {name}\n{@chain()}"
    }
  }

  none
}

test "the report gives each receipt's employee, flag and chain" (drawn: Submissions)
    with scenarios {
  var submissions = copy drawn
  for edit submitted in submissions { submitted.content.choose_from(similar_sales()) }

  all = listed_in(submissions)
  var rows = List<List<Text>>()
  var groups = List<PrintedGroup>()
  var near = List<Text>()
  var duplicate_count = 0
  for listed in all {
    copies = all.filter(other => other.due.sale == listed.due.sale)
    original = copies.min_by(other => other.turn) else panic("it's a copy of itself")
    var row = ["{listed.row}", "{listed.message}", listed.employee] + listed.fields()
    if original.row != listed.row {
      row.push("DUPLICATE of #{original.row}")
      duplicate_count += 1
    } else if copies.size > 1 {
      row.push("original")
      fields = listed.fields()
      title = "Claimed {copies.size} times: {fields[..3].join(", ")}, number {fields[3]}"
      others =
        copies.filter(other => other.row != listed.row).map(other => other.in_group("duplicate"))
      groups.push(PrintedGroup { title, copies: [listed.in_group("original")] + others })
    }

    rows.push(row)
    if original.row == listed.row and listed.near_match(all[..listed.row - 1]) is some(entry) {
      near.push(entry)
    }
  }

  with_tool(() => {
    ran = run_command("-", input: submissions.map(submitted => submitted.text()).join(""))
    printed = read_back(ran.stdout)
    expect printed.rows == rows
    expect printed.groups == groups
    expect printed.entries.last_items(near.size) == near
    expect printed.entries.count(entry => entry.contains(" is like ")) == near.size

    counts = printed.summary.split_text(", ").map(count => count.cut(' ').0.to_int())
    expect counts[..3] == [some(submissions.size), some(all.size), some(duplicate_count)]
    expect counts[3] == some(printed.entries.count(entry => entry.starts_with("  message ")))
    expect ran.exit_code
      == if duplicate_count > 0 { 1 } else if counts[3] == some(0) { 0 } else { 3 }
  })
}

test "each kind of problem is explained, with its place" with scenarios {
  with_tool(() => {
    body = receipt_body("R1")
    message = multipart([
      text_part(
        "Total: 5\n> {body.replace("\n", "\n> ")}Total: 6\n{body.replace("01-05", "02-30")}"
      ),
      pdf("%PDF", "r.pdf"),
      "Content-Type: image/png\n\nPNG",
      attached(base64_part("text/plain", "Hello") + "!"),
      attached(mail("bob@x", "Hi", text_part("Lunch?"))),
    ])
    printed = run_command("-", input: submission(message, Moment.epoch(), "ann@x"))
    expect printed.exit_code == 3
    expect printed.stdout == """
      To check by hand:
        message 1, undated: receipt rejected: it has no vendor, no date, no receipt number [xca51775197bf]
          submitted by ann@x, ""
        message 1, undated: receipt rejected: it gives the total as both "12.50" and "6" [xbb317c014731]
          submitted by ann@x, ""
        message 1, undated: receipt rejected: "2027-02-30" can't be read as a date [xca324b660940]
          submitted by ann@x, ""
        message 1, undated: not searched: can't read application/pdf [x315d429b7714]
          submitted by ann@x, ""
          > attachment 1: file "r.pdf"
        message 1, undated: not searched: can't read image/png [x796120837694]
          submitted by ann@x, ""
          > attachment 2: unnamed file
        message 1, undated: damaged, so a receipt may be missing or wrong: a part's Base64, quoted-printable or uuencode is damaged
          submitted by ann@x, ""
          > attachment 3: message from (unknown sender), ""
        message 1, undated: no receipt found [xad30f2b8709a]
          submitted by ann@x, ""
          > attachment 4: message from bob@x, "Hi"

      1 message, 0 receipts, 0 duplicates, 7 to check by hand

      """
  })
}

test "a false Content-Length can't hide the next claim" with scenarios {
  with_tool(() => {
    next = submission(shop_mail("R1"))
    length = "Hi\n\n{next}".size - 1
    input = submission("From: eve@x\nContent-Length: {length}\n\nHi\n") + next
    expect run_command("-", input: input).stdout
      .ends_with("2 messages, 1 receipt, 0 duplicates, 1 to check by hand\n")
  })
}

test "a doubtful total is explained" with scenarios {
  with_tool(() => {
    input = submission(shop_mail("R1", "12.50 Visa").replace("Total:", "Total"))
    expect run_command("-", input: input).stdout
      .contains(`receipt rejected: it isn't clear that "12.50 Visa" is the total`)
  })
}

test "a receipt that was cut short or garbled is reported as damaged" with scenarios {
  (whole, _) = multipart([text_part(receipt_body("R1", "12.55"))]).cut_text("12.55")
  input = each(
    submission(forward("ann@x", "Fwd", mail("shop@x", "Receipt", whole + "12.5"))),
    submission(shop_mail("R1", "12.55")).trim_suffix("5\n\n"),
    submission(
      "Content-Type: text/plain; charset=utf-8\nContent-Transfer-Encoding: quoted-printable\n\n"
        + receipt_body("R1").replace("Acme", "Caf=E9")
    ),
  )
  with_tool(() => {
    printed = run_command("-", input: input)
    expect printed.exit_code == 3 and printed.stdout.contains("damaged")
  })
}

// Whether a mailbox's report asks for a check, or else lists its one receipt as it was written.
fn is_right_or_reported(input: [u8]) -> Bool {
  printed = run_command("-", input: input)
  printed.exit_code == 3
    or (printed.exit_code == 0
      and read_back(printed.stdout).rows[0][3..] == ["Acme", "2027-01-05", "1234.56", "R123"])
}

type Harm = cut_mailbox | cut_attached | bad_byte

test "damage anywhere in a receipt never changes it in silence" (
  harm: Harm,
  depth: Few,
  is_encoded: Bool,
  from_end: u8,
) with scenarios {
  body = receipt_body("R123", "1234.56")
  at = body.size - 1 - Int(from_end) % body.size
  marked = "{body[..at]}~{body[at..]}"
  var message = text_part(marked)
  if harm is :cut_attached { message = multipart([message]).cut('~').0 }

  for _ in 0..depth {
    is_base64 = is_encoded and harm is :cut_attached
    message = multipart([
      if is_base64 { base64_part("message/rfc822", message) } else { attached(message) },
    ])
  }

  (before, after) = submission(message).cut('~')
  input = if harm is :bad_byte {
    concat([before, [0xe9], after else ""])
  } else {
    copy before.bytes
  }

  with_tool(() => { expect is_right_or_reported(input) })
}

test "a first claim that poses as the folder's own data is still read" with scenarios {
  with_tool(() => {
    input = submission("X-IMAP: 1 2\n" + shop_mail("R1")) + submission(shop_mail("R1"))
    expect run_command("-", input: input).exit_code == 1
  })
}

test "no bookkeeping field hides a claim, wherever it is in the mailbox" (drawn: List<(u8, Bool)>)
    with scenarios {
  fields = [
    "X-IMAP: 1 2",
    "X-IMAPbase: 1 2",
    "X-Status: D",
    "X-Mozilla-Status: 0008",
    "X-IMAP: 1 2\nSubject: DON'T DELETE THIS MESSAGE -- FOLDER INTERNAL DATA",
  ]
  messages = drawn.map(((field, is_bad)) => {
    submission("{fields[field % 5]}\n" + shop_mail("R1", if is_bad { "1.005" } else { "1" }))
  })

  bad_count = drawn.count(((_, is_bad)) => is_bad)
  with_tool(() => {
    summary = read_back(run_command("-", input: messages.join("")).stdout).summary
    expect summary.contains(", {drawn.size - bad_count} receipt")
    expect summary.ends_with(", {bad_count} to check by hand")
  })
}

test "a receipt that a note or a wrapped vendor changed is listed as a near match" with scenarios {
  cafe = lunch.text()
  bodies: List<Text> = [
    cafe,
    "Lunch with a client.\nGrand total: 40.00\n\n{cafe}",
    cafe.replace(" Cafe", "\nCafe").replace("R-1001", "r1001"),
    cafe.replace("1001", "1002"),
    cafe.replace("Corner Cafe", "City Cabs").replace("01-04", "01-06"),
    "Any news?\n",
  ]
  with_tool(() => {
    input = bodies.map(body => submission(mail("ann@x", "Claim", text_part(body)))).join("")
    expect run_command("-", input: input) == CommandResult {
      exit_code: 3,
      stdout: """
        #  Message  Employee  Vendor       Date        Total  Number  Flag
        1        1  ann@x     Corner Cafe  2027-01-04  12.50  R-1001
        2        2  ann@x     Corner Cafe  2027-01-04  40.00  R-1001
        3        3  ann@x     Corner       2027-01-04  12.50  r1001
        4        4  ann@x     Corner Cafe  2027-01-04  12.50  R-1002
        5        5  ann@x     City Cabs    2027-01-06  12.50  R-1001

        To check by hand:
          message 6, 2027-01-07 08:00:00 UTC: no receipt found [xeb2cb8e81ae3]
            submitted by ann@x, "Claim"
          message 2, 2027-01-07 08:00:00 UTC: #2 is like #1, but for its total
            submitted by ann@x, "Claim"
          message 3, 2027-01-07 08:00:00 UTC: #3 is like #1, but for its vendor
            submitted by ann@x, "Claim"

        6 messages, 5 receipts, 0 duplicates, 3 to check by hand

        """,
    }
  })
}

test "a receipt that's rejected is on the hand list, wherever it sits" with scenarios {
  good = receipt_body("R1")
  (body, reason) = each(
    (
      good.replace("Total:", "Amount:") + "Total with tip: 48.00\n",
      `it gives the total as both "12.50" and "48.00"`,
    ),
    (
      "Store: City Cabs\nInvoice no. 77\nAmount paid: 31.00\n\n{good}",
      `it gives the total as both "31.00" and "12.50"`,
    ),
    (good.replace("2027-01-05", "Jan 5, 1030 hrs"), `"Jan 5, 1030 hrs" can't be read as a date`),
  )
  part = each(
    text_part(body),
    text_part("{good.replace("R1", "R3")}\nFrom: shop@x\nSubject: Receipt\n\n{body}"),
    multipart([text_part(each(body, "See the HTML.")), html_part(body)], "alternative"),
    base64_part("text/plain; name=r.txt", body),
    attached("\n" + base64_part("text/plain", body)),
  )
  with_tool(() => {
    message = mail("ann@x", "Claim", multipart([text_part(receipt_body("R2")), part]))
    printed = run_command("-", input: submission(message))
    expect printed.exit_code == 3
    tag = code.of_bytes(body.words().list().join(" "))
    expect printed.stdout.contains("UTC: receipt rejected: {reason} [{tag}]\n")
    expect printed.stdout.ends_with(" 0 duplicates, 1 to check by hand\n")
  })
}

// Each line is a paragraph.
fn Slip.page(self) -> Text {
  html_part(@text().lines().map(line => "<p>{line}</p>").join(""))
}

test "a total with a tag between two digits is in doubt" with scenarios {
  raised =
    Slip { ..order, number: "1", total: `$12<span style="vertical-align:super">50</span>` }.page()
  tiny = Slip { ..order, number: "2", total: `$<span style="font-size:0">9</span>12.50` }.page()
  versions = multipart(
    [
      Slip { ..order, number: "3" }.part(),
      Slip { ..order, number: "3", total: "$12<small>50</small>" }.page(),
    ],
    "alternative",
  )
  bold = Slip { ..order, number: "10<wbr>04", total: "$<b>12</b>.50" }.page()
  input = submission(mail("ann@example.com", "Ink", raised), jan(5))
    + submission(mail("bob@example.com", "Pens", tiny), jan(6))
    + submission(mail("cy@example.com", "Paper", versions), jan(7))
    + submission(mail("di@example.com", "Tape", bold), jan(8))
  with_tool(() => {
    expect run_command("-", input: input) == CommandResult {
      exit_code: 3,
      stdout: """
        #  Message  Employee        Vendor  Date        Total  Number  Flag
        1        3  cy@example.com  Acme    2027-01-04  12.50  3
        2        4  di@example.com  Acme    2027-01-04  12.50  1004

        To check by hand:
          message 1, 2027-01-05 09:00:00 UTC: receipt rejected: it isn't clear that "$1250" is the total [x6e8be1351fd0]
            submitted by ann@example.com, "Ink"
          message 2, 2027-01-06 09:00:00 UTC: receipt rejected: it isn't clear that "$912.50" is the total [xcf15e4512147]
            submitted by bob@example.com, "Pens"

        4 messages, 2 receipts, 0 duplicates, 2 to check by hand

        """,
    }
  })
}

// A table with one row, which has a cell of labels and a cell of values.
fn stacked(labels: Str, values: Str) -> Text {
  "<table><tr><td>{labels.replace(", ", "<br>")}</td><td>{values.replace(", ", "<br>")}</td></tr></table>"
}

// Ann, Bob, Cy and Di each send one of `parts`, from January 5 to 8.
fn four_orders(parts: [Text; 4]) -> Text {
  submission(mail("ann@example.com", "Order", parts[0]), jan(5))
    + submission(mail("bob@example.com", "Order", parts[1]), jan(6))
    + submission(mail("cy@example.com", "Order", parts[2]), jan(7))
    + submission(mail("di@example.com", "Order", parts[3]), jan(8))
}

test "a label that's stacked beside stacked values is in doubt" with scenarios {
  page = order.page()
  (number, total) = ("<p>Receipt number: 1</p>", "<p>Total: 12.50</p>")
  input = four_orders([
    page.replace(total, stacked("Subtotal, Discount, Total", "$50.00, -$10.00, $40.00")),
    Slip { ..order, number: "2" }.page()
      .replace(total, stacked("Subtotal, Delivery, Tax, Total", "$20.00, Free, $2.00, $22.00")),
    page.replace(number, stacked("Customer no.:, Invoice no.:", "5001, 77")),
    Slip { ..order, number: "4" }.page().replace(total, stacked("Thank you, Total", "$9.00")),
  ])
  with_tool(() => {
    expect run_command("-", input: input) == CommandResult {
      exit_code: 3,
      stdout: """
        #  Message  Employee        Vendor  Date        Total  Number  Flag
        1        4  di@example.com  Acme    2027-01-04   9.00  4

        To check by hand:
          message 1, 2027-01-05 09:00:00 UTC: receipt rejected: it isn't clear that "$50.00" is the total [xe31d2b3d09f3]
            submitted by ann@example.com, "Order"
          message 2, 2027-01-06 09:00:00 UTC: receipt rejected: it isn't clear that "$20.00" is the total [xc7171c860db9]
            submitted by bob@example.com, "Order"
          message 3, 2027-01-07 09:00:00 UTC: receipt rejected: it isn't clear that "5001" is the receipt number [x5a22fb3795a0]
            submitted by cy@example.com, "Order"

        4 messages, 1 receipt, 0 duplicates, 3 to check by hand

        """,
    }
  })
}

// Its plain text, with a line for each of `cells` in place of its total.
fn Slip.ending_in(self, cells: Str) -> Text {
  @part().replace("Total: {@total}", cells.replace(", ", "\n"))
}

test "a total below its label is in doubt above any amount" with scenarios {
  input = four_orders([
    order.ending_in("Subtotal, Discount, Total, $50.00, -$10.00, $40.00"),
    Slip { ..order, number: "2" }.ending_in("Subtotal, Tax, Total, $10, $2, $12"),
    Slip { ..order, number: "3" }.ending_in("Room, Room, Total, $20.00, $20.00, $40.00"),
    Slip { ..order, number: "4" }.ending_in("Total, $9.00, Thank you"),
  ])
  with_tool(() => {
    expect run_command("-", input: input) == CommandResult {
      exit_code: 3,
      stdout: """
        #  Message  Employee        Vendor  Date        Total  Number  Flag
        1        4  di@example.com  Acme    2027-01-04   9.00  4

        To check by hand:
          message 1, 2027-01-05 09:00:00 UTC: receipt rejected: it isn't clear that "$50.00" is the total [xe31d2b3d09f3]
            submitted by ann@example.com, "Order"
          message 2, 2027-01-06 09:00:00 UTC: receipt rejected: it isn't clear that "$10" is the total [xc44d38ca46ef]
            submitted by bob@example.com, "Order"
          message 3, 2027-01-07 09:00:00 UTC: receipt rejected: it isn't clear that "$20.00" is the total [x4e2538708bce]
            submitted by cy@example.com, "Order"

        4 messages, 1 receipt, 0 duplicates, 3 to check by hand

        """,
    }
  })
}

test "a mail program's own fields don't change a message's code" with scenarios {
  opened = "From: ann@example.com\n"
    + "Status: RO\nx-mozilla-status: 0001\nX-Keywords: claims\n january\nContent-Length: 16\n"
    + "Lines: 1\nSubject: Cab\n{text_part("You paid $31.00\n", has_charset: false)}"
  paid = text_part("Parking was $4.00\nStatus: paid\n", has_charset: false)
  labelled = "X-Gmail-Labels: Inbox,Opened\nX-UID: 7\n{paid}"
  input = submission(opened, jan(5))
    + submission(mail("bob@example.com", "Cab", cab.part()), feb(2))
    + submission(mail("cy@example.com", "Parking", "X-Status: A\n{paid}"), feb(3))
    + submission(mail("cy@example.com", "Parking", labelled), feb(4))
    + submission(mail("cy@example.com", "Parking", paid.replace("paid", "open")), feb(5))
  rows = "x6388d337fd08,City Cabs,2027-01-04,31.00,77\n"
  with_tool(() => {
    expect run_entered(rows, input, "--since 2027-02-01") == CommandResult {
      exit_code: 1,
      stdout: """
        #  Message  Employee         Vendor     Date        Total  Number  Flag
        2        2  bob@example.com  City Cabs  2027-01-04  31.00  77      DUPLICATE of #1

        Claimed 2 times: City Cabs, 2027-01-04, 31.00, number 77
          original #1: message 1, 2027-01-05 09:00:00 UTC
            submitted by ann@example.com, "Cab"
          duplicate #2: message 2, 2027-02-02 09:00:00 UTC
            submitted by bob@example.com, "Cab"

        To check by hand:
          message 3, 2027-02-03 09:00:00 UTC: no receipt found [xf0f60ed13952]
            submitted by cy@example.com, "Parking"
          message 4, 2027-02-04 09:00:00 UTC: no receipt found [xf0f60ed13952] same as in message 3
            submitted by cy@example.com, "Parking"
          message 5, 2027-02-05 09:00:00 UTC: no receipt found [x77aa66da1ac1]
            submitted by cy@example.com, "Parking"

        4 messages, 1 receipt, 1 duplicate, 3 to check by hand, 1 older message

        """,
    }
  })
}

// What mail programs add to the messages that they store.
const stored_fields: List<Text> = [
  "Status: RO",
  "X-Status: D",
  "X-Keywords: claims\n january\n\tpaid",
  "X-UID:7",
  "X-Gmail-Labels: Inbox,\n Opened",
  "Content-Length: 16",
  "Lines : 1",
  "X-Mozilla-Status2: 00000000",
  "X-Mozilla-Keys:      \n      ",
  "X-Keywords: a\rb",
]

const header_lines: List<Text> = [
  "From: ann@x",
  "Subject: Cab\n fare",
  "X-IMAP: 1 2",
  "Received: by mx; 8 Jan 2027 09:00 +0000",
]

data StoredField { field: u8, at: u8, is_upper: Bool }
type Body = unread | read | rejected | leaflet | forwarded
data Stored { header: List<u8>, stray_at: u8?, body: Body, fields: List<StoredField> }
type Folder = List<Stored> where it.size <= 3

fn Stored.text(self, has_fields: Bool) -> Text {
  part = match @body {
    :unread => text_part("You paid $31.00\nStatus: paid\n", has_charset: false)
    :read => lunch.part()
    :rejected => Slip { ..lunch, total: "1.005" }.part()
    :leaflet => multipart([note, terms])
    :forwarded => below_note(attached(note))
  }

  (own_field, body) = part.cut_text("\n\n")
  var lines = @header.map(drawn => copy header_lines[drawn % 4])

  // The parser decides where a header with a stray line ends by the fields that follow that line.
  if @stray_at is some(at) { lines.insert(Int(at) % (lines.size + 1), "To: a@x,\nb@x") }
  if @body is :leaflet | :forwarded { lines.insert(0, own_field) }
  for added in if has_fields { @fields[..] } else { [] } {
    field = stored_fields[added.field % 10]
    lines.insert(
      Int(added.at) % (lines.size + 1),
      if added.is_upper { field.upper_ascii() } else { field },
    )
  }

  submission(lines.map(line => "{line}\n").join("") + "\n" + (body else ""))
}

test "the fields that mail programs keep in a header never change the report" (
  folder: Folder,
  is_crlf: Bool,
) with scenarios {
  ending = if is_crlf { "\r\n" } else { "\n" }
  before = folder.map(stored => stored.text(has_fields: false)).join("").replace("\n", ending)
  after = folder.map(stored => stored.text(has_fields: true)).join("").replace("\n", ending)
  with_tool(() => {
    expect run_entered(terms_row, after) == run_entered(terms_row, before)
  })
}

test "a mailbox that ends inside a mail program's field is still reported as damaged"
    with scenarios {
  with_tool(() => {
    input = submission("From: ann@x\nStatus: R").trim_suffix("\n")
    expect run_command("-", input: input).stdout.contains("ends in the middle of a line")
  })
}

const lunch_copy = Slip { ..lunch, number: "R-1001 (copy)" }

test "a receipt with a word after its number is like the one without it" with scenarios {
  input = submission(mail("ann@example.com", "Lunch", lunch_copy.part()), jan(5))
    + submission(mail("bob@example.com", "Lunch", Slip { ..lunch, number: "r1001" }.part()), jan(6))
    + submission(mail("cy@example.com", "Cab", cab.part()), jan(7))
    + submission(mail("di@example.com", "Cab", Slip { ..cab, number: "771" }.part()), jan(8))
    + submission(mail("eve@example.com", "Cab", Slip { ..cab, number: "80 (1)" }.part()), jan(9))
    + submission(mail("ann@example.com", "Cab", Slip { ..cab, number: "80 (2)" }.part()), jan(10))
  with_tool(() => {
    expect run_command("-", input: input) == CommandResult {
      exit_code: 3,
      stdout: """
        #  Message  Employee         Vendor       Date        Total  Number         Flag
        1        1  ann@example.com  Corner Cafe  2027-01-04  12.50  R-1001 (copy)
        2        2  bob@example.com  Corner Cafe  2027-01-04  12.50  r1001
        3        3  cy@example.com   City Cabs    2027-01-04  31.00  77
        4        4  di@example.com   City Cabs    2027-01-04  31.00  771
        5        5  eve@example.com  City Cabs    2027-01-04  31.00  80 (1)
        6        6  ann@example.com  City Cabs    2027-01-04  31.00  80 (2)

        To check by hand:
          message 2, 2027-01-06 09:00:00 UTC: #2 is like #1, but for its receipt number
            submitted by bob@example.com, "Lunch"

        6 messages, 6 receipts, 0 duplicates, 1 to check by hand

        """,
    }
  })
}

test "a recent receipt with a word after its number is like an older one below it" with scenarios {
  reprint = Slip { ..lunch, number: "R-1001 (reprint)", total: "9.00" }.part()
  input = submission(mail("bob@example.com", "Lunch", lunch_copy.part()), feb(3))
    + submission(mail("cy@example.com", "Lunch", reprint), feb(2))
    + submission(mail("ann@example.com", "Lunch", lunch.part()), jan(5))
  with_tool(() => {
    expect run_command("--since 2027-02-01 -", input: input) == CommandResult {
      exit_code: 3,
      stdout: """
        #  Message  Employee         Vendor       Date        Total  Number            Flag
        1        1  bob@example.com  Corner Cafe  2027-01-04  12.50  R-1001 (copy)
        2        2  cy@example.com   Corner Cafe  2027-01-04   9.00  R-1001 (reprint)

        To check by hand:
          message 1, 2027-02-03 09:00:00 UTC: #1 is like #3, but for its receipt number
            submitted by bob@example.com, "Lunch"

        2 messages, 2 receipts, 0 duplicates, 1 to check by hand, 1 older message

        """,
    }
  })
}

// Tests the report that the real main prints.

import time
import server/scenarios { CommandResult, run_command }
import ./drawn_mail { Drawn, Expected, Sale }
import ./main { with_tool }
import ./printed { PrintedGroup, read_back }
import ./sample_mail {
  Slip, attached, base64_part, cab, html_part, jan, lunch, mail, multipart, pdf, receipt_body,
  submission, text_part,
}
import ./code

test "each kind of problem is explained, with its place" with scenarios {
  with_tool(() => {
    body = receipt_body("R1")
    message = multipart([
      text_part(
        "Total: 5\n> {body.replace("\n", "\n> ")}Total: 6\n{body.replace("01-05", "02-30")}"
      ),
      pdf("%PDF", "r.pdf"),
      "Content-Type: image/png\n\nPNG",
      attached(base64_part("text/plain", "Hello") + "!"),
      attached(mail("bob@x", "Hi", text_part("Lunch?"))),
    ])
    printed = run_command("-", input: submission(message, Moment.epoch(), "ann@x"))
    expect printed.exit_code == 3
    expect printed.stdout == """
      To check by hand:
        message 1, undated: receipt rejected: it has no vendor, no date, no receipt number [xca51775197bf]
          submitted by ann@x, ""
        message 1, undated: receipt rejected: it gives the total as both "12.50" and "6" [xbb317c014731]
          submitted by ann@x, ""
        message 1, undated: receipt rejected: "2027-02-30" can't be read as a date [xca324b660940]
          submitted by ann@x, ""
        message 1, undated: not searched: can't read application/pdf [x315d429b7714]
          submitted by ann@x, ""
          > attachment 1: file "r.pdf"
        message 1, undated: not searched: can't read image/png [x796120837694]
          submitted by ann@x, ""
          > attachment 2: unnamed file
        message 1, undated: damaged, so a receipt may be missing or wrong: a part's Base64, quoted-printable or uuencode is damaged
          submitted by ann@x, ""
          > attachment 3: message from (unknown sender), ""
        message 1, undated: no receipt found [xad30f2b8709a]
          submitted by ann@x, ""
          > attachment 4: message from bob@x, "Hi"

      1 message, 0 receipts, 0 duplicates, 7 to check by hand

      """
  })
}

test "a receipt that's rejected is on the hand list, wherever it sits" with scenarios {
  good = receipt_body("R1")
  (body, reason) = each(
    (
      good.replace("Total:", "Amount:") + "Total with tip: 48.00\n",
      `it gives the total as both "12.50" and "48.00"`,
    ),
    (
      "Store: City Cabs\nInvoice no. 77\nAmount paid: 31.00\n\n{good}",
      `it gives the total as both "31.00" and "12.50"`,
    ),
    (good.replace("2027-01-05", "Jan 5, 1030 hrs"), `"Jan 5, 1030 hrs" can't be read as a date`),
  )
  part = each(
    text_part(body),
    text_part("{good.replace("R1", "R3")}\nFrom: shop@x\nSubject: Receipt\n\n{body}"),
    multipart([text_part(each(body, "See the HTML.")), html_part(body)], "alternative"),
    base64_part("text/plain; name=r.txt", body),
    attached("\n" + base64_part("text/plain", body)),
  )
  with_tool(() => {
    message = mail("ann@x", "Claim", multipart([text_part(receipt_body("R2")), part]))
    printed = run_command("-", input: submission(message))
    expect printed.exit_code == 3
    tag = code.of_bytes(body.words().list().join(" "))
    expect printed.stdout.contains("UTC: receipt rejected: {reason} [{tag}]\n")
    expect printed.stdout.ends_with(" 0 duplicates, 1 to check by hand\n")
  })
}

test "a refund is rejected, a swapped date is a near match, and a signature isn't read"
    with scenarios {
  signed = text_part(lunch.text().replace("Vendor", "Store") + "-- \nAnn Lee\nMerchant: Accounts\n")
  refund = Slip { ..cab, total: "-31.00" }
  swapped = Slip { ..lunch, date: "04/01/2027" }
  input = submission(mail("ann@example.com", "Lunch", signed), jan(5))
    + submission(mail("bob@example.com", "Refund", refund.part()), jan(6))
    + submission(mail("cy@example.com", "Lunch", swapped.part()), jan(7))
  with_tool(() => {
    scenarios.write_file("claims.mbox", input)
    expect run_command("claims.mbox") == CommandResult {
      exit_code: 3,
      stdout: """
        #  Message  Employee         Vendor       Date        Total  Number  Flag
        1        1  ann@example.com  Corner Cafe  2027-01-04  12.50  R-1001
        2        3  cy@example.com   Corner Cafe  2027-04-01  12.50  R-1001

        To check by hand:
          message 2, 2027-01-06 09:00:00 UTC: receipt rejected: the total "-31.00" is negative [x3e4e718dff60]
            submitted by bob@example.com, "Refund"
          message 3, 2027-01-07 09:00:00 UTC: #2 is like #1, but for its date
            submitted by cy@example.com, "Lunch"

        3 messages, 2 receipts, 0 duplicates, 2 to check by hand

        """,
    }
  })
}

test "mail can't add lines or escape codes to the report" with scenarios {
  with_tool(() => {
    body = receipt_body("R1").replace("Acme", "Ac\u{1b}me")
    message = mail("a\u{1b}@x", "=?utf-8?Q?a=0Aforged=1B?=", text_part(body))
    input = submission(message).repeat(2) + submission(message.replace("12.50", "1\u{1b}"))
    output = run_command("-", input: input).stdout
    expect output.contains("1 duplicate, 1 to check")
    expect not output.contains("\u{1b}") and not output.contains("\nforged")
  })
}

type Few = Int where 0 <= it <= 2

// A submission, with the hours that its Received field, separator line and Date field give.
type Submitted { employee: Few, received: Few?, stored: Few, sent: Few?, content: Drawn }
type Submissions = List<Submitted> where it.size <= 4

fn Submitted.text(self) -> Text {
  received = @received.map(hour => "Received: by mx; 7 Jan 2027 0{hour + 1}:00 +0100\n") else ""
  sent = @sent.map(hour => "Date: 7 Jan 2027 0{hour}:00 +0000\n") else ""
  message = mail("Someone <e{@employee}@x>", "Claim", @content.part())
  submission(received + sent + message, jan(7, "0{@stored}:00:00"))
}

// One sale, and four that each differ from it in one field.
fn similar_sales() -> List<Sale> {
  (some(date), some(next_day)) =
    (time.Date.of(2027, 1, 5), time.Date.of(2027, 1, 6)) else panic("those are dates")
  sale = Sale { shop: :cafe, date, total: 123_450, number: 7 }
  [
    sale,
    Sale { ..sale, shop: :acme },
    Sale { ..sale, date: next_day },
    Sale { ..sale, total: 123_405 },
    Sale { ..sale, number: 70 },
  ]
}

// A receipt that the report should list. `turn` sorts them by when they were submitted.
type Listed {
  row: Int,
  message: Int,
  employee: Text,
  hour: Int,
  turn: (Int, Int, Int),
  due: Expected,
}

fn listed_in(submissions: [Submitted]) -> List<Listed> {
  var all = List<Listed>()
  for at, submitted in submissions {
    hour = submitted.received else submitted.stored
    for due in submitted.content.expected() {
      row = all.size + 1
      turn: (Int, Int, Int) = (hour, submitted.sent.map(sent => Int(sent)) else 99, row)
      all.push(Listed {
        row,
        message: at + 1,
        employee: "e{submitted.employee}@x",
        hour,
        turn,
        due,
      })
    }
  }

  all
}

// The vendor, date, total and number, as they should be printed.
fn Listed.fields(self) -> List<Text> {
  (sale, is_retyped) = (@due.sale, @due.style.is_retyped)
  [
    if is_retyped { sale.shop.retyped } else { sale.shop.title },
    "{sale.date}",
    "{sale.total / 100}.{(sale.total % 100).zero_pad(2)}",
    if is_retyped { "r{sale.number}" } else { "R-{sale.number}" },
  ]
}

fn Listed.heading(self) -> Text { "message {@message}, 2027-01-07 0{@hour}:00:00 UTC" }

fn Listed.chain(self) -> Text {
  "    submitted by {@employee}, \"Claim\"\n" + @due.chain.map(line => "    {line}\n").join("")
}

fn Listed.in_group(self, role: Str) -> Text { "  {role} #{@row}: {@heading()}\n{@chain()}" }

// Its entry on the hand list, if it's like one of the `higher` rows.
fn Listed.near_match(self, higher: [Listed]) -> Text? {
  mine = @due.sale
  for other in higher {
    theirs = other.due.sale
    fields = [
      ("vendor", mine.shop != theirs.shop),
      ("date", mine.date != theirs.date),
      ("total", mine.total != theirs.total),
    ]
    if mine.number == theirs.number and fields.filter(field => field.1) is [(name, _)] {
      return "  {@heading()}: #{@row} is like #{other.row}, but for its {name}\n{@chain()}"
    }
  }

  none
}

test "the report gives each receipt's employee, flag and chain" (drawn: Submissions)
    with scenarios {
  var submissions = copy drawn
  for edit submitted in submissions { submitted.content.choose_from(similar_sales()) }

  all = listed_in(submissions)
  var rows = List<List<Text>>()
  var groups = List<PrintedGroup>()
  var near = List<Text>()
  var duplicate_count = 0
  for listed in all {
    copies = all.filter(other => other.due.sale == listed.due.sale)
    original = copies.min_by(other => other.turn) else panic("it's a copy of itself")
    var row = ["{listed.row}", "{listed.message}", listed.employee] + listed.fields()
    if original.row != listed.row {
      row.push("DUPLICATE of #{original.row}")
      duplicate_count += 1
    } else if copies.size > 1 {
      row.push("original")
      fields = listed.fields()
      title = "Claimed {copies.size} times: {fields[..3].join(", ")}, number {fields[3]}"
      others =
        copies.filter(other => other.row != listed.row).map(other => other.in_group("duplicate"))
      groups.push(PrintedGroup { title, copies: [listed.in_group("original")] + others })
    }

    rows.push(row)
    if original.row == listed.row and listed.near_match(all[..listed.row - 1]) is some(entry) {
      near.push(entry)
    }
  }

  with_tool(() => {
    ran = run_command("-", input: submissions.map(submitted => submitted.text()).join(""))
    printed = read_back(ran.stdout)
    expect printed.rows == rows
    expect printed.groups == groups
    expect printed.entries.last_items(near.size) == near
    expect printed.entries.count(entry => entry.contains(" is like ")) == near.size

    counts = printed.summary.split_text(", ").map(count => count.cut(' ').0.to_int())
    expect counts[..3] == [some(submissions.size), some(all.size), some(duplicate_count)]
    expect counts[3] == some(printed.entries.count(entry => entry.starts_with("  message ")))
    expect ran.exit_code
      == if duplicate_count > 0 { 1 } else if counts[3] == some(0) { 0 } else { 3 }
  })
}

// These tests run the real main on a simulated machine.

import server/scenarios { CommandResult, run_command }
import ./sample_mail {
  Slip, attached, below_note, cab, entered_file, feb, html_part, jan, lunch, mail, multipart, note,
  order, shop_mail, submission, terms, terms_row, text_part,
}

const example_mailbox: [u8] = embed "../example/claims.mbox"
const example_report: [u8] = embed "../example/report.txt"

pub fn with_tool(scene: fn()) {
  files: [(Str, [u8])] = [("claims.mbox", example_mailbox)]
  scenarios.run(main, autostart: false, files: files, scene)
}

pub fn run_entered(rows: Str, input: Str, options: Str = "") -> CommandResult {
  scenarios.write_file("entered.csv", entered_file(rows))
  run_command("{options} --entered entered.csv -", input: input)
}

test "the example's report" with scenarios {
  with_tool(() => {
    expected = CommandResult { exit_code: 1, stdout: example_report.utf8_lossy() }
    expect run_command("claims.mbox") == expected
    expect run_command("-", input: example_mailbox) == expected
  })
}

test "a mailbox with nothing wrong exits with 0" with scenarios {
  with_tool(() => {
    expect run_command("-")
      == CommandResult { stdout: "0 messages, 0 receipts, 0 duplicates, 0 to check by hand\n" }
    expect run_command(
      "-",
      input: submission(shop_mail("R1")) + submission(shop_mail("R2")),
    ).exit_code == 0
  })
}

test "--day-first decides an ambiguous date" with scenarios {
  with_tool(() => {
    input = submission(shop_mail("R1").replace("2027-01-05", "03/04/2027"))
    expect run_command("-", input: input).stdout.contains("2027-03-04")
    expect run_command("--day-first -", input: input).stdout.contains("2027-04-03")
  })
}

test "errors exit with 2 and print no report" with scenarios {
  with_tool(() => {
    expect run_command("none")
      == CommandResult { exit_code: 2, stderr: "receipts: none: no such file or folder\n" }
    expect run_command("-", input: "hello\n") == CommandResult {
      exit_code: 2,
      stderr: "receipts: -: this isn't an mbox file, since it doesn't begin with a From line\n",
    }

    expect run_command("").exit_code == 2
    expect run_command("--max-depth -1 claims.mbox").exit_code == 2
  })
}

test "--help describes --since" with scenarios {
  with_tool(() => { expect run_command("--help").stdout.contains("--since DATE") })
}

test "a doubtful total is explained" with scenarios {
  with_tool(() => {
    input = submission(shop_mail("R1", "12.50 Visa").replace("Total:", "Total"))
    expect run_command("-", input: input).stdout
      .contains(`receipt rejected: it isn't clear that "12.50 Visa" is the total`)
  })
}

test "a receipt that a note or a wrapped vendor changed is listed as a near match" with scenarios {
  cafe = lunch.text()
  bodies: List<Text> = [
    cafe,
    "Lunch with a client.\nGrand total: 40.00\n\n{cafe}",
    cafe.replace(" Cafe", "\nCafe").replace("R-1001", "r1001"),
    cafe.replace("1001", "1002"),
    cafe.replace("Corner Cafe", "City Cabs").replace("01-04", "01-06"),
    "Any news?\n",
  ]
  with_tool(() => {
    input = bodies.map(body => submission(mail("ann@x", "Claim", text_part(body)))).join("")
    expect run_command("-", input: input) == CommandResult {
      exit_code: 3,
      stdout: """
        #  Message  Employee  Vendor       Date        Total  Number  Flag
        1        1  ann@x     Corner Cafe  2027-01-04  12.50  R-1001
        2        2  ann@x     Corner Cafe  2027-01-04  40.00  R-1001
        3        3  ann@x     Corner       2027-01-04  12.50  r1001
        4        4  ann@x     Corner Cafe  2027-01-04  12.50  R-1002
        5        5  ann@x     City Cabs    2027-01-06  12.50  R-1001

        To check by hand:
          message 6, 2027-01-07 08:00:00 UTC: no receipt found [xeb2cb8e81ae3]
            submitted by ann@x, "Claim"
          message 2, 2027-01-07 08:00:00 UTC: #2 is like #1, but for its total
            submitted by ann@x, "Claim"
          message 3, 2027-01-07 08:00:00 UTC: #3 is like #1, but for its vendor
            submitted by ann@x, "Claim"

        6 messages, 5 receipts, 0 duplicates, 3 to check by hand

        """,
    }
  })
}

// Each line is a paragraph.
fn Slip.page(self) -> Text {
  html_part(@text().lines().map(line => "<p>{line}</p>").join(""))
}

test "a total with a tag between two digits is in doubt" with scenarios {
  raised =
    Slip { ..order, number: "1", total: `$12<span style="vertical-align:super">50</span>` }.page()
  tiny = Slip { ..order, number: "2", total: `$<span style="font-size:0">9</span>12.50` }.page()
  versions = multipart(
    [
      Slip { ..order, number: "3" }.part(),
      Slip { ..order, number: "3", total: "$12<small>50</small>" }.page(),
    ],
    "alternative",
  )
  bold = Slip { ..order, number: "10<wbr>04", total: "$<b>12</b>.50" }.page()
  input = submission(mail("ann@example.com", "Ink", raised), jan(5))
    + submission(mail("bob@example.com", "Pens", tiny), jan(6))
    + submission(mail("cy@example.com", "Paper", versions), jan(7))
    + submission(mail("di@example.com", "Tape", bold), jan(8))
  with_tool(() => {
    expect run_command("-", input: input) == CommandResult {
      exit_code: 3,
      stdout: """
        #  Message  Employee        Vendor  Date        Total  Number  Flag
        1        3  cy@example.com  Acme    2027-01-04  12.50  3
        2        4  di@example.com  Acme    2027-01-04  12.50  1004

        To check by hand:
          message 1, 2027-01-05 09:00:00 UTC: receipt rejected: it isn't clear that "$1250" is the total [x6e8be1351fd0]
            submitted by ann@example.com, "Ink"
          message 2, 2027-01-06 09:00:00 UTC: receipt rejected: it isn't clear that "$912.50" is the total [xcf15e4512147]
            submitted by bob@example.com, "Pens"

        4 messages, 2 receipts, 0 duplicates, 2 to check by hand

        """,
    }
  })
}

// A table with one row, which has a cell of labels and a cell of values.
fn stacked(labels: Str, values: Str) -> Text {
  "<table><tr><td>{labels.replace(", ", "<br>")}</td><td>{values.replace(", ", "<br>")}</td></tr></table>"
}

// Ann, Bob, Cy and Di each send one of `parts`, from January 5 to 8.
fn four_orders(parts: [Text; 4]) -> Text {
  submission(mail("ann@example.com", "Order", parts[0]), jan(5))
    + submission(mail("bob@example.com", "Order", parts[1]), jan(6))
    + submission(mail("cy@example.com", "Order", parts[2]), jan(7))
    + submission(mail("di@example.com", "Order", parts[3]), jan(8))
}

test "a label that's stacked beside stacked values is in doubt" with scenarios {
  page = order.page()
  (number, total) = ("<p>Receipt number: 1</p>", "<p>Total: 12.50</p>")
  input = four_orders([
    page.replace(total, stacked("Subtotal, Discount, Total", "$50.00, -$10.00, $40.00")),
    Slip { ..order, number: "2" }.page()
      .replace(total, stacked("Subtotal, Delivery, Tax, Total", "$20.00, Free, $2.00, $22.00")),
    page.replace(number, stacked("Customer no.:, Invoice no.:", "5001, 77")),
    Slip { ..order, number: "4" }.page().replace(total, stacked("Thank you, Total", "$9.00")),
  ])
  with_tool(() => {
    expect run_command("-", input: input) == CommandResult {
      exit_code: 3,
      stdout: """
        #  Message  Employee        Vendor  Date        Total  Number  Flag
        1        4  di@example.com  Acme    2027-01-04   9.00  4

        To check by hand:
          message 1, 2027-01-05 09:00:00 UTC: receipt rejected: it isn't clear that "$50.00" is the total [xe31d2b3d09f3]
            submitted by ann@example.com, "Order"
          message 2, 2027-01-06 09:00:00 UTC: receipt rejected: it isn't clear that "$20.00" is the total [xc7171c860db9]
            submitted by bob@example.com, "Order"
          message 3, 2027-01-07 09:00:00 UTC: receipt rejected: it isn't clear that "5001" is the receipt number [x5a22fb3795a0]
            submitted by cy@example.com, "Order"

        4 messages, 1 receipt, 0 duplicates, 3 to check by hand

        """,
    }
  })
}

// Its plain text, with a line for each of `cells` in place of its total.
fn Slip.ending_in(self, cells: Str) -> Text {
  @part().replace("Total: {@total}", cells.replace(", ", "\n"))
}

test "a total below its label is in doubt above any amount" with scenarios {
  input = four_orders([
    order.ending_in("Subtotal, Discount, Total, $50.00, -$10.00, $40.00"),
    Slip { ..order, number: "2" }.ending_in("Subtotal, Tax, Total, $10, $2, $12"),
    Slip { ..order, number: "3" }.ending_in("Room, Room, Total, $20.00, $20.00, $40.00"),
    Slip { ..order, number: "4" }.ending_in("Total, $9.00, Thank you"),
  ])
  with_tool(() => {
    expect run_command("-", input: input) == CommandResult {
      exit_code: 3,
      stdout: """
        #  Message  Employee        Vendor  Date        Total  Number  Flag
        1        4  di@example.com  Acme    2027-01-04   9.00  4

        To check by hand:
          message 1, 2027-01-05 09:00:00 UTC: receipt rejected: it isn't clear that "$50.00" is the total [xe31d2b3d09f3]
            submitted by ann@example.com, "Order"
          message 2, 2027-01-06 09:00:00 UTC: receipt rejected: it isn't clear that "$10" is the total [xc44d38ca46ef]
            submitted by bob@example.com, "Order"
          message 3, 2027-01-07 09:00:00 UTC: receipt rejected: it isn't clear that "$20.00" is the total [x4e2538708bce]
            submitted by cy@example.com, "Order"

        4 messages, 1 receipt, 0 duplicates, 3 to check by hand

        """,
    }
  })
}

test "a mail program's own fields don't change a message's code" with scenarios {
  opened = "From: ann@example.com\n"
    + "Status: RO\nx-mozilla-status: 0001\nX-Keywords: claims\n january\nContent-Length: 16\n"
    + "Lines: 1\nSubject: Cab\n{text_part("You paid $31.00\n", has_charset: false)}"
  paid = text_part("Parking was $4.00\nStatus: paid\n", has_charset: false)
  labelled = "X-Gmail-Labels: Inbox,Opened\nX-UID: 7\n{paid}"
  input = submission(opened, jan(5))
    + submission(mail("bob@example.com", "Cab", cab.part()), feb(2))
    + submission(mail("cy@example.com", "Parking", "X-Status: A\n{paid}"), feb(3))
    + submission(mail("cy@example.com", "Parking", labelled), feb(4))
    + submission(mail("cy@example.com", "Parking", paid.replace("paid", "open")), feb(5))
  rows = "x6388d337fd08,City Cabs,2027-01-04,31.00,77\n"
  with_tool(() => {
    expect run_entered(rows, input, "--since 2027-02-01") == CommandResult {
      exit_code: 1,
      stdout: """
        #  Message  Employee         Vendor     Date        Total  Number  Flag
        2        2  bob@example.com  City Cabs  2027-01-04  31.00  77      DUPLICATE of #1

        Claimed 2 times: City Cabs, 2027-01-04, 31.00, number 77
          original #1: message 1, 2027-01-05 09:00:00 UTC
            submitted by ann@example.com, "Cab"
          duplicate #2: message 2, 2027-02-02 09:00:00 UTC
            submitted by bob@example.com, "Cab"

        To check by hand:
          message 3, 2027-02-03 09:00:00 UTC: no receipt found [xf0f60ed13952]
            submitted by cy@example.com, "Parking"
          message 4, 2027-02-04 09:00:00 UTC: no receipt found [xf0f60ed13952] same as in message 3
            submitted by cy@example.com, "Parking"
          message 5, 2027-02-05 09:00:00 UTC: no receipt found [x77aa66da1ac1]
            submitted by cy@example.com, "Parking"

        4 messages, 1 receipt, 1 duplicate, 3 to check by hand, 1 older message

        """,
    }
  })
}

// What mail programs add to the messages that they store.
const stored_fields: List<Text> = [
  "Status: RO",
  "X-Status: D",
  "X-Keywords: claims\n january\n\tpaid",
  "X-UID:7",
  "X-Gmail-Labels: Inbox,\n Opened",
  "Content-Length: 16",
  "Lines : 1",
  "X-Mozilla-Status2: 00000000",
  "X-Mozilla-Keys:      \n      ",
  "X-Keywords: a\rb",
]

const header_lines: List<Text> = [
  "From: ann@x",
  "Subject: Cab\n fare",
  "X-IMAP: 1 2",
  "Received: by mx; 8 Jan 2027 09:00 +0000",
]

data StoredField { field: u8, at: u8, is_upper: Bool }
type Body = unread | read | rejected | leaflet | forwarded
data Stored { header: List<u8>, stray_at: u8?, body: Body, fields: List<StoredField> }
type Folder = List<Stored> where it.size <= 3

fn Stored.text(self, has_fields: Bool) -> Text {
  part = match @body {
    :unread => text_part("You paid $31.00\nStatus: paid\n", has_charset: false)
    :read => lunch.part()
    :rejected => Slip { ..lunch, total: "1.005" }.part()
    :leaflet => multipart([note, terms])
    :forwarded => below_note(attached(note))
  }

  (own_field, body) = part.cut_text("\n\n")
  var lines = @header.map(drawn => copy header_lines[drawn % 4])

  // The parser decides where a header with a stray line ends by the fields that follow that line.
  if @stray_at is some(at) { lines.insert(Int(at) % (lines.size + 1), "To: a@x,\nb@x") }
  if @body is :leaflet | :forwarded { lines.insert(0, own_field) }
  for added in if has_fields { @fields[..] } else { [] } {
    field = stored_fields[added.field % 10]
    lines.insert(
      Int(added.at) % (lines.size + 1),
      if added.is_upper { field.upper_ascii() } else { field },
    )
  }

  submission(lines.map(line => "{line}\n").join("") + "\n" + (body else ""))
}

test "the fields that mail programs keep in a header never change the report" (
  folder: Folder,
  is_crlf: Bool,
) with scenarios {
  ending = if is_crlf { "\r\n" } else { "\n" }
  before = folder.map(stored => stored.text(has_fields: false)).join("").replace("\n", ending)
  after = folder.map(stored => stored.text(has_fields: true)).join("").replace("\n", ending)
  with_tool(() => {
    expect run_entered(terms_row, after) == run_entered(terms_row, before)
  })
}

test "a mailbox that ends inside a mail program's field is still reported as damaged"
    with scenarios {
  with_tool(() => {
    input = submission("From: ann@x\nStatus: R").trim_suffix("\n")
    expect run_command("-", input: input).stdout.contains("ends in the middle of a line")
  })
}

const lunch_copy = Slip { ..lunch, number: "R-1001 (copy)" }

test "a receipt with a word after its number is like the one without it" with scenarios {
  input = submission(mail("ann@example.com", "Lunch", lunch_copy.part()), jan(5))
    + submission(mail("bob@example.com", "Lunch", Slip { ..lunch, number: "r1001" }.part()), jan(6))
    + submission(mail("cy@example.com", "Cab", cab.part()), jan(7))
    + submission(mail("di@example.com", "Cab", Slip { ..cab, number: "771" }.part()), jan(8))
    + submission(mail("eve@example.com", "Cab", Slip { ..cab, number: "80 (1)" }.part()), jan(9))
    + submission(mail("ann@example.com", "Cab", Slip { ..cab, number: "80 (2)" }.part()), jan(10))
  with_tool(() => {
    expect run_command("-", input: input) == CommandResult {
      exit_code: 3,
      stdout: """
        #  Message  Employee         Vendor       Date        Total  Number         Flag
        1        1  ann@example.com  Corner Cafe  2027-01-04  12.50  R-1001 (copy)
        2        2  bob@example.com  Corner Cafe  2027-01-04  12.50  r1001
        3        3  cy@example.com   City Cabs    2027-01-04  31.00  77
        4        4  di@example.com   City Cabs    2027-01-04  31.00  771
        5        5  eve@example.com  City Cabs    2027-01-04  31.00  80 (1)
        6        6  ann@example.com  City Cabs    2027-01-04  31.00  80 (2)

        To check by hand:
          message 2, 2027-01-06 09:00:00 UTC: #2 is like #1, but for its receipt number
            submitted by bob@example.com, "Lunch"

        6 messages, 6 receipts, 0 duplicates, 1 to check by hand

        """,
    }
  })
}

test "a recent receipt with a word after its number is like an older one below it" with scenarios {
  reprint = Slip { ..lunch, number: "R-1001 (reprint)", total: "9.00" }.part()
  input = submission(mail("bob@example.com", "Lunch", lunch_copy.part()), feb(3))
    + submission(mail("cy@example.com", "Lunch", reprint), feb(2))
    + submission(mail("ann@example.com", "Lunch", lunch.part()), jan(5))
  with_tool(() => {
    expect run_command("--since 2027-02-01 -", input: input) == CommandResult {
      exit_code: 3,
      stdout: """
        #  Message  Employee         Vendor       Date        Total  Number            Flag
        1        1  bob@example.com  Corner Cafe  2027-01-04  12.50  R-1001 (copy)
        2        2  cy@example.com   Corner Cafe  2027-01-04   9.00  R-1001 (reprint)

        To check by hand:
          message 1, 2027-02-03 09:00:00 UTC: #1 is like #3, but for its receipt number
            submitted by bob@example.com, "Lunch"

        2 messages, 2 receipts, 0 duplicates, 1 to check by hand, 1 older message

        """,
    }
  })
}

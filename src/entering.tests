// Tests what the entered file does to the report. entered.tests has how that file is read.

import server/scenarios { CommandResult, run_command }
import ./audit { audit_of, stored }
import ./code
import ./drawn_entries
import ./entered { Entered }
import ./main { run_entered, with_tool }
import ./printed { read_back }
import ./sample_mail {
  Slip, attached, base64_part, entered_file, forward, fuel, jan, lunch, mail, multipart, pdf,
  receipt_body, shop_mail, submission, text_part,
}

const unread_claims = """
  From ann@example.com Wed Jan  6 09:00:00 2027
  From: ann@example.com
  Subject: Lunch
  Content-Type: text/plain

  Please pay this back.

  ---------- Forwarded message ---------
  From: till@cafe.example
  Subject: Your receipt

  CORNER CAFE
  12 High St

  Receipt #4471
  Date: 2027-01-04
  Latte and a sandwich 12.50
  TOTAL 12.50

  From bob@example.com Tue Jan  5 09:00:00 2027
  From: bob@example.com
  Subject: Client
  Content-Type: text/plain

  See below.

  > CORNER CAFE
  > 12 High St
  >
  > Receipt #4471
  > Date: 2027-01-04
  > Latte   and
  > a sandwich 12.50
  > TOTAL 12.50

  From cy@example.com Thu Jan  7 09:00:00 2027
  From: cy@example.com
  Subject: Hotel
  Content-Type: multipart/mixed; boundary=b

  --b
  Content-Type: text/plain

  Attached.
  --b
  Content-Type: application/pdf; name=folio.pdf
  Content-Transfer-Encoding: base64

  JVBERi0xLjQgaG90ZWwK

  --b--

  From di@example.com Fri Jan  8 09:00:00 2027
  From: di@example.com
  Subject: Trip
  Content-Type: multipart/mixed; boundary=b

  --b
  Content-Type: text/plain

  Attached.
  --b
  Content-Type: message/rfc822

  From: desk@inn.example
  Subject: Your stay
  Content-Type: multipart/mixed; boundary=c

  --c
  Content-Type: application/pdf; name=stay.pdf
  Content-Transfer-Encoding: base64

  JVBERi0xLjQgaG90ZWwK

  --c--

  --b--

  From ann@example.com Sat Jan  9 09:00:00 2027
  From: ann@example.com
  Subject: Chasing
  Content-Type: text/plain

  Any news?


  """

test "the round trip: items get codes, and rows with those codes take their place" with scenarios {
  rows = """
    x8541611e6df5,Corner Cafe,2027-01-04,12.5,4471
    x4c1cebe43c66,Harbor Inn,4 Jan 2027,"$1,412.18",99812
    xfa81ead36757,none,,,

    """
  with_tool(() => {
    expect run_command("-", input: unread_claims) == CommandResult {
      exit_code: 3,
      stdout: """
        To check by hand:
          message 1, 2027-01-06 09:00:00 UTC: receipt rejected: it has no vendor [x8541611e6df5]
            submitted by ann@example.com, "Lunch"
            > inline: message from till@cafe.example, "Your receipt"
          message 2, 2027-01-05 09:00:00 UTC: receipt rejected: it has no vendor [x8541611e6df5] same as in message 1
            submitted by bob@example.com, "Client"
          message 3, 2027-01-07 09:00:00 UTC: not searched: can't read application/pdf [x4c1cebe43c66]
            submitted by cy@example.com, "Hotel"
            > attachment 1: file "folio.pdf"
          message 4, 2027-01-08 09:00:00 UTC: not searched: can't read application/pdf [x4c1cebe43c66] same as in message 3
            submitted by di@example.com, "Trip"
            > attachment 1: message from desk@inn.example, "Your stay"
            > attachment 1: file "stay.pdf"
          message 5, 2027-01-09 09:00:00 UTC: no receipt found [xfa81ead36757]
            submitted by ann@example.com, "Chasing"

        5 messages, 0 receipts, 0 duplicates, 5 to check by hand

        """,
    }

    expect run_entered(rows, unread_claims) == CommandResult {
      exit_code: 1,
      stdout: """
        #  Message  Employee         Vendor       Date          Total  Number  Flag
        1        1  ann@example.com  Corner Cafe  2027-01-04    12.50  4471    DUPLICATE of #2, entered
        2        2  bob@example.com  Corner Cafe  2027-01-04    12.50  4471    original, entered
        3        3  cy@example.com   Harbor Inn   2027-01-04  1412.18  99812   original, entered
        4        4  di@example.com   Harbor Inn   2027-01-04  1412.18  99812   DUPLICATE of #3, entered

        Claimed 2 times: Corner Cafe, 2027-01-04, 12.50, number 4471
          original #2: message 2, 2027-01-05 09:00:00 UTC
            submitted by bob@example.com, "Client"
          duplicate #1: message 1, 2027-01-06 09:00:00 UTC
            submitted by ann@example.com, "Lunch"
            > inline: message from till@cafe.example, "Your receipt"

        Claimed 2 times: Harbor Inn, 2027-01-04, 1412.18, number 99812
          original #3: message 3, 2027-01-07 09:00:00 UTC
            submitted by cy@example.com, "Hotel"
            > attachment 1: file "folio.pdf"
          duplicate #4: message 4, 2027-01-08 09:00:00 UTC
            submitted by di@example.com, "Trip"
            > attachment 1: message from desk@inn.example, "Your stay"
            > attachment 1: file "stay.pdf"

        5 messages, 4 receipts, 2 duplicates, 0 to check by hand, 1 set aside

        """,
    }
  })
}

test "a spreadsheet's file gives one scan two receipts, and sets a leaflet aside" with scenarios {
  leaflet = pdf("%PDF-1.4 leaflet\n", "offers.pdf")
  scanned = multipart([text_part("Attached."), pdf("%PDF-1.4 scan\n", "scan.pdf"), leaflet])
  typed = multipart([text_part(lunch.text()), leaflet])
  input = submission(mail("ann@example.com", "Claim", scanned), jan(5))
    + submission(mail("bob@example.com", "Claim", typed), jan(6))
  file = """
    code,vendor,date,total,number
    xd24cf0d76607,"Acme, Inc.",03/01/2027,8,A-1
    x4cccd5d20f95,none,,,
    ,,,,

    x0123456789ab,Corner Cafe,2027-01-04,12.50,R-1001
    xd24cf0d76607, City Cabs ,2027-01-02,"31,50", 77

    """
  with_tool(() => {
    scenarios.write_file("entered.csv", "\u{feff}" + file.replace("\n", "\r\n"))
    expect run_command("--day-first --entered entered.csv -", input: input) == CommandResult {
      stdout: """
        #  Message  Employee         Vendor       Date        Total  Number  Flag
        1        1  ann@example.com  Acme, Inc.   2027-01-03   8.00  A-1     entered
        2        1  ann@example.com  City Cabs    2027-01-02  31.50  77      entered
        3        2  bob@example.com  Corner Cafe  2027-01-04  12.50  R-1001

        2 messages, 3 receipts, 0 duplicates, 0 to check by hand, 2 set aside

        """,
    }
  })
}

// Two receipts that are rejected, in one passage.
fn two_fills() -> Text {
  next_day = Slip { ..fuel, date: "2027-01-05", number: "9", total: "20.375" }
  text_part("{fuel.text()}\n{next_day.text()}")
}

fn fuel_claims() -> Text {
  submission(mail("ann@example.com", "Fuel", Slip { ..fuel, total: "40.12" }.part()), jan(5))
    + submission(mail("bob@example.com", "Fuel", two_fills()), jan(6))
}

const first_fuel_row = "x91d2e67d1f57,Fuel Stop,2027-01-04,40.13,8\n"

test "a passage takes its rows once, and they're checked for near matches" with scenarios {
  rows = first_fuel_row + "x91d2e67d1f57,Fuel Stop,2027-01-05,20.38,9\n"
  with_tool(() => {
    expect run_entered(rows, fuel_claims()) == CommandResult {
      exit_code: 3,
      stdout: """
        #  Message  Employee         Vendor     Date        Total  Number  Flag
        1        1  ann@example.com  Fuel Stop  2027-01-04  40.12  8
        2        2  bob@example.com  Fuel Stop  2027-01-04  40.13  8       entered
        3        2  bob@example.com  Fuel Stop  2027-01-05  20.38  9       entered

        To check by hand:
          message 2, 2027-01-06 09:00:00 UTC: #2 is like #1, but for its total
            submitted by bob@example.com, "Fuel"

        2 messages, 3 receipts, 0 duplicates, 1 to check by hand

        """,
    }
  })
}

test "a row doesn't reach into a message that's too deep" with scenarios {
  stay = pdf("%PDF-1.4 hotel\n", "stay.pdf")
  trip = forward("di@example.com", "Trip", mail("desk@inn.example", "Your stay", stay))
  input = submission(mail("bob@example.com", "Fuel", two_fills()), jan(6))
    + submission(mail("cy@example.com", "Fuel", two_fills()), jan(7))
    + submission(trip, jan(8))
  with_tool(() => {
    expect run_entered("x4c1cebe43c66,none,,,\n", input, "--max-depth 0") == CommandResult {
      exit_code: 3,
      stdout: """
        To check by hand:
          message 1, 2027-01-06 09:00:00 UTC: receipt rejected: the total "40.125" has more than two decimals [x91d2e67d1f57]
            submitted by bob@example.com, "Fuel"
          message 1, 2027-01-06 09:00:00 UTC: receipt rejected: the total "20.375" has more than two decimals [x91d2e67d1f57]
            submitted by bob@example.com, "Fuel"
          message 2, 2027-01-07 09:00:00 UTC: receipt rejected: the total "40.125" has more than two decimals [x91d2e67d1f57] same as in message 1
            submitted by cy@example.com, "Fuel"
          message 2, 2027-01-07 09:00:00 UTC: receipt rejected: the total "20.375" has more than two decimals [x91d2e67d1f57] same as in message 1
            submitted by cy@example.com, "Fuel"
          message 3, 2027-01-08 09:00:00 UTC: not searched: this message is deeper than --max-depth 0
            submitted by di@example.com, "Trip"
            > attachment 1: message from desk@inn.example, "Your stay"

        3 messages, 0 receipts, 0 duplicates, 5 to check by hand

        """,
    }
  })
}

test "a bad or unreadable entered file exits with 2 and prints no report" with scenarios {
  (rows, reason) = each(
    (
      "x0123456789ab,Fuel Stop,2027-01-05,20.375,9\n",
      `line 3: the total "20.375" has more than two decimals`,
    ),
    (
      "x4c1cebe43c66,none,,,\nx91d2e67d1f57,none,,,\n",
      "line 4: its code has both none and a receipt",
    ),
    (first_fuel_row, "line 3: it repeats a receipt for its code"),
    ("x4c1cebe43c66,none\n", "line 3: it has 2 cells, and not 5"),
    ("x\u{1b},none,,,\n", `line 3: "x\x1b" isn't a code, which is x and 12 lowercase hex digits`),
    ("\"", "line 3: a quote isn't closed"),
  )
  with_tool(() => {
    expect run_command("--entered entered.csv claims.mbox")
      == CommandResult { exit_code: 2, stderr: "receipts: entered.csv: no such file or folder\n" }
    expect run_entered(first_fuel_row + rows, fuel_claims())
      == CommandResult { exit_code: 2, stderr: "receipts: entered.csv: {reason}\n" }
  })
}

test "a receipt that's sent as both text and PDF is listed once" with scenarios {
  header = "---------- Forwarded message ---------\nFrom: till@cafe.example\nSubject: Your receipt"
  scan = "%PDF-1.4 cafe\n"
  both = multipart([text_part("{header}\n\n{lunch.text()}"), pdf(scan, "r.pdf")])
  only_file = multipart([text_part("Attached."), pdf(scan, "lunch.pdf")])
  input = submission(mail("ann@example.com", "Lunch", both), jan(6))
    + submission(mail("bob@example.com", "Client", only_file), jan(5))
  with_tool(() => {
    expect run_entered("xa1bc80ef8f77,CORNER CAFE,2027-01-04,12.50,r1001\n", input)
      == CommandResult {
        exit_code: 1,
        stdout: """
          #  Message  Employee         Vendor       Date        Total  Number  Flag
          1        1  ann@example.com  Corner Cafe  2027-01-04  12.50  R-1001  DUPLICATE of #2
          2        2  bob@example.com  CORNER CAFE  2027-01-04  12.50  r1001   original, entered

          Claimed 2 times: CORNER CAFE, 2027-01-04, 12.50, number r1001
            original #2: message 2, 2027-01-05 09:00:00 UTC
              submitted by bob@example.com, "Client"
              > attachment 1: file "lunch.pdf"
            duplicate #1: message 1, 2027-01-06 09:00:00 UTC
              submitted by ann@example.com, "Lunch"
              > inline: message from till@cafe.example, "Your receipt"

          2 messages, 2 receipts, 1 duplicate, 0 to check by hand

          """,
      }
  })
}

type Few = Int where 0 <= it <= 2

// Each has the hour that it arrived.
type Claims = List<(Few, drawn_entries.Message)> where it.size <= 4
type Rows = List<drawn_entries.Row> where it.size <= 12

data Counted { message: Int, hour: Int, number: Int, is_entered: Bool }

// The table's rows, as their cells.
fn table_of(all: [Counted]) -> List<List<Text>> {
  List.filled_by(all.size, at => {
    mine = all[at]
    first = all.find_min_by(other => (other.number != mine.number, other.hour)) else at
    var flags = List<Text>()
    if first != at {
      flags.push("DUPLICATE of #{first + 1}")
    } else if all.count(other => other.number == mine.number) > 1 {
      flags.push("original")
    }

    if mine.is_entered { flags.push("entered") }
    vendor = if mine.is_entered { "ACME" } else { "Acme" }
    var cells: List<Text> = [
      "{at + 1}",
      "{mine.message}",
      "ann@x",
      vendor,
      "2027-01-05",
      "12.50",
      "{mine.number}",
    ]
    if not flags.is_empty() { cells.push(flags.join(", ")) }
    cells
  })
}

test "the report agrees with a plain model of codes and rows" (claims: Claims, drawn: Rows)
    with scenarios {
  rows = drawn_entries.good_rows(drawn)
  var all = List<Counted>(), tags = List<Text>(), higher = List<(Text, Int)>(), set_aside_count = 0
  for at, (hour, message) in claims {
    for due in message.due(rows) {
      match due {
        :listed(number, is_entered) =>
          all.push(Counted { message: at + 1, hour, number, is_entered })
        :set_aside => set_aside_count += 1
        :by_hand(item_code, continues) => {
          // A drawn passage has at most two rejected receipts.
          others = higher[..higher.size - Int(continues)]
          first = others.first_where(other => other.0 == item_code)
          tags.push("[{item_code}]" + (first.map(other => " same as in message {other.1}") else ""))
          higher.push((item_code, at + 1))
        }
      }
    }
  }

  duplicate_count = all.size - Set.of(all.map(counted => counted.number)).size
  ending = "{duplicate_count.with_noun("duplicate", "duplicates")}, {tags.size} to check by hand"
    + if set_aside_count > 0 { ", {set_aside_count} set aside" } else { "" }
  input = claims.map(((hour, message)) => submission(message.text(), jan(7, "0{hour}:00:00")))
  with_tool(() => {
    ran = run_entered(rows.map(row => row.line()).join(""), input.join(""))
    printed = read_back(ran.stdout)
    expect printed.rows == table_of(all)
    expect printed.tags() == tags
    expect printed.summary.ends_with(", {ending}")
    expect ran.exit_code == if duplicate_count > 0 { 1 } else if tags.is_empty() { 0 } else { 3 }
  })
}

// The numbers that are listed for a message, with a * for each that was entered. Each of the files
// "scan" and "copy", and the passage "Total: 5", is entered as receipts r1 and r2.
fn numbers_listed(parts: [Text]) -> Text {
  var file = entered_file("")
  for content in ["scan", "copy", "Total: 5"] {
    for number in 1..=2 {
      file.add("{code.of_bytes(content)},ACME,2027-01-05,12.5,r{number}\n")
    }
  }

  audit = audit_of([stored(multipart(parts))], Entered.parse(file, :month_first))
  expect audit.notices.is_empty() and audit.set_aside_count == 0
  audit.claims
    .map(found => found.receipt.number + if found.is_entered { "*" } else { "" })
    .join(" ")
}

fn text_file(text: Str) -> Text { base64_part("text/plain; name=r.txt", text) }

test "a file's entered receipt isn't listed if its message's own text gives it" {
  file =
    each(pdf("scan"), text_file("scan"), text_file("Total: 5"), text_file("From: a@x\n\nTotal: 5"))
  header = each("", "From: shop@x\nSubject: Receipt\n\n")
  (text, expected) = each(
    (receipt_body("R1"), "R1 r2*"),
    (receipt_body("R1", "12.51"), "R1 r1* r2*"),
    ("Total: 5", "r1* r2*"),
  )
  parts = [text_part(header + text), file]
  expect numbers_listed(parts) == expected
  expect numbers_listed(parts.reversed()) == expected
  expect numbers_listed([attached(shop_mail("R9")), attached(multipart(parts))]) == "R9 {expected}"
}

test "no other text or file keeps a file's entered receipt from being listed" {
  (text, scan) = (text_part(receipt_body("R1")), pdf("scan"))
  expect numbers_listed([text, attached(scan)]) == "R1 r1* r2*"
  expect numbers_listed([attached(text), scan]) == "R1 r1* r2*"
  expect numbers_listed([attached(text), attached(scan)]) == "R1 r1* r2*"
  expect numbers_listed([attached(multipart([text, scan])), scan]) == "R1 r2* r1* r2*"
  expect numbers_listed([text_file(receipt_body("R1")), scan]) == "R1 r1* r2*"
  expect numbers_listed([scan, each(scan, pdf("copy"))]) == "r1* r2* r1* r2*"
}

test "only a file's entered receipt gives way to the text" {
  text = text_part(receipt_body("R1"))
  expect numbers_listed([text, text_file(receipt_body("R1"))]) == "R1 R1"
  expect numbers_listed([text, text_part("Total: 5")]) == "R1 r1* r2*"
}

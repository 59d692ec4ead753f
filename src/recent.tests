// Tests --since, through the real main.

import server/scenarios { CommandResult, run_command }
import ./code
import ./main { run_entered, with_tool }
import ./printed { PrintedGroup, read_back }
import ./sample_mail {
  Slip, attached, base64_part, below_note, cab, feb, fuel, jan, lunch, mail, multipart, note, pdf,
  receipt_body, shop_mail, submission, text_part,
}

const dearer_lunch = Slip { ..lunch, total: "14.50" }
const february_cab = Slip { ..cab, date: "2027-02-02" }

const hotel = Slip {
  vendor: "The Grand Station Hotel",
  date: "2027-01-11",
  number: "99812",
  total: "412.18",
}

fn pdf_below_note(number: Int) -> Text { below_note(pdf("%PDF {number}\n", `"r.pdf"`)) }

fn january_lunches(second: Slip = lunch) -> Text {
  submission(mail("ann@example.com", "Lunch", lunch.part()), jan(5))
    + submission(mail("bob@example.com", "Lunch", second.part()), jan(6))
}

fn run_since_february(input: Str) -> CommandResult {
  run_command("--since 2027-02-01 -", input: input)
}

test "older receipts, duplicates and entries are left out, and the rest keep their numbers"
    with scenarios {
  stay = below_note(attached(mail("till@shop.example", "Your receipt", hotel.part())))
  input = january_lunches()
    + submission(mail("cy@example.com", "Fuel", fuel.part()), jan(7))
    + submission(mail("dee@example.com", "Hotel", stay), jan(12))
    + submission(mail("ann@example.com", "Cab", february_cab.part()), feb(3))
  with_tool(() => {
    expect run_command("--since 2027-02-01 --max-depth 0 -", input: input) == CommandResult {
      stdout: """
        #  Message  Employee         Vendor     Date        Total  Number  Flag
        3        5  ann@example.com  City Cabs  2027-02-02  31.00  77

        1 message, 1 receipt, 0 duplicates, 0 to check by hand, 4 older messages

        """,
    }
  })
}

test "a duplicate among the recent claims is reported" with scenarios {
  again = below_note(attached(mail("ann@example.com", "Cab", february_cab.part())))
  input = submission(mail("dee@example.com", "Hotel", hotel.part()), jan(12))
    + submission(mail("ann@example.com", "Cab", february_cab.part()), feb(3))
    + submission(mail("bob@example.com", "Fwd: Cab", again), feb(4))
  with_tool(() => {
    expect run_since_february(input) == CommandResult {
      exit_code: 1,
      stdout: """
        #  Message  Employee         Vendor     Date        Total  Number  Flag
        2        2  ann@example.com  City Cabs  2027-02-02  31.00  77      original
        3        3  bob@example.com  City Cabs  2027-02-02  31.00  77      DUPLICATE of #2

        Claimed 2 times: City Cabs, 2027-02-02, 31.00, number 77
          original #2: message 2, 2027-02-03 09:00:00 UTC
            submitted by ann@example.com, "Cab"
          duplicate #3: message 3, 2027-02-04 09:00:00 UTC
            submitted by bob@example.com, "Fwd: Cab"
            > attachment 1: message from ann@example.com, "Cab"

        2 messages, 2 receipts, 1 duplicate, 0 to check by hand, 1 older message

        """,
    }
  })
}

test "a submission is recent from midnight UTC, or if it's undated" with scenarios {
  deli = "Received: by mx; Sun, 31 Jan 2027 20:30:00 -0500\n"
    + Slip { vendor: "Deli", date: "2027-01-30", number: "5", total: "9.00" }.part()
  stay = "Received: by mx; Mon, 1 Feb 2027 08:00:00 +0900\n" + hotel.part()
  fare = february_cab.part()
  parking = Slip { vendor: "Parking Co", date: "2026-12-20", number: "31", total: "15.00" }.part()
  input = submission(mail("ann@example.com", "Midnight", lunch.part()), feb(1, "00:00:00"))
    + submission(mail("bob@example.com", "A second before", fare), jan(31, "23:59:59"))
    + submission(mail("cy@example.com", "Evening in New York", deli), jan(31, "20:30:00"))
    + submission(mail("dee@example.com", "Morning in Tokyo", stay), feb(1, "08:00:00"))
    + submission(mail("eve@example.com", "No time", parking), Moment.epoch())
  with_tool(() => {
    expect run_since_february(input) == CommandResult {
      stdout: """
        #  Message  Employee         Vendor       Date        Total  Number  Flag
        1        1  ann@example.com  Corner Cafe  2027-01-04  12.50  R-1001
        3        3  cy@example.com   Deli         2027-01-30   9.00  5
        5        5  eve@example.com  Parking Co   2026-12-20  15.00  31

        3 messages, 3 receipts, 0 duplicates, 0 to check by hand, 2 older messages

        """,
    }
  })
}

test "an older entered receipt takes a number, and an older item isn't counted as set aside"
    with scenarios {
  rows = """
    x587baecabe28,none,,,
    x33dcaa09c8b6,The Grand Station Hotel,2027-01-11,412.18,99812
    xb6b39434ea82,none,,,
    xe7e8f9f50b35,City Cabs,2027-02-02,31.00,77

    """
  input = submission(mail("ann@example.com", "Hello", note), jan(5))
    + submission(mail("bob@example.com", "Hotel", pdf_below_note(0)), jan(12))
    + submission(mail("cy@example.com", "Hello again", note), feb(2))
    + submission(mail("dee@example.com", "Cab", pdf_below_note(1)), feb(3))
    + submission(mail("eve@example.com", "Parking", pdf_below_note(2)), feb(4))
  with_tool(() => {
    expect run_entered(rows, input).stdout.ends_with(", 1 to check by hand, 2 set aside\n")
    expect run_entered(rows, input, "--since 2027-02-01") == CommandResult {
      exit_code: 3,
      stdout: """
        #  Message  Employee         Vendor     Date        Total  Number  Flag
        2        4  dee@example.com  City Cabs  2027-02-02  31.00  77      entered

        To check by hand:
          message 5, 2027-02-04 09:00:00 UTC: not searched: can't read application/pdf [xbc78b992239e]
            submitted by eve@example.com, "Parking"
            > attachment 1: file "r.pdf"

        3 messages, 1 receipt, 0 duplicates, 1 to check by hand, 1 set aside, 2 older messages

        """,
    }
  })
}

test "if every submission is older, there's only a summary" with scenarios {
  with_tool(() => {
    expect run_since_february(january_lunches(each(dearer_lunch, lunch))) == CommandResult {
      stdout: "0 messages, 0 receipts, 0 duplicates, 0 to check by hand, 2 older messages\n",
    }
  })
}

test "if no submission is older, the report is the full one" with scenarios {
  options = each("--since 2027-01-03 --day-first", "--since 2027-01-05", "--since 1900-01-01", "")
  with_tool(() => {
    expect run_command("{options} -", input: january_lunches()) == CommandResult {
      exit_code: 1,
      stdout: """
        #  Message  Employee         Vendor       Date        Total  Number  Flag
        1        1  ann@example.com  Corner Cafe  2027-01-04  12.50  R-1001  original
        2        2  bob@example.com  Corner Cafe  2027-01-04  12.50  R-1001  DUPLICATE of #1

        Claimed 2 times: Corner Cafe, 2027-01-04, 12.50, number R-1001
          original #1: message 1, 2027-01-05 09:00:00 UTC
            submitted by ann@example.com, "Lunch"
          duplicate #2: message 2, 2027-01-06 09:00:00 UTC
            submitted by bob@example.com, "Lunch"

        2 messages, 2 receipts, 1 duplicate, 0 to check by hand

        """,
    }
  })
}

test "--since takes only a real date that's written as 2027-02-01" with scenarios {
  date = each(
    "2027-02-30",
    "2027-02-29",
    "2027-13-01",
    "01/02/2027",
    "2027/02/01",
    "2027-2-1",
    "27-02-01",
    "20270201",
    "2027-02",
    "2027-02-01T00:00:00Z",
    "+2027-02-01",
    "-2027-02-01",
    "12027-02-01",
    "2027-+2-01",
    "",
  )
  with_tool(() => {
    printed = run_command("{each("", "--day-first")} --since={date} claims.mbox")
    expect printed.exit_code == 2 and printed.stdout == "" and printed.stderr.contains("--since")
  })
}

test "a recent copy of an older receipt is still flagged" with scenarios {
  input = january_lunches() + submission(mail("cy@example.com", "Again", lunch.part()), feb(3))
  with_tool(() => {
    expect run_since_february(input) == CommandResult {
      exit_code: 1,
      stdout: """
        #  Message  Employee        Vendor       Date        Total  Number  Flag
        3        3  cy@example.com  Corner Cafe  2027-01-04  12.50  R-1001  DUPLICATE of #1

        Claimed 3 times: Corner Cafe, 2027-01-04, 12.50, number R-1001
          original #1: message 1, 2027-01-05 09:00:00 UTC
            submitted by ann@example.com, "Lunch"
          duplicate #3: message 3, 2027-02-03 09:00:00 UTC
            submitted by cy@example.com, "Again"

        1 message, 1 receipt, 1 duplicate, 0 to check by hand, 2 older messages

        """,
    }
  })
}

test "a recent entry still names the older row or message that it resembles" with scenarios {
  input = january_lunches()
    + submission(mail("cy@example.com", "Parking", pdf_below_note(2)), jan(7))
    + submission(mail("dee@example.com", "Lunch", dearer_lunch.part()), feb(3))
    + submission(mail("eve@example.com", "Parking", pdf_below_note(2)), feb(4))
  with_tool(() => {
    expect run_since_february(input) == CommandResult {
      exit_code: 3,
      stdout: """
        #  Message  Employee         Vendor       Date        Total  Number  Flag
        3        4  dee@example.com  Corner Cafe  2027-01-04  14.50  R-1001

        To check by hand:
          message 5, 2027-02-04 09:00:00 UTC: not searched: can't read application/pdf [xbc78b992239e] same as in message 3
            submitted by eve@example.com, "Parking"
            > attachment 1: file "r.pdf"
          message 4, 2027-02-03 09:00:00 UTC: #3 is like #1, but for its total
            submitted by dee@example.com, "Lunch"

        2 messages, 1 receipt, 0 duplicates, 2 to check by hand, 3 older messages

        """,
    }
  })
}

test "a recent receipt that's like an older one below it has to be checked" with scenarios {
  input =
    submission(mail("dee@example.com", "Lunch", dearer_lunch.part()), feb(3)) + january_lunches()
  with_tool(() => {
    expect run_since_february(input) == CommandResult {
      exit_code: 3,
      stdout: """
        #  Message  Employee         Vendor       Date        Total  Number  Flag
        1        1  dee@example.com  Corner Cafe  2027-01-04  14.50  R-1001

        To check by hand:
          message 1, 2027-02-03 09:00:00 UTC: #1 is like #2, but for its total
            submitted by dee@example.com, "Lunch"

        1 message, 1 receipt, 0 duplicates, 1 to check by hand, 2 older messages

        """,
    }
  })
}

type Few = Int where 0 <= it <= 2

// A row sets the leaflet aside, and enters the scan as a receipt. The photo has no row.
type Piece = receipt(is_other_number: Bool, total: Few) | leaflet | scan | photo | too_deep
type Pieces = List<Piece> where 1 <= it.size <= 2

// `day` counts from January 5.
type Dated { day: Few?, is_last_second: Bool, pieces: Pieces }
type Year = List<Dated> where it.size <= 6

fn Dated.text(self) -> Text {
  parts = @pieces.map(piece => match piece {
    :receipt(is_other_number, total) =>
      text_part(receipt_body("{Int(is_other_number)}", "1{total}"))
    :leaflet => pdf("leaflet")
    :scan => pdf("scan")
    :photo => base64_part("image/png", "photo")
    :too_deep => attached(shop_mail("R1"))
  })

  clock = if @is_last_second { "23:59:59" } else { "00:00:00" }
  stored = @day.map(day => jan(5 + day, clock)) else Moment.epoch()
  submission(mail("ann@example.com", "Claim", multipart(parts)), stored)
}

// The number of the first message that a line names.
fn message_in(line: Str) -> Int {
  (line.cut_text("message ").1 else "").cut(',').0.to_int() else panic("no message in {line}")
}

// The entry for a row that's like a lower, older one. Drawn receipts only differ in two fields.
fn entry_for_lower(row: [Text], older_rows: [List<Text>]) -> Text? {
  like = try older_rows.first_where(other => other[6] == row[6] and other[5] != row[5])
  "#{row[0]} is like #{like[0]}, but for its total"
}

test "the recent report is the full one without what's older" (year: Year, first_day: Few)
    with scenarios {
  is_recent = [false] + year.map(dated => (dated.day else first_day) >= first_day)
  input = year.map(dated => dated.text()).join("")
  rows = "{code.of_bytes("leaflet")},none,,,\n{code.of_bytes("scan")},Acme,2027-01-05,10,0\n"
  with_tool(() => {
    in_full = run_entered(rows, input, "--max-depth 0")
    printed = run_entered(rows, input, "--max-depth 0 --since 2027-01-0{5 + first_day}")
    (full, shown) = (read_back(in_full.stdout), read_back(printed.stdout))
    older_rows =
      full.rows.filter(row => not is_recent[row[1].to_int() else panic("that's a number")])
    expect shown.rows == full.rows.filter(row => not older_rows.has(row))

    groups = full.groups.map(group => PrintedGroup {
      ..group,
      copies: group.copies.filter(
        line => line.starts_with("  original") or is_recent[message_in(line)]
      ),
    })

    expect shown.groups == groups.filter(group => group.copies.size > 1)

    kept = full.entries.filter(line => is_recent[message_in(line)])
    duplicates = shown.rows.filter(row => row.any(cell => cell.starts_with("DUPLICATE")))
    added = shown.rows
      .filter(
        row => not duplicates.has(row) and not kept.any(line => line.contains(": #{row[0]} "))
      )
      .filter_map(row => entry_for_lower(row, older_rows))
    expect shown.entries.filter(line => not added.any(entry => line.contains(entry))) == kept
    expect shown.entries.size == kept.size + added.size

    waiting = year.filter(dated => (dated.day else first_day) >= first_day)
    set_aside_count = waiting.sum(dated => dated.pieces.count(piece => piece is :leaflet))
    var counts: List<Text> = [
      waiting.size.with_noun("message", "messages"),
      shown.rows.size.with_noun("receipt", "receipts"),
      duplicates.size.with_noun("duplicate", "duplicates"),
      "{shown.entries.size} to check by hand",
    ]
    if set_aside_count > 0 { counts.push("{set_aside_count} set aside") }
    if waiting.size < year.size {
      counts.push((year.size - waiting.size).with_noun("older message", "older messages"))
    } else {
      expect printed == in_full
    }

    expect shown.summary == counts.join(", ")
    expect printed.exit_code
      == if not duplicates.is_empty() { 1 } else if shown.entries.is_empty() { 0 } else { 3 }
  })
}

import extra/mbox
import server/scenarios { CommandResult, run_command }
import ./audit { Audit, audit_of, stored }
import ./code
import ./entered { Entered }
import ./main { with_tool }
import ./sample_mail {
  Slip, cab, entered_file, feb, jan, lunch, mail, pdf, receipt_body, submission, text_part,
}

type Few = Int where 0 <= it <= 2
data Row { vendor: Few, day: Few, total: Few, is_other_number: Bool, is_flagged: Bool }

fn Row.likeness(self) -> Likeness {
  identity = Identity {
    vendor: "shop{@vendor}",
    date: time.Date.of(2027, 1, @day + 1) else panic("that's a date"),
    total: @total,
    number: "{@is_other_number}",
  }

  Likeness { identity, word_ends: [] }
}

fn Row.differences(self, other: Row) -> List<Field> {
  var differences = List<Field>()
  if @vendor != other.vendor { differences.push(:vendor) }
  if @day != other.day { differences.push(:date) }
  if @total != other.total { differences.push(:total) }
  differences
}

test "the near matches are those that comparing every pair finds" (drawn: List<(Row, Bool)>) {
  has_since = each(false, true)
  rows = drawn.map(((row, _)) => row)
  is_older = drawn.map(((_, is_early)) => has_since and is_early)
  var expected = List<NearMatch>()
  for at, row in rows {
    if row.is_flagged or is_older[at] { continue }

    for like, other in rows {
      if like >= at and not is_older[like] { continue }

      if row.is_other_number == other.is_other_number and row.differences(other) is [difference] {
        expected.push(NearMatch { at, like, difference })
        break
      }
    }
  }

  expect find(rows.map(row => row.likeness()), rows.map(row => row.is_flagged), is_older)
    == expected
}

test "an original below its own copy is like the first row that differs" {
  row = Row { vendor: 0, day: 0, total: 0, is_other_number: false, is_flagged: false }
  rows = [row, Row { ..row, total: 1 }, Row { ..row, total: 2 }, row]
  expect find(rows.map(listed => listed.likeness()), [true, false, false, false], [false; 4]) == [
    NearMatch { at: 1, like: 0, difference: :total },
    NearMatch { at: 2, like: 0, difference: :total },
    NearMatch { at: 3, like: 1, difference: :total },
  ]
}

// A number's words, as they're written and as they're compared.
table Word | written: Str | key: Str {
  one      | "1"          | "1"
  eleven   | "1-1"        | "11"
  letter   | "R"          | "r"
  joined   | "r1"         | "r1"
  remark   | "(copy)"     | "copy"
  dash     | "-"          | ""
}

type LaterWords = List<Word> where it.size <= 2

// One that's entered has no-break spaces between its words.
data Numbered {
  later: LaterWords,
  is_joined: Bool,
  is_dearer: Bool,
  is_older: Bool,
  is_entered: Bool,
}

type NumberedClaims = List<Numbered> where it.size <= 8

fn Numbered.words(self) -> List<Word> {
  [if @is_joined { Word.joined } else { Word.letter }] + @later
}

fn key_of(words: [Word]) -> Text { words.map(word => copy word.key).join("") }

fn Numbered.key(self) -> Text { key_of(@words()) }

fn Numbered.begins_with(self, other: Numbered) -> Bool {
  words = @words()
  List.filled_by(words.size, at => key_of(words[..at + 1])).has(other.key())
}

fn Numbered.difference(self, other: Numbered) -> Text? {
  if @is_dearer != other.is_dearer {
    return if @key() == other.key() { "total" } else { none }
  }

  if @key() != other.key() and (@begins_with(other) or other.begins_with(self)) {
    "number"
  } else {
    none
  }
}

// Each message arrives in turn, on the first or the second day of 1970.
fn audit_of_numbered(drawn: [Numbered]) -> Audit {
  var file = entered_file(""), messages = List<mbox.Message>()
  for at, numbered in drawn {
    words = numbered.words().map(word => copy word.written)
    total = if numbered.is_dearer { "13" } else { "12" }
    file.add("{code.of_bytes("{at}")},Acme,2027-01-05,{total},{words.join("\u{a0}")}\n")
    part = if numbered.is_entered {
      pdf("{at}")
    } else {
      text_part(receipt_body(words.join(" "), total).replace(" #", " no: "))
    }

    day = if numbered.is_older { 0h } else { 24h }
    messages.push(stored(part, Moment.epoch() + day + 1m * (at + 1)))
  }

  audit_of(messages, Entered.parse(file, :month_first), since: time.Date.of(1970, 1, 2))
}

test "numbers are alike just when one is the other's first words" (drawn: NumberedClaims) {
  var expected = List<(Int, Int, Text)>()
  for at, mine in drawn {
    // The original is the first older copy, or else the first copy.
    original = drawn.find_min_by(other => {
      (other.key() != mine.key() or other.is_dearer != mine.is_dearer, not other.is_older)
    })

    if mine.is_older or original != some(at) { continue }

    for like, other in drawn {
      if (like < at or other.is_older) and mine.difference(other) is some(name) {
        expected.push((at, like, name))
        break
      }
    }
  }

  audit = audit_of_numbered(drawn)
  expect audit.claims.size == drawn.size
  found = audit.near_matches(audit.groups())
  expect found.map(near => (Int(near.at), Int(near.like), "{near.difference.name}")) == expected
}

test "a receipt that a note or a wrapped vendor changed is listed as a near match" with scenarios {
  cafe = lunch.text()
  bodies: List<Text> = [
    cafe,
    "Lunch with a client.\nGrand total: 40.00\n\n{cafe}",
    cafe.replace(" Cafe", "\nCafe").replace("R-1001", "r1001"),
    cafe.replace("1001", "1002"),
    cafe.replace("Corner Cafe", "City Cabs").replace("01-04", "01-06"),
    "Any news?\n",
  ]
  with_tool(() => {
    input = bodies.map(body => submission(mail("ann@x", "Claim", text_part(body)))).join("")
    expect run_command("-", input: input) == CommandResult {
      exit_code: 3,
      stdout: """
        #  Message  Employee  Vendor       Date        Total  Number  Flag
        1        1  ann@x     Corner Cafe  2027-01-04  12.50  R-1001
        2        2  ann@x     Corner Cafe  2027-01-04  40.00  R-1001
        3        3  ann@x     Corner       2027-01-04  12.50  r1001
        4        4  ann@x     Corner Cafe  2027-01-04  12.50  R-1002
        5        5  ann@x     City Cabs    2027-01-06  12.50  R-1001

        To check by hand:
          message 6, 2027-01-07 08:00:00 UTC: no receipt found [xeb2cb8e81ae3]
            submitted by ann@x, "Claim"
          message 2, 2027-01-07 08:00:00 UTC: #2 is like #1, but for its total
            submitted by ann@x, "Claim"
          message 3, 2027-01-07 08:00:00 UTC: #3 is like #1, but for its vendor
            submitted by ann@x, "Claim"

        6 messages, 5 receipts, 0 duplicates, 3 to check by hand

        """,
    }
  })
}

const lunch_copy = Slip { ..lunch, number: "R-1001 (copy)" }

test "a receipt with a word after its number is like the one without it" with scenarios {
  input = submission(mail("ann@example.com", "Lunch", lunch_copy.part()), jan(5))
    + submission(mail("bob@example.com", "Lunch", Slip { ..lunch, number: "r1001" }.part()), jan(6))
    + submission(mail("cy@example.com", "Cab", cab.part()), jan(7))
    + submission(mail("di@example.com", "Cab", Slip { ..cab, number: "771" }.part()), jan(8))
    + submission(mail("eve@example.com", "Cab", Slip { ..cab, number: "80 (1)" }.part()), jan(9))
    + submission(mail("ann@example.com", "Cab", Slip { ..cab, number: "80 (2)" }.part()), jan(10))
  with_tool(() => {
    expect run_command("-", input: input) == CommandResult {
      exit_code: 3,
      stdout: """
        #  Message  Employee         Vendor       Date        Total  Number         Flag
        1        1  ann@example.com  Corner Cafe  2027-01-04  12.50  R-1001 (copy)
        2        2  bob@example.com  Corner Cafe  2027-01-04  12.50  r1001
        3        3  cy@example.com   City Cabs    2027-01-04  31.00  77
        4        4  di@example.com   City Cabs    2027-01-04  31.00  771
        5        5  eve@example.com  City Cabs    2027-01-04  31.00  80 (1)
        6        6  ann@example.com  City Cabs    2027-01-04  31.00  80 (2)

        To check by hand:
          message 2, 2027-01-06 09:00:00 UTC: #2 is like #1, but for its receipt number
            submitted by bob@example.com, "Lunch"

        6 messages, 6 receipts, 0 duplicates, 1 to check by hand

        """,
    }
  })
}

test "a recent receipt with a word after its number is like an older one below it" with scenarios {
  reprint = Slip { ..lunch, number: "R-1001 (reprint)", total: "9.00" }.part()
  input = submission(mail("bob@example.com", "Lunch", lunch_copy.part()), feb(3))
    + submission(mail("cy@example.com", "Lunch", reprint), feb(2))
    + submission(mail("ann@example.com", "Lunch", lunch.part()), jan(5))
  with_tool(() => {
    expect run_command("--since 2027-02-01 -", input: input) == CommandResult {
      exit_code: 3,
      stdout: """
        #  Message  Employee         Vendor       Date        Total  Number            Flag
        1        1  bob@example.com  Corner Cafe  2027-01-04  12.50  R-1001 (copy)
        2        2  cy@example.com   Corner Cafe  2027-01-04   9.00  R-1001 (reprint)

        To check by hand:
          message 1, 2027-02-03 09:00:00 UTC: #1 is like #3, but for its receipt number
            submitted by bob@example.com, "Lunch"

        2 messages, 2 receipts, 0 duplicates, 1 to check by hand, 1 older message

        """,
    }
  })
}

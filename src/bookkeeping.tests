import server/scenarios { CommandResult, run_command }
import ./main { run_entered, with_tool }
import ./sample_mail {
  Slip, attached, below_note, cab, feb, jan, lunch, mail, multipart, note, submission, terms,
  terms_row, text_part,
}

// Whatever can come between a header's fields, or end it.
const odd_lines: List<Text> = [
  "A: b", "A:", " b", "\t", "stray", "From a b", ">From a", "\r", "a\rb: c", ":", "",
  "Content-Type: a;", "b=c",
]

test "only the field is taken out, whatever is above it in its header" (drawn: List<u8>) {
  above = each("", "\u{feff}") + drawn.map(line => "{odd_lines[line % 13]}\n").join("")
  message = "{above}Status: RO\n b\nTo: c\n\nHi"
  is_field = mime.Headers.parse(message).get("status") is not none
  expect strip(message).utf8_lossy() == if is_field { "{above}To: c\n\nHi" } else { message }
}

test "a field is taken out from above any bytes" (lines: List<List<u8>>) {
  message = concat(["From: ann@x\n", lines.join("\n")])
  expect strip(concat(["Status: RO\n", message])) == strip(message)
}

test "a mail program's own fields don't change a message's code" with scenarios {
  opened = "From: ann@example.com\n"
    + "Status: RO\nx-mozilla-status: 0001\nX-Keywords: claims\n january\nContent-Length: 16\n"
    + "Lines: 1\nSubject: Cab\n{text_part("You paid $31.00\n", has_charset: false)}"
  paid = text_part("Parking was $4.00\nStatus: paid\n", has_charset: false)
  labelled = "X-Gmail-Labels: Inbox,Opened\nX-UID: 7\n{paid}"
  input = submission(opened, jan(5))
    + submission(mail("bob@example.com", "Cab", cab.part()), feb(2))
    + submission(mail("cy@example.com", "Parking", "X-Status: A\n{paid}"), feb(3))
    + submission(mail("cy@example.com", "Parking", labelled), feb(4))
    + submission(mail("cy@example.com", "Parking", paid.replace("paid", "open")), feb(5))
  rows = "x6388d337fd08,City Cabs,2027-01-04,31.00,77\n"
  with_tool(() => {
    expect run_entered(rows, input, "--since 2027-02-01") == CommandResult {
      exit_code: 1,
      stdout: """
        #  Message  Employee         Vendor     Date        Total  Number  Flag
        2        2  bob@example.com  City Cabs  2027-01-04  31.00  77      DUPLICATE of #1

        Claimed 2 times: City Cabs, 2027-01-04, 31.00, number 77
          original #1: message 1, 2027-01-05 09:00:00 UTC
            submitted by ann@example.com, "Cab"
          duplicate #2: message 2, 2027-02-02 09:00:00 UTC
            submitted by bob@example.com, "Cab"

        To check by hand:
          message 3, 2027-02-03 09:00:00 UTC: no receipt found [xf0f60ed13952]
            submitted by cy@example.com, "Parking"
          message 4, 2027-02-04 09:00:00 UTC: no receipt found [xf0f60ed13952] same as in message 3
            submitted by cy@example.com, "Parking"
          message 5, 2027-02-05 09:00:00 UTC: no receipt found [x77aa66da1ac1]
            submitted by cy@example.com, "Parking"

        4 messages, 1 receipt, 1 duplicate, 3 to check by hand, 1 older message

        """,
    }
  })
}

// What mail programs add to the messages that they store.
const stored_fields: List<Text> = [
  "Status: RO",
  "X-Status: D",
  "X-Keywords: claims\n january\n\tpaid",
  "X-UID:7",
  "X-Gmail-Labels: Inbox,\n Opened",
  "Content-Length: 16",
  "Lines : 1",
  "X-Mozilla-Status2: 00000000",
  "X-Mozilla-Keys:      \n      ",
  "X-Keywords: a\rb",
]

const header_lines: List<Text> = [
  "From: ann@x",
  "Subject: Cab\n fare",
  "X-IMAP: 1 2",
  "Received: by mx; 8 Jan 2027 09:00 +0000",
]

data StoredField { field: u8, at: u8, is_upper: Bool }
type Body = unread | read | rejected | leaflet | forwarded
data Stored { header: List<u8>, stray_at: u8?, body: Body, fields: List<StoredField> }
type Folder = List<Stored> where it.size <= 3

fn Stored.text(self, has_fields: Bool) -> Text {
  part = match @body {
    :unread => text_part("You paid $31.00\nStatus: paid\n", has_charset: false)
    :read => lunch.part()
    :rejected => Slip { ..lunch, total: "1.005" }.part()
    :leaflet => multipart([note, terms])
    :forwarded => below_note(attached(note))
  }

  (own_field, body) = part.cut_text("\n\n")
  var lines = @header.map(drawn => copy header_lines[drawn % 4])

  // The parser decides where a header with a stray line ends by the fields that follow that line.
  if @stray_at is some(at) { lines.insert(Int(at) % (lines.size + 1), "To: a@x,\nb@x") }
  if @body is :leaflet | :forwarded { lines.insert(0, own_field) }
  for added in if has_fields { @fields[..] } else { [] } {
    field = stored_fields[added.field % 10]
    lines.insert(
      Int(added.at) % (lines.size + 1),
      if added.is_upper { field.upper_ascii() } else { field },
    )
  }

  submission(lines.map(line => "{line}\n").join("") + "\n" + (body else ""))
}

test "the fields that mail programs keep in a header never change the report" (
  folder: Folder,
  is_crlf: Bool,
) with scenarios {
  ending = if is_crlf { "\r\n" } else { "\n" }
  before = folder.map(stored => stored.text(has_fields: false)).join("").replace("\n", ending)
  after = folder.map(stored => stored.text(has_fields: true)).join("").replace("\n", ending)
  with_tool(() => {
    expect run_entered(terms_row, after) == run_entered(terms_row, before)
  })
}

test "a mailbox that ends inside a mail program's field is still reported as damaged"
    with scenarios {
  with_tool(() => {
    input = submission("From: ann@x\nStatus: R").trim_suffix("\n")
    expect run_command("-", input: input).stdout.contains("ends in the middle of a line")
  })
}

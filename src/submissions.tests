import ./audit { audit_of, stored }
import ./sample_mail { forward, mail, receipt_body, shop_mail, text_part }

fn arrival_of(header: Str, separator_time: Str) -> Text {
  audit = audit_of([stored(header + shop_mail("R1"), time.parse(separator_time))])
  audit.claims[0].submission.timing.arrived.map(at => time.format(at)) else "unknown"
}

test "the server's time comes first, then the mailbox's, and then the sender's" {
  received =
    "Received: by mx; 3 Jan 2027 12:00 +0200\nReceived: by forger; 1 Jan 2020 00:00 +0000\n"
  date = "Date: 1 Jan 2027 09:00 -0100\n"
  expect arrival_of(received + date, "2027-01-02T00:00:00Z") == "2027-01-03T10:00:00.000Z"
  expect arrival_of(date, "2027-01-02T00:00:00Z") == "2027-01-02T00:00:00.000Z"
  expect arrival_of(date, each("", "1970-01-01T00:00:00Z")) == "2027-01-01T10:00:00.000Z"
  expect arrival_of("Date: 1 Jan 2027 09:00\n", "") == "2027-01-01T09:00:00.000Z"
  expect arrival_of(each("", "Date: soon\n"), "") == "unknown"
}

test "a Received date with a fraction of a second, or a semicolon in its comment, is read" {
  date = each("Tue, 5 Jan 2027 10:00:00.923 +0100", "Tue, 5 Jan 2027 09:00:00 +0000 (UTC; tls)")
  expect arrival_of("Received: by mx.example.com; {date}\n", "2027-01-09T09:00:00Z")
    == "2027-01-05T09:00:00.000Z"
}

// The ways that servers write a Received field. `comments` go before the semicolon, after it, and
// at the end.
data Stamp { second: u8, fraction: u32?, comments: [u8; 3], is_folded: Bool }

const stamp_comments: List<Text> = [
  "",
  "(UTC)",
  "(UTC; tls)",
  "(a (b; c); d)",
  `(a \); b)`,
  `(a; \\)`,
  "(a; b) (c; 10:00:00.5)",
  "(was; 1 Jan 2020 00:00:00 +0000 (UTC))",
]

fn Stamp.field(self) -> Text {
  comments = @comments.map(drawn => copy stamp_comments[drawn % 8])
  fraction = @fraction.map(digits => ".{digits}") else ""
  clock = "10:0{@second / 60}:{(@second % 60).zero_pad(2)}{fraction}"
  date = "{comments[1]} Tue, 5 Jan 2027 {clock} +0100 {comments[2]}"

  // The sender chooses the name after "from", so its brackets needn't match.
  "Received: from :-( by mx {comments[0]};{if @is_folded { "\n\t" } else { " " }}{date}\n"
}

test "the first claim that the server received is the original, however it wrote the time" (
  stamps: List<Stamp>,
) {
  nine = time.parse("2027-01-05T09:00:00Z") else panic("that's a time")
  audit = audit_of(stamps.map(stamp => stored(stamp.field() + shop_mail("R1"), nine + 24h)))
  expect audit.claims.map(found => found.submission.timing.arrived)
    == stamps.map(stamp => some(nine + 1s * Int(stamp.second)))

  for group in audit.groups() {
    expect stamps.find_min_by(stamp => stamp.second) == some(group.original)
  }
}

test "a stray bracket doesn't hide the server's time, and a Date may have a fraction too" {
  header = each(
    "Received: by mx (a); 5 Jan 2027 09:00:00 +0000)\n",
    "Received: by mx (a); 5 Jan 2027 09:00:00 +0000 (UTC\n",
    "Date: 5 Jan 2027 09:00:00.999 +0000\n",
  )
  expect arrival_of(header, "") == "2027-01-05T09:00:00.000Z"
}

fn employee_of(message: Str) -> Text {
  found = audit_of([stored(message)]).claims[0]
  [:submitted(heading), ..] = found.place.steps() else panic("a chain begins with its submission")
  expect heading.sender == found.submission.employee
  found.submission.employee
}

test "a message with no From field is credited to the sender on its separator line" {
  expect audit_of([stored(text_part(receipt_body("R1")))]).claims[0].submission.employee
    == "envelope@x"
}

const resent = "Resent-From: Ann Lee <ann@x>\nResent-To: claims@x\n"

test "a redirected mail is credited to the employee who last resent it" {
  header: Text = each(
    resent,
    "Resent-To: Ann <ann@x>, claims@x\nresent-from: ann@x\n",
    resent + "Resent-From: bob@x\nResent-To: ann@x\n",
  )
  expect employee_of(header + shop_mail("R1")) == "ann@x"
}

test "a Resent-From doesn't count unless the mail was resent to another address" {
  header: Text = each(
    "Resent-From: claims@x\n",
    "Resent-To: claims@x\n",
    "Resent-From: <>\nResent-To: claims@x\n",
    "Resent-From: claims@x\nResent-To: undisclosed-recipients:;\n",
    "Resent-From: claims@x\nResent-To: Accounts <CLAIMS@X>\n",
    "Resent-From: claims@x\nResent-To: claims@x\n" + resent,
  )
  expect employee_of(header + mail("bob@x", "Claim", text_part(receipt_body("R1")))) == "bob@x"
}

test "an attached message's Resent-From names nobody in its chain" {
  message = forward("bob@x", "Fwd", resent + shop_mail("R1"))
  expect employee_of(message) == "bob@x"
  expect audit_of([stored(message)]).claims[0].place.steps()[1]
    == :attached(1, Heading { sender: "shop@acme.example", subject: "Your receipt" })
}

// Opens a message of the claims mailbox, and works out who submitted it and when.

import time
import unicode
import zone
import extra/mbox
import extra/mime
import ./bookkeeping
import ./duplicates { Timing }
import ./finding { Finding, problem_at }
import ./messages { heading_of }
import ./place { Heading, Place }

// One message in the claims mailbox. `number` counts from 1.
pub data Submission { number: Size, employee: Text, timing: Timing }

// An undated submission is recent, and so is every one if there's no `since`.
pub fn Submission.is_recent(self, since: time.Date?) -> Bool {
  // It's older exactly when it arrived on an earlier day, in UTC.
  claim result
    != (since is some(first)
      and @timing.arrived is some(at)
      and at.micros().floor_div(24h.micros()) < first.day_number())

  date = since else return true
  arrived = @timing.arrived else return true
  arrived >= date.start_of_day()
}

// A message that's ready to be searched. A mail program's fields are `stripped` from it before
// anything is read, since they could change where the parser ends a malformed header.
pub type Opened {
  pub readonly stripped: List<u8>,
  pub readonly employee: Text,
  pub readonly timing: Timing,
  pub readonly place: Place,
  is_cut_short: Bool,
}

pub fn open(message: mbox.Message) -> Opened {
  // It's credited to the sender in the outermost header, and at that header's time.
  spec outermost = mime.Headers.parse(bookkeeping.strip(message.bytes))
  claim result.stripped == bookkeeping.strip(message.bytes)
    and result.employee == submitter_of(message, outermost).sender
    and result.timing == timing_of(message, outermost)
    and result.place == Place.submitted(submitter_of(message, outermost))
    and result.is_cut_short == ends_in_mid_line(message)

  stripped = bookkeeping.strip(message.bytes)
  headers = mime.Headers.parse(stripped)
  submitter = submitter_of(message, headers)
  timing = timing_of(message, headers)
  place = Place.submitted(submitter)
  Opened {
    stripped,
    employee: submitter.sender,
    timing,
    place,
    is_cut_short: ends_in_mid_line(message),
  }
}

// Only a mailbox that was cut short, or is still being written, has such a message.
fn ends_in_mid_line(message: mbox.Message) -> Bool {
  not (message.bytes.is_empty() or message.bytes.ends_with("\n"))
}

// What's wrong with how the mailbox holds the message, which the search can't see.
pub fn Opened.damage(self) -> List<Finding> {
  if not @is_cut_short { return [] }

  [problem_at(@place, :damaged("the mailbox ends in the middle of a line"))]
}

// Who submitted `message`, going only by its outermost header and its separator line.
fn submitter_of(message: mbox.Message, headers: mime.Headers) -> Heading {
  heading = heading_of(headers)
  if redirector_of(headers) is some(sender) { return Heading { ..heading, sender } }
  if heading.sender.is_empty() { Heading { ..heading, sender: message.sender } } else { heading }
}

// Who redirected a mail. Some servers put the claims address in Resent-From, so that only counts if
// the mail was resent to another address.
fn redirector_of(headers: mime.Headers) -> Text? {
  senders = addresses_in(headers, "resent-from")
  if senders.is_empty() { return none }

  own = Set.of(senders.map(address => unicode.lower(address)))
  goes_elsewhere =
    addresses_in(headers, "resent-to").any(address => not own.has(unicode.lower(address)))
  if goes_elsewhere { senders.join(", ") } else { none }
}

fn addresses_in(headers: mime.Headers, name: Str) -> List<Text> {
  mailboxes = mime.parse_mailboxes_lossy(headers.get(name) else [])
  mailboxes.map(mailbox => mailbox.address).filter(address => not address.is_empty())
}

// The top Received field is the claims server's own, so unlike the Date it can't be backdated.
fn timing_of(message: mbox.Message, headers: mime.Headers) -> Timing {
  received = parse_moment(received_date(headers.get_text("received") else "") else "")
  sent = parse_moment(headers.get_text("date") else "")

  // Programs write the start of 1970 on the separator line when they don't know the time.
  stored = if message.received_at == Moment.epoch() { none } else { message.received_at }
  Timing { arrived: received else stored else sent, sent }
}

// The date follows the last semicolon that's outside a comment. The search starts from the end,
// because the sender chooses some of the words before it.
fn received_date(field: Str) -> Str? {
  var depth = 0
  for at, byte in reverse field.bytes {
    if byte == ';' and depth == 0 { return field[at + 1..] }
    if byte is not ('(' | ')') { continue }

    is_escaped = (at - field[..at].trim_end_chars("\\").size) % 2 == 1
    if not is_escaped {
      depth = if byte == ')' { depth + 1 } else { max(depth - 1, 0) }
    }
  }

  // A bracket that closes nothing doesn't make a comment.
  field.cut_last(';').1
}

// A date that has no known zone is taken as UTC.
fn parse_moment(text: Str) -> Moment? {
  parsed = try zone.parse_email_date(without_fractions(text.trim()))
  local = parsed.local_time()
  parsed.moment() else local.date.at(local.time)
}

const digits = ascii_set("0123456789")

// Turns 10:00:00.923 into 10:00:00.
fn without_fractions(text: Str) -> Text {
  var kept = "", start = 0
  for at in 6..text.size {
    if text[at] == '.' and text[at - 3] == ':' and text[at - 6] == ':' {
      kept.add(text[start..at])
      start = text.skip(at + 1, digits)
    }
  }

  kept + text[start..]
}

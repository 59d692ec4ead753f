// Collects what each submission holds, and groups the receipts that were claimed more than once.

import zone
import extra/mbox
import extra/mime
import ./duplicates { Group, Timing }
import ./place { Place }
import ./receipt { Receipt }
import ./search

// One message in the claims mailbox. `number` counts from 1.
pub data Submission { number: Size, employee: Text, timing: Timing }

pub data Claim { submission: Frozen<Submission>, place: Place, receipt: Receipt }
pub data Notice { submission: Frozen<Submission>, place: Place, problem: search.Problem }

// Both lists are in the mailbox's order.
pub type Audit {
  pub readonly message_count: Size = 0,
  pub readonly claims: List<Claim> = [],
  pub readonly notices: List<Notice> = [],
}

pub fn Audit.new() -> Audit { Audit {} }

// A date that has no known zone is taken as UTC.
fn parse_moment(text: Str) -> Moment? {
  parsed = try zone.parse_email_date(text.trim())
  local = parsed.local_time()
  parsed.moment() else local.date.at(local.time)
}

// The top Received field is the claims server's own, so unlike the Date it can't be backdated.
fn timing_of(message: mbox.Message, headers: mime.Headers) -> Timing {
  received = parse_moment((headers.get_text("received") else "").cut_last(';').1 else "")
  sent = parse_moment(headers.get_text("date") else "")

  // Programs write the start of 1970 on the separator line when they don't know the time.
  stored = if message.received_at == Moment.epoch() { none } else { message.received_at }
  Timing { arrived: received else stored else sent, sent }
}

pub fn Audit.add(edit self, message: mbox.Message, settings: search.Settings) {
  headers = mime.Headers.parse(message.bytes)
  var heading = search.heading_of(headers)
  if heading.sender.is_empty() { heading.sender = message.sender }

  @message_count += 1
  timing = timing_of(message, headers)
  submission = Frozen.of(Submission { number: @message_count, employee: heading.sender, timing })
  for finding in search.search(message.bytes, Place.submitted(heading), settings) {
    match finding.outcome {
      :receipt(receipt) => @claims.push(Claim { submission, place: finding.place, receipt })
      :problem(problem) => @notices.push(Notice { submission, place: finding.place, problem })
    }
  }
}

// Returns a group for each receipt that was claimed more than once.
pub fn Audit.groups(self) -> List<Group> {
  duplicates.find_groups(@claims.map(found => duplicates.Entry {
    identity: found.receipt.identity(),
    timing: found.submission.timing,
  }))
}

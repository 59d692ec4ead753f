import extra/mbox
import server/scenarios { CommandResult, run_command }
import ./main { with_tool }
import ./sample_mail {
  attached, forward, jan, lunch, mail, multipart, receipt_body, shop_mail, submission, text_part,
}

pub fn audit_of(
  messages: [mbox.Message],
  entered: Entered = Entered.new(),
  since: time.Date? = none,
) -> Audit {
  settings = search.Settings { max_depth: 10_000, date_order: :month_first }
  var audit = Audit.new(since)
  for message in messages { audit.add(submissions.open(message), settings, entered) }
  audit
}

pub fn stored(text: Str, at: Moment? = none) -> mbox.Message {
  mbox.Message { bytes: copy text.bytes, sender: "envelope@x", received_at: at }
}

type Few = Int where 0 <= it <= 2
type Forward = attached | inline
type Plan { employee: Few, number: Few, hour: Few, is_retyped: Bool, forwards: List<Forward> }

// Inline forwards come first, since they can't carry an attached message.
fn write_plan(plan: Plan) -> mbox.Message {
  var body = if plan.is_retyped {
    "MERCHANT: ACME.\nOrder no: r-{plan.number}\nDate paid: 5 Jan 2027\nTotal $12.5\n"
  } else {
    receipt_body("R{plan.number}")
  }

  for _ in 0..plan.forwards.count(kind => kind is :inline) {
    body = "Total: 99\n\nFrom: colleague@x\nDate: 6 Jan 2027\nSubject: Fwd\n\n{body}"
  }

  var part = text_part(body)
  for _ in 0..plan.forwards.count(kind => kind is :attached) {
    part = multipart([attached(mail("colleague@x", "Fwd", part))])
  }

  stored(mail("e{plan.employee}@x", "Claim", part), Moment.epoch() + 1h * (plan.hour + 1))
}

test "receipts are grouped by what they say, however they were forwarded" (plans: List<Plan>) {
  audit = audit_of(plans.map(plan => write_plan(plan)))
  expect audit.claims.map(found => found.submission.employee)
    == plans.map(plan => "e{plan.employee}@x")

  var expected = List<Group>()
  for at, plan in plans {
    var others = List<Size>(), is_original = true
    for other_at, other in plans {
      if other_at == at or other.number != plan.number { continue }
      others.push(other_at)
      if (other.hour, other_at) < (plan.hour, at) { is_original = false }
    }

    if is_original and not others.is_empty() {
      expected.push(Group { original: at, duplicates: others })
    }
  }

  expect audit.groups() == expected
}

test "the original is the first to arrive, then the first sent, and never an undated one"
    with scenarios {
  backdated =
    "Received: by mx; Thu, 7 Jan 2027 09:00:00 +0000\nDate: Mon, 4 Jan 2027 13:00:00 +0000\n"
  at_eight = "Date: Wed, 6 Jan 2027 08:00:00 +0000\n"
  at_seven = "Date: Wed, 6 Jan 2027 09:00:00 +0200\n"
  input = submission(mail("ann@example.com", "No time", lunch.part()), Moment.epoch())
    + submission(backdated + mail("bob@example.com", "Backdated", lunch.part()), jan(5))
    + submission(at_eight + mail("cy@example.com", "Sent at eight", lunch.part()), jan(6))
    + submission(at_seven + mail("di@example.com", "Sent at seven", lunch.part()), jan(6))
  with_tool(() => {
    expect run_command("-", input: input) == CommandResult {
      exit_code: 1,
      stdout: """
        #  Message  Employee         Vendor       Date        Total  Number  Flag
        1        1  ann@example.com  Corner Cafe  2027-01-04  12.50  R-1001  DUPLICATE of #4
        2        2  bob@example.com  Corner Cafe  2027-01-04  12.50  R-1001  DUPLICATE of #4
        3        3  cy@example.com   Corner Cafe  2027-01-04  12.50  R-1001  DUPLICATE of #4
        4        4  di@example.com   Corner Cafe  2027-01-04  12.50  R-1001  original

        Claimed 4 times: Corner Cafe, 2027-01-04, 12.50, number R-1001
          original #4: message 4, 2027-01-06 09:00:00 UTC
            submitted by di@example.com, "Sent at seven"
          duplicate #1: message 1, undated
            submitted by ann@example.com, "No time"
          duplicate #2: message 2, 2027-01-07 09:00:00 UTC
            submitted by bob@example.com, "Backdated"
          duplicate #3: message 3, 2027-01-06 09:00:00 UTC
            submitted by cy@example.com, "Sent at eight"

        4 messages, 4 receipts, 3 duplicates, 0 to check by hand

        """,
    }
  })
}

test "receipts that differ in any one field aren't duplicates" {
  (before, after) = each(("Acme\n", "Acne\n"), ("01-05", "01-06"), ("12.50", "12.51"), ("R1", "R2"))
  first = forward("ann@x", "Fwd", shop_mail("R1"))
  audit = audit_of([stored(first), stored(first.replace(before, after))])
  expect audit.claims.size == 2 and audit.groups() == []
}

// Tests reading the mailbox itself: a folder's own data, where messages end, and damage.

import server/scenarios { run_command }
import ./main { with_tool }
import ./printed { read_back }
import ./sample_mail {
  attached, base64_part, forward, mail, multipart, receipt_body, shop_mail, submission, text_part,
}

test "a folder's own data is skipped, but only at the start" with scenarios {
  with_tool(() => {
    header = "X-IMAP: 1 2\n"
    input = submission(header + "Subject: FOLDER INTERNAL DATA\n\n")
      + submission(header + shop_mail("R1"))
    expect run_command("-", input: input).stdout
      .ends_with("1 message, 1 receipt, 0 duplicates, 0 to check by hand\n")
  })
}

test "a first claim that poses as the folder's own data is still read" with scenarios {
  with_tool(() => {
    input = submission("X-IMAP: 1 2\n" + shop_mail("R1")) + submission(shop_mail("R1"))
    expect run_command("-", input: input).exit_code == 1
  })
}

test "no bookkeeping field hides a claim, wherever it is in the mailbox" (drawn: List<(u8, Bool)>)
    with scenarios {
  fields = [
    "X-IMAP: 1 2",
    "X-IMAPbase: 1 2",
    "X-Status: D",
    "X-Mozilla-Status: 0008",
    "X-IMAP: 1 2\nSubject: DON'T DELETE THIS MESSAGE -- FOLDER INTERNAL DATA",
  ]
  messages = drawn.map(((field, is_bad)) => {
    submission("{fields[field % 5]}\n" + shop_mail("R1", if is_bad { "1.005" } else { "1" }))
  })

  bad_count = drawn.count(((_, is_bad)) => is_bad)
  with_tool(() => {
    summary = read_back(run_command("-", input: messages.join("")).stdout).summary
    expect summary.contains(", {drawn.size - bad_count} receipt")
    expect summary.ends_with(", {bad_count} to check by hand")
  })
}

test "a false Content-Length can't hide the next claim" with scenarios {
  with_tool(() => {
    next = submission(shop_mail("R1"))
    length = "Hi\n\n{next}".size - 1
    input = submission("From: eve@x\nContent-Length: {length}\n\nHi\n") + next
    expect run_command("-", input: input).stdout
      .ends_with("2 messages, 1 receipt, 0 duplicates, 1 to check by hand\n")
  })
}

test "a receipt that was cut short or garbled is reported as damaged" with scenarios {
  (whole, _) = multipart([text_part(receipt_body("R1", "12.55"))]).cut_text("12.55")
  input = each(
    submission(forward("ann@x", "Fwd", mail("shop@x", "Receipt", whole + "12.5"))),
    submission(shop_mail("R1", "12.55")).trim_suffix("5\n\n"),
    submission(
      "Content-Type: text/plain; charset=utf-8\nContent-Transfer-Encoding: quoted-printable\n\n"
        + receipt_body("R1").replace("Acme", "Caf=E9")
    ),
  )
  with_tool(() => {
    printed = run_command("-", input: input)
    expect printed.exit_code == 3 and printed.stdout.contains("damaged")
  })
}

// Whether a mailbox's report asks for a check, or else lists its one receipt as it was written.
fn is_right_or_reported(input: [u8]) -> Bool {
  printed = run_command("-", input: input)
  printed.exit_code == 3
    or (printed.exit_code == 0
      and read_back(printed.stdout).rows[0][3..] == ["Acme", "2027-01-05", "1234.56", "R123"])
}

type Few = Int where 0 <= it <= 2
type Harm = cut_mailbox | cut_attached | bad_byte

test "damage anywhere in a receipt never changes it in silence" (
  harm: Harm,
  depth: Few,
  is_encoded: Bool,
  from_end: u8,
) with scenarios {
  body = receipt_body("R123", "1234.56")
  at = body.size - 1 - Int(from_end) % body.size
  marked = "{body[..at]}~{body[at..]}"
  var message = text_part(marked)
  if harm is :cut_attached { message = multipart([message]).cut('~').0 }

  for _ in 0..depth {
    is_base64 = is_encoded and harm is :cut_attached
    message = multipart([
      if is_base64 { base64_part("message/rfc822", message) } else { attached(message) },
    ])
  }

  (before, after) = submission(message).cut('~')
  input = if harm is :bad_byte {
    concat([before, [0xe9], after else ""])
  } else {
    copy before.bytes
  }

  with_tool(() => { expect is_right_or_reported(input) })
}

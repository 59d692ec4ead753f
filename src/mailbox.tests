// Tests reading the mailbox itself: a folder's own data, where messages end, and damage.

import server/scenarios { CommandResult, run_command }
import ./main { with_tool }
import ./printed { read_back }
import ./sample_mail {
  attached, base64_part, forward, jan, lunch, mail, multipart, receipt_body, shop_mail, submission,
  text_part,
}

test "a folder's own data is skipped, but only at the start" with scenarios {
  with_tool(() => {
    header = "X-IMAP: 1 2\n"
    input = submission(header + "Subject: FOLDER INTERNAL DATA\n\n")
      + submission(header + shop_mail("R1"))
    expect run_command("-", input: input).stdout
      .ends_with("1 message, 1 receipt, 0 duplicates, 0 to check by hand\n")
  })
}

test "a folder's data is a claim if it comes later, and so is a deleted message" with scenarios {
  folder_data = "X-IMAP: 1 2\nStatus: RO\n"
    + mail("daemon@example.com", "FOLDER INTERNAL DATA", "\nThis is not a real message.\n")
  input = submission(folder_data, jan(4))
    + submission("X-Status: D\n" + mail("ann@example.com", "Lunch", lunch.part()), jan(5))
    + submission(folder_data, jan(6))
  with_tool(() => {
    expect run_command("-", input: input) == CommandResult {
      exit_code: 3,
      stdout: """
        #  Message  Employee         Vendor       Date        Total  Number  Flag
        1        1  ann@example.com  Corner Cafe  2027-01-04  12.50  R-1001

        To check by hand:
          message 2, 2027-01-06 09:00:00 UTC: no receipt found [x5deea304876c]
            submitted by daemon@example.com, "FOLDER INTERNAL DATA"

        2 messages, 1 receipt, 0 duplicates, 1 to check by hand

        """,
    }
  })
}

test "a first claim that poses as the folder's own data is still read" with scenarios {
  with_tool(() => {
    input = submission("X-IMAP: 1 2\n" + shop_mail("R1")) + submission(shop_mail("R1"))
    expect run_command("-", input: input).exit_code == 1
  })
}

test "no bookkeeping field hides a claim, wherever it is in the mailbox" (drawn: List<(u8, Bool)>)
    with scenarios {
  fields = [
    "X-IMAP: 1 2",
    "X-IMAPbase: 1 2",
    "X-Status: D",
    "X-Mozilla-Status: 0008",
    "X-IMAP: 1 2\nSubject: DON'T DELETE THIS MESSAGE -- FOLDER INTERNAL DATA",
  ]
  messages = drawn.map(((field, is_bad)) => {
    submission("{fields[field % 5]}\n" + shop_mail("R1", if is_bad { "1.005" } else { "1" }))
  })

  bad_count = drawn.count(((_, is_bad)) => is_bad)
  with_tool(() => {
    summary = read_back(run_command("-", input: messages.join("")).stdout).summary
    expect summary.contains(", {drawn.size - bad_count} receipt")
    expect summary.ends_with(", {bad_count} to check by hand")
  })
}

test "a message with no separator line isn't a mailbox" with scenarios {
  with_tool(() => {
    ran = run_command("-", input: mail("ann@example.com", "Lunch", lunch.part()))
    expect ran.exit_code == 2 and ran.stdout == "" and ran.stderr.contains("mbox")
  })
}

test "a false Content-Length can't hide the next claim" with scenarios {
  with_tool(() => {
    next = submission(shop_mail("R1"))
    length = "Hi\n\n{next}".size - 1
    input = submission("From: eve@x\nContent-Length: {length}\n\nHi\n") + next
    expect run_command("-", input: input).stdout
      .ends_with("2 messages, 1 receipt, 0 duplicates, 1 to check by hand\n")
  })
}

test "a receipt that was cut short or garbled is reported as damaged" with scenarios {
  (whole, _) = multipart([text_part(receipt_body("R1", "12.55"))]).cut_text("12.55")
  input = each(
    submission(forward("ann@x", "Fwd", mail("shop@x", "Receipt", whole + "12.5"))),
    submission(shop_mail("R1", "12.55")).trim_suffix("5\n\n"),
    submission(
      "Content-Type: text/plain; charset=utf-8\nContent-Transfer-Encoding: quoted-printable\n\n"
        + receipt_body("R1").replace("Acme", "Caf=E9")
    ),
  )
  with_tool(() => {
    printed = run_command("-", input: input)
    expect printed.exit_code == 3 and printed.stdout.contains("damaged")
  })
}

test "a receipt in a message that was cut short is still compared" with scenarios {
  input = submission(mail("ann@example.com", "Lunch", lunch.part()), jan(5))
    + submission(mail("bob@example.com", "Cut", lunch.part()), jan(6)).trim_suffix("0\n\n")
  with_tool(() => {
    expect run_command("-", input: input) == CommandResult {
      exit_code: 1,
      stdout: """
        #  Message  Employee         Vendor       Date        Total  Number  Flag
        1        1  ann@example.com  Corner Cafe  2027-01-04  12.50  R-1001  original
        2        2  bob@example.com  Corner Cafe  2027-01-04  12.50  R-1001  DUPLICATE of #1

        Claimed 2 times: Corner Cafe, 2027-01-04, 12.50, number R-1001
          original #1: message 1, 2027-01-05 09:00:00 UTC
            submitted by ann@example.com, "Lunch"
          duplicate #2: message 2, 2027-01-06 09:00:00 UTC
            submitted by bob@example.com, "Cut"

        To check by hand:
          message 2, 2027-01-06 09:00:00 UTC: damaged, so a receipt may be missing or wrong: the mailbox ends in the middle of a line
            submitted by bob@example.com, "Cut"

        2 messages, 2 receipts, 1 duplicate, 1 to check by hand

        """,
    }
  })
}

// Whether a mailbox's report asks for a check, or else lists its one receipt as it was written.
fn is_right_or_reported(input: [u8]) -> Bool {
  printed = run_command("-", input: input)
  printed.exit_code == 3
    or (printed.exit_code == 0
      and read_back(printed.stdout).rows[0][3..] == ["Acme", "2027-01-05", "1234.56", "R123"])
}

type Few = Int where 0 <= it <= 2
type Harm = cut_mailbox | cut_attached | bad_byte

test "damage anywhere in a receipt never changes it in silence" (
  harm: Harm,
  depth: Few,
  is_encoded: Bool,
  from_end: u8,
) with scenarios {
  body = receipt_body("R123", "1234.56")
  at = body.size - 1 - Int(from_end) % body.size
  marked = "{body[..at]}~{body[at..]}"
  var message = text_part(marked)
  if harm is :cut_attached { message = multipart([message]).cut('~').0 }

  for _ in 0..depth {
    is_base64 = is_encoded and harm is :cut_attached
    message = multipart([
      if is_base64 { base64_part("message/rfc822", message) } else { attached(message) },
    ])
  }

  (before, after) = submission(message).cut('~')
  input = if harm is :bad_byte {
    concat([before, [0xe9], after else ""])
  } else {
    copy before.bytes
  }

  with_tool(() => { expect is_right_or_reported(input) })
}

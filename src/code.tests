import server/scenarios { run_command }
import ./main { with_tool }
import ./printed { read_back }
import ./sample_mail {
  FirstLine, attached, base64_part, forward, html_part, mail, multipart, pdf, receipt_body,
  shop_mail, submission, text_part, with_parts,
}
import ./search { findings_in }

// These digests are the examples in FIPS 180.
expect of_bytes("") == "xe3b0c44298fc"
expect of_bytes("abc") == "xba7816bf8f01"

expect of_message(each("abc", "abc\n", "abc \t\r\n\r\n")) == "xba7816bf8f01"
expect of_message(" abc") != "xba7816bf8f01"
expect of_passage(["Café\t au", "lait"]) == of_bytes("Café au lait")

test "a message's code keeps every other field, and all that's below its header" {
  message = each(
    "X-Status-Code: 1\nOld-Status: 1\nX-Mozilla: 1\nX-UIDL: 1\nX-IMAPbase: 1 2\n\nHi",
    "Subject: a\n Status: RO\n\nHi",
    "Subject: a\nX-Mozilla-a b: c\nTo: b\n\nHi",
    "Subject: a\n\nStatus: RO\n\nHi",
    "\nStatus: RO\nHi",
    "Subject: a\nHi\nStatus: paid\nBye",
  )
  expect of_message(message) == of_bytes(message)
}

// Each finding's code, or "" if it has none.
fn codes_in(message: Str, max_depth: search.Depth = 100) -> List<Text> {
  findings_in(message, max_depth).map(finding => "{finding.code() else ""}")
}

test "a rejected receipt's code is that of its passage's words, however they were sent" {
  body = "CAFÉ\n\nDate:\t2027-01-04\nTotal   12.50\n"
  part = each(
    text_part(body),
    text_part("See below.\n> > {body.replace("\n", "\r\n> > ")}\nThanks"),
    text_part("Hi\n\nFrom: till@x\nSubject: Receipt\n\n{body.replace("Total", "*Total*")}"),
    html_part(body),
    base64_part("text/plain; name=r.txt", body),
    attached(mail("till@x", "Receipt", text_part(body))),
  )
  expect codes_in(with_parts([part])) == [of_bytes("CAFÉ Date: 2027-01-04 Total 12.50")]
}

test "a file's code is that of its decoded bytes, whatever its name or type" {
  content_type = each("application/pdf; name=a.pdf", "image/png", "text/plain; name=b.txt")
  part = each(
    base64_part(content_type, "a=b \n"),
    "Content-Type: {content_type}\n\na=b \n",
    "Content-Type: {content_type}\nContent-Transfer-Encoding: quoted-printable\n\na=3Db=20\n",
  )
  expect codes_in(with_parts([part])) == [of_bytes("a=b \n")]
}

test "a message with no receipt has one code, whether it's submitted or attached" (
  first_line: FirstLine,
) {
  message = mail("ann@x", "Hello", text_part("Lunch?"))
  saved = first_line.text + message + each("", " \r\n\n")
  part = each(attached(saved), base64_part("application/octet-stream; name=a.eml", saved))
  expect codes_in(message + "\n\n") == [of_bytes(message)]
  expect codes_in(with_parts([part])) == [of_bytes(message)]
}

test "a From field with a space before its colon isn't a separator line" {
  message = "From : ann@x\n\nLunch?"
  expect codes_in(with_parts([attached(message)])) == [of_bytes(message)]
}

test "damage and a message that's too deep have no code" {
  whole = forward("ann@x", "Fwd", shop_mail("R1"))
  expect codes_in(whole.cut_last_text("--b").0, 0) == ["", ""]
}

test "an attached message's code leaves out its mail program's fields too" (first_line: FirstLine) {
  message = mail("ann@x", "Hello", text_part("Lunch?"))
  saved = first_line.text + "Status: RO\n" + message.replace("Subject", "Lines: 1\n 2\nSubject")
  part = each(attached(saved), base64_part("application/octet-stream; name=a.eml", saved))
  expect codes_in(with_parts([part])) == [of_bytes(message)]
}

test "a submission's code leaves out a field that stripping its header uncovers" with scenarios {
  with_tool(() => {
    ran = run_command("-", input: submission("Status: RO\n\u{feff}Status: O\n\nHi\n"))
    expect read_back(ran.stdout).tags() == ["[{of_bytes("\u{feff}\nHi")}]"]
  })
}

test "a file's code keeps such fields" {
  expect codes_in(base64_part("text/plain; name=a.txt", "Status: RO\n\nHi"))
    == [of_bytes("Status: RO\n\nHi")]
}

test "an item names the highest entry with its code, unless that's in its own passage"
    with scenarios {
  passage = receipt_body("R1", "1.005") + receipt_body("R2") + receipt_body("R3", "3.005")
  scan = pdf("abc")
  input = submission(shop_mail("R9"))
    + submission(multipart([text_part(passage), scan, text_part(passage), scan]))
    + submission(multipart([scan]))
    + submission(text_part(passage))
  words = "[{of_bytes(passage.words().list().join(" "))}]"
  (file, again) = ("[xba7816bf8f01]", " same as in message 2")
  with_tool(() => {
    expect read_back(run_command("-", input: input).stdout).tags() == [
      words,
      words,
      words + again,
      words + again,
      file,
      file + again,
      file + again,
      words + again,
      words + again,
    ]
  })
}

test "a repeated item isn't a duplicate" with scenarios {
  with_tool(() => {
    printed = run_command("-", input: submission(shop_mail("R1", "1.005")).repeat(2))
    expect printed.exit_code == 3
    expect printed.stdout.ends_with("0 receipts, 0 duplicates, 2 to check by hand\n")
  })
}

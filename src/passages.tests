import ./line { lines_of }

// Each passage, as the subjects of its inline forwards and then its lines.
fn outline(text: Str) -> List<Text> {
  top = Place.submitted(Heading { sender: "", subject: "" })
  split(lines_of(text), top, may_wrap: true).map(passage => {
    var shown = ""
    for step in passage.place.steps() {
      if step is :forwarded_inline(heading) { shown.add("[{heading.subject}] ") }
    }

    shown + passage.lines.map(line => line.text).join(" / ")
  })
}

expect outline("") == []
expect outline("a\r\n\r\nb\r\n") == ["a / b"]
expect outline("note\n> a\n>\n> b\nbye") == ["note", "a / b", "bye"]
expect outline("note\n----- Forwarded Message -----\na") == ["note", "a"]

test "each mail program's header is left out, and the receipt's own date is kept" {
  header = each(
    "---------- Forwarded message ---------\nFrom: A <a@x>\nDate: Wed, Jan 6, 2027\nSubject: S\nTo: b@x\n\n",
    "*From:* A\n*Sent:* 6 January 2027\n*To:* b@x;\nc@x\n*Subject:* S\n",
    "-------- Forwarded Message --------\nSubject: \tS\nDate: \t6 Jan 2027\nFrom: \tA\n\n",
    "Date: 6 Jan 2027\nFrom: a@x\nTo: b@x\nSubject: S\n",
  )
  expect outline("note\n{header}Date: 2027-01-05") == ["note", "[S] Date: 2027-01-05"]
}

test "forwards nest, and a quoted one ends with its quotation" {
  text = """
    mine
    Begin forwarded message:
    > From: b@x
    > Subject: B
    >
    > Bob's
    >> From: shop@x
    >> Subject: C
    >>
    >> the shop's
    > Bob's again
    mine again
    """
  expect outline(text)
    == ["mine", "[B] Bob's", "[B] [C] the shop's", "[B] Bob's again", "mine again"]
}

test "a receipt's own From line isn't a header" {
  expect outline("From: Acme\nTo: Ann\nDate: 2027-01-05")
    == ["From: Acme / To: Ann / Date: 2027-01-05"]
}

test "a header with no date doesn't reach into the receipt for one" {
  expect outline("From: a@x\nSubject: S\nVendor: V\nDate: 1/5/27")
    == ["[S] Vendor: V / Date: 1/5/27"]
}

test "a header doesn't take the date of a receipt that's straight above it" {
  header = each(
    "From: a@x\nSent: 6 Jan 2027\nTo: b@x\nSubject: S\nbelow",
    "From: a@x\nSubject: S\nDate: 6 Jan 2027\nTo: b@x\nbelow",
    "Date: 6 Jan 2027\nFrom: a@x\nSubject: S\nbelow",
    "> From: a@x\n> Subject: S\n> below",
  )
  expect outline("Date: 1/5/27\n{header}") == ["Date: 1/5/27", "[S] below"]
  expect outline("Date: 1/5/27\nThanks\n{header}") == ["Date: 1/5/27 / Thanks", "[S] below"]
}

test "a signature is only cut off below a whole receipt" {
  fields = "Date: 1/5/27\nOrder #1\nTotal: 2\n"
  expect outline("{fields}-- \nReceipt from Acme\n-- \nStore: Downtown")
    == ["Date: 1/5/27 / Order #1 / Total: 2 / -- / Receipt from Acme", "-- / Store: Downtown"]
}

test "the rest of a wrapped subject isn't part of the receipt" {
  long = "Fwd: " + "word ".repeat(10) + "on your"
  after = each("\n", "Date: 6 Jan 2027\nTo: b@x\n\n")
  expect outline("From: a@x\nSubject: {long}\nreceipt #55\n{after}Order #1")
    == ["[{long} receipt #55] Order #1"]
  expect outline("From: a@x\nSubject: {long}\nReceipt #55\nTotal: 2\n")
    == ["[{long}] Receipt #55 / Total: 2"]
  expect outline("From: a@x\nSubject: S\nReceipt #55\n\nTotal: 2") == ["[S] Receipt #55 / Total: 2"]
}

test "below a Forwarded message line, a header needs no subject or address" {
  expect outline("Begin forwarded message:\n\nFrom: Acme\nDate: 6 Jan 2027\n\nDate paid: 1/5/27")
    == ["[] Date paid: 1/5/27"]
}

expect outline("From: A <mailto:a@x>\nSent: 6 Jan 2027\n\nbelow") == ["[] below"]

test "a subject that's too long to have been wrapped doesn't go on below" {
  long = "word ".repeat(20).trim()
  expect outline("From: a@x\nSubject: {long}\nReceipt #55\n\nTotal: 2")
    == ["[{long}] Receipt #55 / Total: 2"]
}

test "a header that begins with its date keeps it, above a receipt that has a date and a To" {
  expect outline("Date: 6 Jan 2027\nFrom: a@x\nTo: b@x\nSubject: S\nDate: 1/5/27\nTo: Ann")
    == ["[S] Date: 1/5/27 / To: Ann"]
}

test "a receipt below a signature has to be whole too before it's cut" {
  whole = "Vendor: A\nDate: 1/5/27\nOrder #1\nTotal: 2\n"
  expect outline("{whole}--\nVendor: B\n--\nTotal: 3")[1..] == ["-- / Vendor: B / -- / Total: 3"]
}

expect outline("From: a@x\nSubject: S\n\na\n--- End forwarded message ---\nb") == ["[S] a", "b"]
expect outline("From: a@x\n\nDate: 1/5/27\n\nTotal: 2") == ["[] Date: 1/5/27 / Total: 2"]

test "a double-spaced receipt keeps its date beside a header" {
  expect outline("From: a@x\n\nSubject: S\n\nDate: 1/5/27\n\nTotal: 2")
    == ["[S] Date: 1/5/27 / Total: 2"]
  expect outline("To: Ann\n\nDate: 1/5/27\n\nFrom: a@x\nSent: 6 Jan 2027\nSubject: S\n\nbelow")
    == ["To: Ann / Date: 1/5/27", "[S] below"]
}

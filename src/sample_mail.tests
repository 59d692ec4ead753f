// Builds the mail that tests read.

import codec
import time
import zone

// A receipt's four fields, as it spells them.
pub data Slip {
  vendor: Text,
  date: Text,
  number: Text,
  total: Text,
  number_label: Text = "Receipt number: ",
}

pub const lunch = Slip {
  vendor: "Corner Cafe",
  date: "2027-01-04",
  number: "R-1001",
  total: "12.50",
}

pub const cab = Slip { vendor: "City Cabs", date: "2027-01-04", number: "77", total: "31.00" }
pub const fuel = Slip { vendor: "Fuel Stop", date: "2027-01-04", number: "8", total: "40.125" }
pub const order = Slip { vendor: "Acme", date: "2027-01-04", number: "1", total: "12.50" }

pub fn Slip.text(self) -> Text {
  "Vendor: {@vendor}\nDate: {@date}\n{@number_label}{@number}\nTotal: {@total}\n"
}

pub fn Slip.part(self) -> Text { text_part(@text()) }

// For the many tests that only care about a receipt's number and total.
pub fn receipt_body(number: Str, total: Str = "12.50") -> Text {
  Slip { ..order, date: "2027-01-05", number, total, number_label: "Receipt #" }.text()
}

// The charset is part of a message's bytes, and so of its code.
pub fn text_part(body: Str, has_charset: Bool = true) -> Text {
  "Content-Type: text/plain{if has_charset { "; charset=utf-8" } else { "" }}\n\n{body}"
}

pub fn html_part(text: Str) -> Text { "Content-Type: text/html\n\n{text.replace("\n", "<br>")}" }

pub fn base64_part(content_type: Str, body: Str) -> Text {
  "Content-Type: {content_type}\nContent-Transfer-Encoding: base64\n\n{codec.base64(body)}\n"
}

pub fn pdf(content: Str, name: Str = "") -> Text {
  base64_part(
    if name.is_empty() { "application/pdf" } else { "application/pdf; name={name}" },
    content,
  )
}

pub fn attached(message: Str) -> Text { "Content-Type: message/rfc822\n\n{message}" }

// The boundary comes from the size, so it differs from every boundary inside.
pub fn multipart(parts: [Text], subtype: Str = "mixed") -> Text {
  with_boundary("b{parts.sum(part => part.size)}b", parts, subtype)
}

pub fn with_boundary(boundary: Str, parts: [Text], subtype: Str = "mixed") -> Text {
  body = parts.map(part => "--{boundary}\n{part}\n").join("")
  "Content-Type: multipart/{subtype}; boundary={boundary}\n\n{body}--{boundary}--\n"
}

// What a mail program may leave above an attached message's header.
pub table FirstLine | text: Str {
  nothing           | ""
  blank             | "\n"
  blank_crlf        | "\r\n"
  spaces            | " \t\n"
  separator         | "From till@x Mon Jan  4 09:00:00 2027\n"
  escaped           | ">From till@x Mon Jan  4 09:00:00 2027\n"
}

// A text that has no receipt.
pub const note = text_part("See you on Friday.\n", has_charset: false)

pub fn below_note(part: Str) -> Text { multipart([note, part]) }

pub const terms = pdf("%PDF-1.4 terms\n", "terms.pdf")

// Sets `terms` aside.
pub const terms_row = "x2d37f559acca,none,,,\n"

pub fn mail(sender: Str, subject: Str, part: Str) -> Text {
  "From: {sender}\nSubject: {subject}\n{part}"
}

pub fn with_parts(parts: [Text]) -> Text { mail("ann@x", "Claim", multipart(parts)) }

pub fn shop_mail(number: Str, total: Str = "12.50") -> Text {
  mail("Acme <shop@acme.example>", "Your receipt", text_part(receipt_body(number, total)))
}

pub fn forward(sender: Str, subject: Str, message: Str) -> Text {
  mail(sender, subject, multipart([text_part("Please pay this back."), attached(message)]))
}

fn in_2027(month: Int, day: Int, clock: Str) -> Moment {
  time.parse("2027-{month.zero_pad(2)}-{day.zero_pad(2)}T{clock}Z") else panic("that's a time")
}

pub fn jan(day: Int, clock: Str = "09:00:00") -> Moment { in_2027(1, day, clock) }
pub fn feb(day: Int, clock: Str = "09:00:00") -> Moment { in_2027(2, day, clock) }

// Writes `message` as a mailbox stores it. A time of `Moment.epoch()` stands for an unknown one.
pub fn submission(message: Str, at: Moment = jan(7, "08:00:00"), sender: Str = "relay@x") -> Text {
  "From {sender} {zone.format("%a %b %e %T %Y", at)}\n{message}\n"
}

// Each of `rows` ends with a newline.
pub fn entered_file(rows: Str) -> Text { "code,vendor,date,total,number\n{rows}" }

// Builds the mail that tests read.

import codec

pub fn receipt_body(number: Str, total: Str = "12.50") -> Text {
  "Vendor: Acme\nDate: 2027-01-05\nReceipt #{number}\nTotal: {total}\n"
}

pub fn text_part(body: Str) -> Text { "Content-Type: text/plain; charset=utf-8\n\n{body}" }

pub fn base64_part(content_type: Str, body: Str) -> Text {
  "Content-Type: {content_type}\nContent-Transfer-Encoding: base64\n\n{codec.base64(body)}\n"
}

pub fn attached(message: Str) -> Text { "Content-Type: message/rfc822\n\n{message}" }

// The boundary comes from the size, so it differs from every boundary inside.
pub fn multipart(parts: [Text], subtype: Str = "mixed") -> Text {
  with_boundary("b{parts.sum(part => part.size)}b", parts, subtype)
}

pub fn with_boundary(boundary: Str, parts: [Text], subtype: Str = "mixed") -> Text {
  body = parts.map(part => "--{boundary}\n{part}\n").join("")
  "Content-Type: multipart/{subtype}; boundary={boundary}\n\n{body}--{boundary}--\n"
}

pub fn mail(sender: Str, subject: Str, part: Str) -> Text {
  "From: {sender}\nSubject: {subject}\n{part}"
}

pub fn shop_mail(number: Str, total: Str = "12.50") -> Text {
  mail("Acme <shop@acme.example>", "Your receipt", text_part(receipt_body(number, total)))
}

pub fn forward(sender: Str, subject: Str, message: Str) -> Text {
  mail(sender, subject, multipart([text_part("Please pay this back."), attached(message)]))
}

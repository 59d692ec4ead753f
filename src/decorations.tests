import ./sample_mail { base64_part, html_part, multipart, receipt_body, text_part, with_parts }
import ./search { outline }

test "a mail's signature isn't reported" {
  parts = [
    text_part(receipt_body("R1")),
    base64_part("application/pkcs7-signature", each("sig", "s".repeat(20_000))),
  ]
  expect outline(multipart(parts, "signed")) == ["R1"]
}

test "an inline photo that no text shows is reported" {
  photo = "Content-Type: image/jpeg\nContent-Disposition: inline; filename=IMG_1.jpg\n"
    + "Content-ID: <a@phone>\n\nJPEG"
  expect outline(with_parts([text_part(receipt_body("R1")), photo]))
    == ["R1", "1:IMG_1.jpg/image/jpeg"]
}

data Picture { has_id: Bool, is_attachment: Bool, is_shown: Bool }

test "a small picture is reported unless it's inline and the message's HTML shows it" (
  pictures: List<Picture>,
) {
  (open, close) =
    each((`<img src="cid:`, `">`), ("<img src=CID:", ">"), ("<p style='background:url(cid:", ")'>"))
  mark = each("@", "%40")
  var page = receipt_body("R1"), parts = List<Text>(), expected: List<Text> = ["R1"]
  for at, picture in pictures {
    // Each ID begins with all the earlier ones.
    domain = "x".repeat(at + 1)
    id = if picture.has_id { "Content-ID: <p@{domain}>\n" } else { "" }
    disposition = if picture.is_attachment { "attachment" } else { "inline" }
    parts.push("Content-Type: image/png\nContent-Disposition: {disposition}\n{id}\nPNG")
    if picture.is_shown { page.add("{open}p{mark}{domain}{close}") }
    if picture.is_attachment or not (picture.has_id and picture.is_shown) {
      expected.push("{at + 1}:/image/png")
    }
  }

  expect outline(multipart([html_part(page)] + parts, "related")) == expected
}

test "a pasted picture is reported if it has 20,000 bytes once it's decoded" {
  size = each(19_999, 20_000)
  picture = "Content-ID: <a>\n" + each(
    base64_part("image/png; name=shot.png", "x".repeat(size)),
    "Content-Type: image/png; name=shot.png\n\n{"x".repeat(size)}",
  )
  page = html_part(receipt_body("R1") + `<img src="cid:a">`)
  expected: List<Text> = if size == 20_000 { ["R1", "1:shot.png/image/png"] } else { ["R1"] }
  expect outline(multipart([page, picture], "related")) == expected
  expect outline(multipart([text_part("Hi"), multipart([page, picture], "related")], "alternative"))
    == expected
}

import ./sample_mail { attached, base64_part, mail, receipt_body, with_parts }
import ./search { outline }

fn encoded_shop_mail() -> Text {
  mail("till@x", "Receipt", base64_part("text/plain", receipt_body("R1")))
}

test "an attached message's encoded receipt is found below a blank line or a >From line" {
  part = each(
    attached("\n" + encoded_shop_mail()),
    base64_part(
      "application/octet-stream; name=a.eml",
      ">From till@x Mon Jan  4 09:00:00 2027\n" + encoded_shop_mail(),
    ),
  )
  expect outline(with_parts([part])) == ["1/R1"]
}

test "a first line is only skipped above a header that has a Content- field" {
  expect outline(with_parts([attached("\n" + receipt_body("R1"))])) == ["1/R1"]
  expect outline(with_parts([attached("\nFrom: a@x\nSubject: S\n\n{receipt_body("R1")}")]))
    == ["1/inline/R1"]
  expect outline(with_parts([attached("\n\n" + encoded_shop_mail())])) == ["1/no receipt"]
  expect outline(with_parts([attached("\n" + encoded_shop_mail().replace("Content", "cONTENT"))]))
    == ["1/R1"]
}

test "a skipped first line doesn't hide another stray line" {
  skipped = ">From till@x\n" + encoded_shop_mail()
  stray = "Subject: a\nb\n"
  expect outline(stray + with_parts([attached(skipped)])) == ["damaged", "1/R1"]
  expect outline(with_parts([attached(skipped.replace("Subject:", "{stray}To:"))]))
    == ["1/damaged", "1/R1"]
}

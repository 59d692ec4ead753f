// Writes drawn claims and the clerk's rows for them, and works out from the rules in README.md and
// NOTES.md what the report should say. Nothing here calls the code that reads mail or rows.

import codec
import sha256
import ./sample_mail { attached, base64_part, mail, multipart, receipt_body, text_part }

// Receipts differ only in their numbers, so none is a near match.
pub type Number = Int where 1 <= it <= 3

pub type Passage = good(Number) | one_rejected | two_rejected_around(Number)
pub type Passages = List<Passage> where it.size <= 2
pub type Attachment = pdf(is_photo: Bool) | text_file(Passages) | message(Message)
pub type Attachments = List<Attachment> where it.size <= 3
pub data Message { passages: Passages, attachments: Attachments }

fn Passage.text(self) -> Text {
  match self {
    :good(number) => receipt_body("{number}")
    :one_rejected => "Total: 5\n"
    :two_rejected_around(number) =>
      receipt_body("8", "1.005") + receipt_body("{number}") + receipt_body("9", "2.005")
  }
}

// The first passage is the text's own, and the next is an inline forward.
fn text_of(passages: [Passage]) -> Text {
  if passages.is_empty() { return "Hi\n" }
  passages.map(passage => passage.text()).join("\nFrom: shop@x\nSubject: Receipt\n\n")
}

fn pdf_bytes(is_photo: Bool) -> Text { "%PDF {is_photo}" }

pub fn Message.text(self) -> Text {
  parts = @attachments.map(attachment => match attachment {
    :pdf(is_photo) => base64_part("application/pdf", pdf_bytes(is_photo))
    :text_file(passages) => base64_part("text/plain; name=r.txt", text_of(passages))
    :message(inner) => attached(inner.text())
  })

  mail("ann@x", "Claim", multipart([text_part(text_of(@passages))] + parts))
}

fn code_of(text: Str) -> Text { "x" + codec.hex(sha256.sha256(text))[..12] }

fn Passage.code(self) -> Text { code_of(@text().trim().replace("\n", " ")) }

fn Message.code(self) -> Text { code_of(@text().trim()) }

// Every code that a drawn row can have.
fn all_codes() -> List<Text> {
  passages: List<Passage> = [:one_rejected] + [1, 2, 3].map(n => Passage.two_rejected_around(n))
  files: List<Text> = [pdf_bytes(false), pdf_bytes(true), text_of([])]
  messages = [
    Message { passages: [], attachments: [] },
    Message { passages: [], attachments: [:pdf(false)] },
  ]
  passages.map(passage => passage.code())
    + files.map(text => code_of(text))
    + messages.map(message => message.code())
}

// A row with no number is a `none`.
pub data Row { code: u8, number: Number? }

fn Row.code_text(self) -> Text { all_codes()[@code % 9] }

// Leaves out each row that would make the file bad.
pub fn good_rows(drawn: [Row]) -> List<Row> {
  var rows = List<Row>()
  for row in drawn {
    is_bad = rows.any(above => {
      above.code % 9 == row.code % 9
        and (above.number == row.number or above.number is none or row.number is none)
    })

    if not is_bad { rows.push(row) }
  }

  rows
}

pub fn Row.line(self) -> Text {
  "{@code_text()},{@number.map(number => "ACME,5 Jan 2027,12.5,{number}") else "none,,,"}\n"
}

// What one submission adds to the report. An item `continues` the passage of the one before it.
pub type Due = listed(Number, is_entered: Bool) | by_hand(code: Text, continues: Bool) | set_aside

fn due_for_item(code: Str, continues: Bool, rows: [Row]) -> List<Due> {
  own = rows.filter(row => row.code_text() == code)
  if own.is_empty() { return [:by_hand(code, continues)] }
  if own[0].number is none { return [:set_aside] }
  if continues { return [] }

  own.filter_map(row => row.number).map(number => Due.listed(number, true))
}

fn Passage.due(self, rows: [Row]) -> List<Due> {
  match self {
    :good(number) => [:listed(number, false)]
    :one_rejected => due_for_item(@code(), false, rows)
    :two_rejected_around(number) => due_for_item(@code(), false, rows)
      + [Due.listed(number, false)]
      + due_for_item(@code(), true, rows)
  }
}

pub fn Message.due(self, rows: [Row]) -> List<Due> {
  own = @passages.flat_map(passage => passage.due(rows))
  var all = copy own
  for attachment in @attachments {
    in_file = match attachment {
      :pdf(is_photo) => due_for_item(code_of(pdf_bytes(is_photo)), false, rows)
      :text_file([]) => due_for_item(code_of(text_of([])), false, rows)
      :text_file(passages) => passages.flat_map(passage => passage.due(rows))
      :message(inner) => {
        all.append(inner.due(rows))
        continue
      }
    }

    for due in in_file {
      is_in_text = due is :listed(number, true)
        and (own.has(:listed(number, false)) or own.has(:listed(number, true)))
      if not is_in_text { all.push(due) }
    }
  }

  has_only_files = @passages.is_empty() and not @attachments.any(inner => inner is :message(_))
  if has_only_files and all.all(due => due is :set_aside) {
    all.append(due_for_item(@code(), false, rows))
  }

  all
}

// The same chain of messages, with no files at any depth.
pub fn Message.without_files(self) -> Message {
  var attachments: Attachments = []
  for attachment in @attachments {
    if attachment is :message(inner) { attachments.push(:message(inner.without_files())) }
  }

  Message { passages: @passages, attachments }
}

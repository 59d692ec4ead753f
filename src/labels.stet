// The labels that a receipt gives its fields, and how to part one from its value, as in
// "Total: $12.50".

import unicode
import ./dates
import ./line { single_spaced }
import ./money
import ./receipt { Field }

pub const plain_total_rank = 1

// This is below every label of a vendor.
pub const last_vendor_rank = 4

// A phrase runs straight into its value. A bare noun has other uses, as in "Order: two coffees".
pub type Style = label | phrase | bare_noun

// Of the labels that a receipt gives one field, the one with the lowest rank counts.
pub data Label { text: Text, field: Field, rank: Size, style: Style }

fn labels_for(field: Field, rank: Size, texts: Str, style: Style = :label) -> List<Label> {
  texts.split_text(", ").map(text => Label { text, field, rank, style })
}

fn number_labels(noun: Str, rank: Size) -> List<Label> {
  [" #", "#", " no", " no.", " number", " id"].flat_map(
    suffix => labels_for(:number, rank, noun + suffix)
  ) + labels_for(:number, rank + 4, noun, :bare_noun)
}

const known_labels: List<Label> = labels_for(
  :vendor,
  0,
  "vendor, vendor name, merchant, merchant name",
)
  + labels_for(:vendor, 1, "store, store name, shop, seller, sold by, supplier")
  + labels_for(:vendor, 2, "receipt from, your receipt from, invoice from", :phrase)
  + labels_for(:vendor, 3, "thank you for shopping at, thanks for shopping at", :phrase)
  + labels_for(:date, 0, "date, receipt date, purchase date, date of purchase, transaction date")
  + labels_for(:date, 1, "date paid, payment date, paid on")
  + labels_for(:date, 2, "invoice date, date of issue, order date")
  + labels_for(:total, 0, "grand total")
  + labels_for(:total, plain_total_rank, "total, total amount, order total, total (incl. vat)")
  + labels_for(:total, plain_total_rank, "total incl. vat, total incl. tax, total including tax")
  + labels_for(:total, 2, "total paid, amount paid, total charged, amount charged")
  + labels_for(:total, 3, "total due, amount due, amount")
  + number_labels("receipt", 0)
  + number_labels("invoice", 1)
  + number_labels("order", 2)
  + number_labels("transaction", 3)

fn Label.begins(self, cell: Str) -> Bool {
  cell.first_bytes(@text.size).equals_no_case_ascii(@text)
    and (@text.ends_with("#") or @text.ends_with(".") or not continues_word(cell, @text.size))
}

pub fn continues_word(text: Str, at: Size) -> Bool {
  text.bytes.decode_char(at) is some((c, _)) and (unicode.is_letter(c) or c.is_digit())
}

// A label and what follows it. `has_gap` is true if they're laid out in columns, and
// `has_more_columns` if the value is too.
pub data Labelled {
  label: Label,
  value: Text,
  has_colon: Bool,
  has_gap: Bool,
  has_more_columns: Bool,
}

const dots_and_spaces = ascii_set(". \t")
const letters = ascii_set_where(c => c is 'a'..='z' | 'A'..='Z')

// Two spaces may be inside a name.
pub const column_gap = "   "

pub fn split_columns(cell: Str) -> List<Text> {
  cell.replace("\t", column_gap).split_text(column_gap).map(column => copy column.trim())
}

pub fn has_letter(text: Str) -> Bool { text.char_list().any(c => unicode.is_letter(c)) }

// Leaves off the first later column that begins with words and a colon, and all that follows it.
pub fn before_labelled_column(text: Str) -> Str {
  var start = 0
  for at, byte in text.bytes {
    if byte != ':' { continue }

    (before, column) = text[start..at].trim_end().cut_last_text(column_gap)
    if column is some(label) and has_letter(label.words().first() else "") {
      is_in_time = text[at - 1].is_digit() and text.get(at + 1) is some('0'..='9')
      if not is_in_time { return text[..start + before.size].trim_end() }
    }

    start = at + 1
  }

  text
}

fn before_web_address(text: Str) -> Str {
  for at, byte in text.bytes {
    if byte != ' ' { continue }

    scheme = text[at + 1..].first_bytes("https://".size).lower_ascii()
    if scheme == "https://" or scheme.starts_with("http://") { return text[..at].trim_end() }
  }

  text
}

// The part of `rest` that's the field's value, with its columns. A date or a total has a form of
// its own, but any words that follow a vendor or a number would pass for part of it.
pub fn value_in(field: Field, rest: Str) -> Text {
  text = rest.trim().replace("\t", column_gap)
  match field {
    :date | :total => text
    :vendor | :number => copy before_labelled_column(before_web_address(text))
  }
}

pub fn split_label(cell: Str) -> Labelled? {
  // Testing the first letter is much quicker than the whole label, and rules most of them out.
  initial = (try cell.get(0)).lower_ascii()
  fitting = known_labels.filter(known => known.text[0] == initial and known.begins(cell))
  label = try fitting.max_by(known => known.text.size)
  after = cell[label.text.size..]
  has_leader = after.trim_start().starts_with("..")
  rest = if has_leader { after.trim_start_chars(dots_and_spaces) } else { after.trim_start() }
  value = value_in(label.field, rest.trim_prefix(":"))
  Labelled {
    label,
    value: single_spaced(value),
    has_colon: rest.starts_with(":"),
    has_gap: has_leader or after.starts_with("\t") or after.starts_with("  "),
    has_more_columns: value.contains(column_gap),
  }
}

// Whether `value` has the field's form. That tells a field from prose, such as "Total savings $3".
pub fn has_form_of(field: Field, value: Str) -> Bool {
  match field {
    :vendor => true
    :date => dates.parse_date(value, :month_first) is not none
    :number => value.words().all(word => word.bytes.any(byte => byte.is_digit()))
    :total => {
      _ = money.parse_total(value) catch e { return e is not :not_an_amount }
      true
    }
  }
}

// Whether a value that lacks its field's form may be that field all the same, as in "Total kr 5".
fn Labelled.may_be_meant(self) -> Bool {
  word = @value[..@value.skip(0, letters)]
  @value.bytes.any(byte => byte.is_digit()) and match @label.field {
    :total => @has_gap or word.size <= 2 or money.is_currency(word)
    :date => @has_gap or word.is_empty() or dates.looks_like_date(@value)
    :vendor | :number => false
  }
}

// A name that links to a mail address is followed by that address in a mail's plain version.
pub fn without_address(value: Str) -> Str {
  if value.replace("[mailto:", "<").cut('<') is (name, some(rest))
      and rest.has('@')
      and not name.is_empty() {
    value[..name.size].trim()
  } else {
    value
  }
}

// How well a value fits its label. One that's `odd` may be the field, but isn't written like it.
pub type Fit = clear | odd | not_a_field

pub fn Labelled.fit(self) -> Fit {
  value = without_address(@value)
  if receipt.normalize(value).is_empty() { return :not_a_field }

  is_clear = match @label.style {
    :phrase => true
    :label if @has_colon => true
    :label if @label.field is :vendor => @has_gap and not @has_more_columns
    :label | :bare_noun => has_form_of(@label.field, value)
  }

  if is_clear { :clear } else if @may_be_meant() { :odd } else { :not_a_field }
}

pub fn gives_field(cell: Str) -> Bool {
  split_label(cell) is some(found) and found.fit() is not :not_a_field
}

// Whether a cell gives a field, or is a label whose value comes later.
pub fn starts_field(cell: Str) -> Bool {
  split_label(cell) is some(found) and (found.value.is_empty() or found.fit() is not :not_a_field)
}

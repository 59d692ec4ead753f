// Finds the labelled values in a text's lines, such as "Total: $12.50".

import unicode
import ./dates
import ./cells { Cell, cells_of }
import ./line { Line, plain_text, single_spaced }
import ./money
import ./receipt { Field }

// A receipt may give a field under several labels. The lowest rank is the one that counts. A
// doubtful mention seems to give its field, but its value can't be relied on. Its position is that
// of its label's cell.
pub data Mention { field: Field, rank: Size, value: Text, is_doubtful: Bool, position: Size = 0 }

const plain_total_rank = 1

// Whether it's a total whose label ranks below "Total".
pub fn Mention.is_lesser_total(self) -> Bool { @field is :total and @rank > plain_total_rank }

// A phrase runs straight into its value. A bare noun has other uses, as in "Order: two coffees".
pub type Style = label | phrase | bare_noun

pub data Label { text: Text, field: Field, rank: Size, style: Style }

fn labels_for(field: Field, rank: Size, texts: Str, style: Style = :label) -> List<Label> {
  texts.split_text(", ").map(text => Label { text, field, rank, style })
}

fn number_labels(noun: Str, rank: Size) -> List<Label> {
  [" #", "#", " no", " no.", " number", " id"].flat_map(
    suffix => labels_for(:number, rank, noun + suffix)
  ) + labels_for(:number, rank + 4, noun, :bare_noun)
}

const known_labels: List<Label> = labels_for(
  :vendor,
  0,
  "vendor, vendor name, merchant, merchant name",
)
  + labels_for(:vendor, 1, "store, store name, shop, seller, sold by, supplier")
  + labels_for(:vendor, 2, "receipt from, your receipt from, invoice from", :phrase)
  + labels_for(:vendor, 3, "thank you for shopping at, thanks for shopping at", :phrase)
  + labels_for(:date, 0, "date, receipt date, purchase date, date of purchase, transaction date")
  + labels_for(:date, 1, "date paid, payment date, paid on")
  + labels_for(:date, 2, "invoice date, date of issue, order date")
  + labels_for(:total, 0, "grand total")
  + labels_for(:total, plain_total_rank, "total, total amount, order total, total (incl. vat)")
  + labels_for(:total, plain_total_rank, "total incl. vat, total incl. tax, total including tax")
  + labels_for(:total, 2, "total paid, amount paid, total charged, amount charged")
  + labels_for(:total, 3, "total due, amount due, amount")
  + number_labels("receipt", 0)
  + number_labels("invoice", 1)
  + number_labels("order", 2)
  + number_labels("transaction", 3)

fn Label.begins(self, cell: Str) -> Bool {
  cell.first_bytes(@text.size).equals_no_case_ascii(@text)
    and (@text.ends_with("#") or @text.ends_with(".") or not continues_word(cell, @text.size))
}

pub fn continues_word(text: Str, at: Size) -> Bool {
  text.bytes.decode_char(at) is some((c, _)) and (unicode.is_letter(c) or c.is_digit())
}

// A label and what follows it. `has_gap` is true if they're laid out in columns, and
// `has_more_columns` if the value is too. If it `is_stacked`, the value is the top of a stack and
// may be another label's, so its form says nothing.
pub data Labelled {
  label: Label,
  value: Text,
  has_colon: Bool,
  has_gap: Bool,
  has_more_columns: Bool,
  is_stacked: Bool = false,
}

const dots_and_spaces = ascii_set(". \t")
const letters = ascii_set_where(c => c is 'a'..='z' | 'A'..='Z')

// Two spaces may be inside a name.
pub const column_gap = "   "

pub fn split_columns(cell: Str) -> List<Text> {
  cell.replace("\t", column_gap).split_text(column_gap).map(column => copy column.trim())
}

fn has_letter(text: Str) -> Bool { text.char_list().any(c => unicode.is_letter(c)) }

// Leaves off the first later column that begins with words and a colon, and all that follows it.
pub fn before_labelled_column(text: Str) -> Str {
  var start = 0
  for at, byte in text.bytes {
    if byte != ':' { continue }

    (before, column) = text[start..at].trim_end().cut_last_text(column_gap)
    if column is some(label) and has_letter(label.words().first() else "") {
      is_in_time = text[at - 1].is_digit() and text.get(at + 1) is some('0'..='9')
      if not is_in_time { return text[..start + before.size].trim_end() }
    }

    start = at + 1
  }

  text
}

fn before_web_address(text: Str) -> Str {
  for at, byte in text.bytes {
    if byte != ' ' { continue }

    scheme = text[at + 1..].first_bytes("https://".size).lower_ascii()
    if scheme == "https://" or scheme.starts_with("http://") { return text[..at].trim_end() }
  }

  text
}

// The part of `rest` that's the field's value, with its columns. A date or a total has a form of
// its own, but any words that follow a vendor or a number would pass for part of it.
fn value_in(field: Field, rest: Str) -> Text {
  text = rest.trim().replace("\t", column_gap)
  match field {
    :date | :total => text
    :vendor | :number => copy before_labelled_column(before_web_address(text))
  }
}

pub fn split_label(cell: Str) -> Labelled? {
  // Testing the first letter is much quicker than the whole label, and rules most of them out.
  initial = (try cell.get(0)).lower_ascii()
  fitting = known_labels.filter(known => known.text[0] == initial and known.begins(cell))
  label = try fitting.max_by(known => known.text.size)
  after = cell[label.text.size..]
  has_leader = after.trim_start().starts_with("..")
  rest = if has_leader { after.trim_start_chars(dots_and_spaces) } else { after.trim_start() }
  value = value_in(label.field, rest.trim_prefix(":"))
  Labelled {
    label,
    value: single_spaced(value),
    has_colon: rest.starts_with(":"),
    has_gap: has_leader or after.starts_with("\t") or after.starts_with("  "),
    has_more_columns: value.contains(column_gap),
  }
}

// Whether `value` has the field's form. That tells a field from prose, such as "Total savings $3".
pub fn has_form_of(field: Field, value: Str) -> Bool {
  match field {
    :vendor => true
    :date => dates.parse_date(value, :month_first) is not none
    :number => value.words().all(word => word.bytes.any(byte => byte.is_digit()))
    :total => {
      _ = money.parse_total(value) catch e { return e is not :not_an_amount }
      true
    }
  }
}

// Whether a value that lacks its field's form may be that field all the same, as in "Total kr 5".
fn Labelled.may_be_meant(self) -> Bool {
  word = @value[..@value.skip(0, letters)]
  @value.bytes.any(byte => byte.is_digit()) and match @label.field {
    :total => @has_gap or word.size <= 2 or money.is_currency(word)
    :date => @has_gap or word.is_empty() or dates.looks_like_date(@value)
    :vendor | :number => false
  }
}

// A name that links to a mail address is followed by that address in a mail's plain version.
fn without_address(value: Str) -> Str {
  if value.replace("[mailto:", "<").cut('<') is (name, some(rest))
      and rest.has('@')
      and not name.is_empty() {
    value[..name.size].trim()
  } else {
    value
  }
}

const sentence_marks = ascii_set(".!,")

const sentence_openers: List<Text> = """
  we we're we'll you you're your it it's this here here's below if please thank thanks see come have
  """.words()
  .map(word => copy word)

// The name that follows a phrase ends where the next sentence begins. A point alone doesn't show
// that, as in "St. John's".
fn before_next_sentence(value: Str) -> Text {
  words = value.words().list()
  for at in 1..words.size {
    if sentence_marks.has(words[at - 1][words[at - 1].size - 1])
        and sentence_openers.has(words[at].lower_ascii().replace("’", "'")) {
      return words[..at].join(" ").trim_end_chars(sentence_marks)
    }
  }

  value.trim_suffix("!")
}

// This is below every label of a vendor.
const last_vendor_rank = 4

// "Store: 0421" is a branch and "Shop | Help" is a menu, unless nothing else names the vendor.
fn Labelled.rank(self) -> Size {
  is_branch = not @is_stacked and not has_letter(@value)
  is_menu = @label.text is "shop" | "store" and not @has_colon
  is_last_resort = @label.field is :vendor and (is_branch or is_menu)
  if is_last_resort { last_vendor_rank } else { @label.rank }
}

fn Labelled.to_mention(self, is_doubtful: Bool) -> Mention {
  value = without_address(@value)
  Mention {
    field: @label.field,
    rank: @rank(),
    value: if @label.style is :phrase { before_next_sentence(value) } else { value },
    is_doubtful,
  }
}

fn Labelled.mention(self) -> Mention? {
  if @is_stacked { return @to_mention(is_doubtful: true) }

  value = without_address(@value)
  if receipt.normalize(value).is_empty() { return none }

  is_field = match @label.style {
    :phrase => true
    :label if @has_colon => true
    :label if @label.field is :vendor => @has_gap and not @has_more_columns
    :label | :bare_noun => has_form_of(@label.field, value)
  }

  if is_field or @may_be_meant() { @to_mention(is_doubtful: not is_field) } else { none }
}

pub fn gives_field(cell: Str) -> Bool { split_label(cell)?.mention() is not none }

// Whether a cell gives a field, or is a label whose value comes later.
fn starts_field(cell: Str) -> Bool {
  split_label(cell) is some(found) and (found.value.is_empty() or found.mention() is not none)
}

// Whether the cell below a label is its value, and not what follows a label that was left blank.
// A date or a total that's wrongly taken can't be read, but any words would pass for the others.
fn is_value_below(field: Field, below: Str) -> Bool {
  written = value_in(field, below)
  value = without_address(written)
  not starts_field(below) and match field {
    :date | :total => true
    :vendor => not value.has(':')
    :number => not value.has(':')
      and (value.bytes.any(byte => byte.is_digit()) or value == value.upper_ascii())
  }
}

// Whether a table's cell is just a vendor's label, which needs its value beside it.
pub fn is_vendor_label(cell: Str) -> Bool {
  not cell.has('\t')
    and split_label(plain_text(cell)) is some(found)
    and found.label.field is :vendor
    and found.value.is_empty()
}

// Whether a table's cell begins a field, which would be missed in the middle of a line. A total is
// found there, and a vendor's label with no colon is a heading or part of a menu.
pub fn needs_own_line(cell: Str) -> Bool {
  found = split_label(plain_text(cell)) else return false
  match found.label.field {
    :total => false
    :vendor => found.has_colon or found.label.style is :phrase
    :date | :number => true
  }
}

// Whether `text` is an amount, however its sign is written.
fn is_signed_amount(text: Str) -> Bool {
  var unsigned = ""
  for c in text.chars {
    unsigned.push_char(if c is '+' | '-' | '\u{2212}' | '–' | '(' | ')' { ' ' } else { c })
  }

  has_form_of(:total, text) or has_form_of(:total, unsigned.trim())
}

// Whether a total is only the top of a column, as when Subtotal, Tax and Total are above their
// three amounts. That's less likely if it's beside its label.
fn tops_column(total: Str, next: Str, is_below_label: Bool) -> Bool {
  if is_below_label { return is_signed_amount(next) }

  (next.has('.') or next.has(','))
    and money.amount_of(next) is some(cents)
    and money.amount_of(total) != some(cents)
}

pub fn find_mentions(lines: [Line]) -> List<Mention> { mentions_in(cells_of(lines)) }

// Returns the mentions in the order that they're written.
pub fn mentions_in(cells: [Cell]) -> List<Mention> {
  var mentions = List<Mention>()
  for at, cell in cells {
    var found = split_label(cell.line.text) else continue
    is_below = found.value.is_empty()
      and cells.get(at + 1) is some(below)
      and if cell.line.ends_stack {
        not starts_field(below.line.text)
      } else {
        is_value_below(found.label.field, below.line.text)
      }

    value_at = if is_below { at + 1 } else { at }
    if is_below {
      found.value = single_spaced(value_in(found.label.field, cells[value_at].line.text))
      found.is_stacked = cell.line.ends_stack
    }

    var mention = found.mention() else continue
    mention.position = at
    if mention.field is :total {
      // Below a table's last heading comes its first row, which often begins with a quantity.
      may_be_quantity =
        is_below and not found.has_colon and mention.value.bytes.all(byte => byte.is_digit())
      if may_be_quantity
          or cell.may_belong_to_item
          or cells[value_at].line.has_tag_inside(mention.value.cut_text(" (").0)
          or (cells.get(value_at + 1) is some(next)
            and tops_column(mention.value, next.line.text, is_below)) {
        mention.is_doubtful = true
      }
    }

    mentions.push(mention)
  }

  mentions
}

// Every reason not to rely on a value that was found for a label.

import ./cells { Cell }
import ./labels { Fit, has_form_of }
import ./money
import ./receipt { Field }

// Where a label's value is. It's `stacked` if the label ends a table's cell of several lines, and
// the value begins the next cell, which has several too.
pub type Placing = beside | below | stacked

// A value, and how it was found. `cells` are those of its passage, from its label's on.
pub data Sighting {
  field: Field,
  value: Str,
  fit: Fit,
  has_colon: Bool,
  placing: Placing,
  cells: [Cell],
}

pub fn Sighting.is_doubtful(self) -> Bool {
  if @placing is :stacked or @fit is :odd { return true }

  @field is :total
    and (@may_be_quantity() or @cells[0].may_belong_to_item or @has_tag_inside() or @tops_column())
}

fn Sighting.value_at(self) -> Size {
  if @placing is :beside { 0 } else { 1 }
}

// Below a table's last heading comes its first row, which often begins with a quantity.
fn Sighting.may_be_quantity(self) -> Bool {
  @placing is :below and not @has_colon and @value.bytes.all(byte => byte.is_digit())
}

// A tag between two digits may raise the cents or hide a digit. A remark in brackets isn't part of
// the amount. No label has a digit, so the amount's are the first in its cell.
fn Sighting.has_tag_inside(self) -> Bool {
  (amount, _) = @value.cut_text(" (")
  @cells[@value_at()].line.has_tag_inside(amount)
}

// Whether a total is only the top of a column, as when Subtotal, Tax and Total are above their
// three amounts. That's less likely if it's beside its label.
fn Sighting.tops_column(self) -> Bool {
  below = @cells.get(@value_at() + 1) else return false
  next = below.line.text
  if @placing is :below { return is_signed_amount(next) }

  (next.has('.') or next.has(','))
    and money.amount_of(next) is some(cents)
    and money.amount_of(@value) != some(cents)
}

// Whether `text` is an amount, however its sign is written.
fn is_signed_amount(text: Str) -> Bool {
  var unsigned = ""
  for c in text.chars {
    unsigned.push_char(if c is '+' | '-' | '\u{2212}' | '–' | '(' | ')' { ' ' } else { c })
  }

  has_form_of(:total, text) or has_form_of(:total, unsigned.trim())
}

// Finds the amounts whose labels begin with the word "Total" but aren't known, such as "Total with
// tip". One of them may be the receipt's real total.

import ./cells { Cell }
import ./labels {
  before_labelled_column, column_gap, continues_word, has_form_of, split_columns, split_label,
}
import ./line { single_spaced }
import ./money

// Its position is that of its label's cell.
pub data UnknownTotal { value: Text, position: Size }

const total_word = "total"

fn begins_with_total(text: Str) -> Bool {
  text.first_bytes(total_word.size).equals_no_case_ascii(total_word)
    and not continues_word(text, total_word.size)
}

// Whether `text` begins with a label that only starts as a known one does.
fn has_unknown_label(text: Str) -> Bool {
  split_label(text) is some(found)
    and not (found.value.is_empty() or found.has_colon or has_form_of(:total, found.value))
}

// The amount that ends `text`, with its currency and any remark in brackets.
fn last_amount(text: Str) -> Text? {
  (_, after_dots) = text.cut_last_text("..")
  spaced = (after_dots else text).replace(":", " : ")
  (amount, remark) = if spaced.ends_with(")") { spaced.cut_last_text(" (") } else { (spaced, none) }
  words = amount.words().list()
  number_at = try words.find_last_where(word => not money.is_currency(word))
  label_end = words[..number_at].find_last_where(word => not money.is_currency(word))
  value =
    words[label_end.map(at => at + 1) else 0..].join(" ") + (remark.map(rest => " ({rest}") else "")
  if has_form_of(:total, value) { value } else { none }
}

// Returns the unknown totals in the order that they're written.
pub fn unknown_totals_in(cells: [Cell]) -> List<UnknownTotal> {
  var totals = List<UnknownTotal>()
  for position, cell in cells {
    columns = split_columns(cell.line.text)
    for at, column in columns {
      if not begins_with_total(column) { continue }

      later = columns[at + 1..]
      end = at + 1 + (later.find_where(next => begins_with_total(next)) else later.size)
      row = columns[at..end].join(column_gap)
      text = before_labelled_column(row)
      if not has_unknown_label(text) { continue }

      if last_amount(text) is some(value) {
        totals.push(UnknownTotal { value, position })
      } else if columns.size == 1
          and (text.cut(':').1 else "").is_empty()
          and cells.get(position + 1) is some(below)
          and has_form_of(:total, below.line.text) {
        totals.push(UnknownTotal { value: single_spaced(below.line.text), position })
      }
    }
  }

  totals
}

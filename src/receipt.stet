// A receipt, and what makes two of them the same.

import time
import unicode
import ./money

pub table Field | title: Str {
  vendor        | "vendor"
  date          | "date"
  total         | "total"
  number        | "receipt number"
}

// The vendor and the number are as the receipt spells them.
pub data Receipt { vendor: Text, date: time.Date, total: money.Cents, number: Text }

pub data Identity { vendor: Text, date: time.Date, total: money.Cents, number: Text }

fn is_significant(c: Char) -> Bool {
  (unicode.is_letter(c)
      or unicode.is_digit(c)
      or unicode.category(c) is :spacing_mark | :nonspacing_mark)
    and not unicode.is_default_ignorable(c)
}

// Drops case, spacing, punctuation and invisible characters, which change when a receipt is retyped
// or goes through another mail program.
pub fn normalize(name: Str) -> Text {
  var kept = ""
  for c in unicode.fold_full(unicode.nfkd(name)).chars {
    if is_significant(c) { kept.push_char(c) }
  }

  kept
}

pub fn Receipt.identity(self) -> Identity {
  Identity { vendor: normalize(@vendor), date: @date, total: @total, number: normalize(@number) }
}

// What near matches go by. `word_ends` has the size of the identity's number after each of the
// words that it was written with, apart from the last.
pub data Likeness { identity: Identity, word_ends: List<Size> }

fn word_ends_in(number: Str) -> List<Size> {
  var ends = List<Size>(), word = "", size: Size = 0
  for c in number.chars {
    if not c.is_space() {
      word.push_char(c)
      continue
    }

    added = normalize(word).size
    word.clear()
    size += added
    if added > 0 { ends.push(size) }
  }

  ends
}

pub fn Receipt.likeness(self) -> Likeness {
  Likeness { identity: @identity(), word_ends: word_ends_in(@number) }
}

pub proof fn four_fields_decide_identity(a: Receipt, b: Receipt) {
  claim (a.identity() == b.identity())
    == (normalize(a.vendor) == normalize(b.vendor)
      and a.date == b.date
      and a.total == b.total
      and normalize(a.number) == normalize(b.number))
}

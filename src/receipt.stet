// A receipt, and what makes two of them the same.

import time
import unicode
import ./money

// The vendor and the number are as the receipt spells them.
pub data Receipt { vendor: Text, date: time.Date, total: money.Cents, number: Text }

pub data Identity { vendor: Text, date: time.Date, total: money.Cents, number: Text }

fn is_significant(c: Char) -> Bool {
  (unicode.is_letter(c)
      or unicode.is_digit(c)
      or unicode.category(c) is :spacing_mark | :nonspacing_mark)
    and not unicode.is_default_ignorable(c)
}

// Drops case, spacing, punctuation and invisible characters, which change when a receipt is retyped
// or goes through another mail program.
pub fn normalize(name: Str) -> Text {
  var kept = ""
  for c in unicode.fold_full(unicode.nfkd(name)).chars {
    if is_significant(c) { kept.push_char(c) }
  }

  kept
}

pub fn Receipt.identity(self) -> Identity {
  Identity { vendor: normalize(@vendor), date: @date, total: @total, number: normalize(@number) }
}

pub proof fn four_fields_decide_identity(a: Receipt, b: Receipt) {
  claim (a.identity() == b.identity())
    == (normalize(a.vendor) == normalize(b.vendor)
      and a.date == b.date
      and a.total == b.total
      and normalize(a.number) == normalize(b.number))
}

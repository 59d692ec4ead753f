// Reads and writes amounts of money as whole cents.

import unicode

pub type Cents = Int where 0 <= it

pub table AmountError | message: Str {
  not_an_amount       | "isn't an amount"
  too_many_decimals   | "has more than two decimals"
  negative            | "is negative"
  too_large           | "is too large"
}

spec fn are_digits(text: [u8]) -> Bool {
  every byte in text { '0' <= byte <= '9' }
}

// What the digits on each side of a decimal mark are worth, in cents.
spec fn is_worth(whole: [u8], decimals: [u8], cents: Int) -> Bool {
  units = value_of_digits(whole, 10)
  fraction = value_of_digits(decimals, 10)
  match decimals.size {
    0 => cents == units * 100
    1 => cents == units * 100 + fraction * 10
    2 => cents == units * 100 + fraction
    else => false
  }
}

spec fn is_readable(whole: [u8], decimals: [u8]) -> Bool {
  fraction = value_of_digits(decimals, 10) * (if decimals.size == 1 { 10 } else { 1 })
  are_digits(whole)
    and are_digits(decimals)
    and whole.size + decimals.size > 0
    and decimals.size <= 2
    and value_of_digits(whole, 10) * 100 + fraction <= Int.max_value()
}

// Where a number's decimal mark is, or its size if it has none. That's its last mark, unless it's a
// comma before three digits.
spec fn decimal_mark_at(number: [u8]) -> Int {
  at = number.find_last_where(byte => byte is '.' | ',') else return number.size
  if number[at] == ',' and number.size - at == 4 { number.size } else { at }
}

spec fn whole_of(number: [u8]) -> [u8] { number[..decimal_mark_at(number)] }

spec fn decimals_of(number: [u8]) -> [u8] {
  number[min(decimal_mark_at(number) + 1, number.size)..]
}

spec fn digits_in(text: [u8]) -> [u8] { text.filter(byte => '0' <= byte <= '9') }

// Whether `whole` is just digits, or has `mark` before every three of them.
spec fn is_whole_part(whole: [u8], mark: u8) -> Bool {
  are_digits(whole)
    or (whole.size % 4 != 0 and whole[0] != '0' and every at, byte in whole {
      if (whole.size - at) % 4 == 0 { byte == mark } else { '0' <= byte <= '9' }
    })
}

// Whether `number` is well formed, has at most two decimals and is small enough to store.
spec fn is_amount(number: [u8]) -> Bool {
  is_readable(digits_in(whole_of(number)), decimals_of(number))
    and if number.get(decimal_mark_at(number)) == some(',') {
      is_whole_part(whole_of(number), '.') and decimals_of(number).size > 0
    } else {
      is_whole_part(whole_of(number), ',')
    }
}

spec fn is_number_worth(number: [u8], cents: Int) -> Bool {
  is_worth(digits_in(whole_of(number)), decimals_of(number), cents)
}

fn to_cents(whole: [u8], decimals: [u8]) -> Cents {
  claim if succeeds { is_worth(whole, decimals, result) }
  claim succeeds == is_readable(whole, decimals)

  if not (whole.all(b => b.is_digit()) and decimals.all(b => b.is_digit())) {
    fail AmountError.not_an_amount
  }

  if whole.is_empty() and decimals.is_empty() { fail AmountError.not_an_amount }
  if decimals.size > 2 { fail AmountError.too_many_decimals }

  fraction = digits_value(decimals) * (if decimals.size == 1 { 10 } else { 1 })
  cents = digits_value(whole).checked_mul(100) else fail AmountError.too_large
  cents.checked_add(fraction) else fail AmountError.too_large
}

fn digits_value(digits: [u8]) -> Int {
  if digits.is_empty() { return 0 }
  digits.parse_digits(10) else fail AmountError.too_large
}

// Removes the marks between thousands. They have to be in their places, so that a mistyped decimal
// mark is less likely to multiply the amount.
fn ungrouped(whole: [u8], mark: u8) -> List<u8> {
  require mark is '.' | ','
  claim succeeds == is_whole_part(whole, mark)
  claim if succeeds { result == digits_in(whole) }

  is_grouped = whole.has(mark)
  if is_grouped and (whole.size % 4 == 0 or whole[0] == '0') { fail AmountError.not_an_amount }

  for at, byte in whole {
    is_mark_due = is_grouped and (whole.size - at) % 4 == 0
    if not (if is_mark_due { byte == mark } else { byte.is_digit() }) {
      fail AmountError.not_an_amount
    }
  }

  whole.filter(byte => byte.is_digit())
}

// Reads a number such as 12.5, 1,234.50 or 1.234,50. A comma is the decimal mark only if it's
// followed by the number's last one or two digits.
pub fn parse_number(number: [u8]) -> Cents {
  // Every well-formed number is read, to the exact cent, and nothing else is.
  claim succeeds == is_amount(number)
  claim if succeeds { is_number_worth(number, result) }

  // A plain number with up to two decimals is read exactly.
  claim if not number.has(',') and succeeds {
    is_worth(number.cut('.').0, number.cut('.').1 else [], result)
  }

  // Such a number is never refused, unless it's too large to store.
  claim if is_readable(number.cut('.').0, number.cut('.').1 else []) { succeeds }

  // Nothing that ends in a point and three or more digits is ever read.
  claim every point in 0..number.size - 3 {
    if number[point] == '.' and are_digits(number[point + 1..]) { fails }
  }

  if number.cut(',') is (whole, some(decimals))
      and 1 <= decimals.size <= 2
      and not decimals.has('.') {
    return to_cents(ungrouped(whole, '.'), decimals)
  }

  (whole, decimals) = number.cut('.')
  prove if decimals is none and is_whole_part(whole, ',') { decimal_mark_at(number) == number.size }

  to_cents(ungrouped(whole, ','), decimals else [])
}

// Only these count as currencies, because any three letters would also take "TOTAL VAT 2.00".
const currency_names: List<Text> = """
  aed ars aud brl cad chf clp cny cop czk dkk egp eur gbp hkd huf idr ils inr isk jpy kes krw mxn
  myr ngn nok nzd php pln ron sar sek sgd thb try twd usd vnd zar
  us$ a$ au$ c$ ca$ hk$ mx$ nz$ r$ s$
  """.words()
  .map(word => copy word)

// A symbol for a fraction of a unit doesn't count, or 50¢ would be read as 50.00.
fn is_unit_symbol(c: Char) -> Bool {
  unicode.category(c) is :currency_symbol and c is not ('¢' | '￠' | '₥' | '₰')
}

pub fn is_currency(text: Str) -> Bool {
  claim if result {
    every byte in text.bytes { not ('0' <= byte <= '9' or byte == '-') }
  }

  claim if text.is_empty() { result }

  // This keeps the claim true whatever is added to the names.
  if text.bytes.any(byte => byte.is_digit() or byte == '-') { return false }

  text.words().all(word => {
    word.char_list().all(c => is_unit_symbol(c)) or currency_names.has(word.lower_ascii())
  })
}

// A total, without a sentence's last point or a remark in brackets.
spec fn amount_in(text: Str) -> Str { text.trim_suffix(".").cut_text(" (").0 }

// The first number runs from the first digit or point, through all the digits and marks after it.
spec fn number_start(amount: [u8]) -> Int {
  amount.find_where(byte => byte is '0'..='9' | '.') else amount.size
}

spec fn number_end(amount: [u8]) -> Int {
  rest = amount[number_start(amount)..]
  number_start(amount)
    + (rest.find_where(byte => byte is not ('0'..='9' | '.' | ',')) else rest.size)
}

const number_bytes = ascii_set("0123456789.,")

// Reads a total as a receipt gives it, such as "$1,234.50" or "12,5 EUR (incl. VAT)".
pub fn parse_total(text: Str) -> Cents {
  spec stated = amount_in(text)
  spec from = number_start(stated)
  spec to = number_end(stated)

  // A total is read if it's a well-formed number with only a currency around it, and not otherwise.
  claim succeeds
    == (is_amount(stated.bytes[from..to])
      and is_currency(stated[..from])
      and is_currency(stated[to..]))

  // It's read to the exact cent, and no digit or minus sign is passed over.
  claim if succeeds {
    is_number_worth(stated.bytes[from..to], result)
      and every at, byte in stated.bytes { from <= at < to or byte is not ('0'..='9' | '-') }
  }

  // Whatever is around it, a number that ends in a point and three or more digits is never read.
  claim every point in 0..stated.size - 3 {
    if stated[point] == '.'
        and are_digits(stated.bytes[point + 1..point + 4])
        and not stated.bytes[point..].has(',') {
      fails
    }
  }

  (amount, _) = text.trim_suffix(".").cut_text(" (")
  start = amount.bytes.find_where(byte => byte.is_digit() or byte == '.')
    else fail AmountError.not_an_amount
  end = amount.skip(start, number_bytes)
  prove start == from and end == to
  before = amount[..start]
  is_negative = before.has('-')
  has_currency_before = if is_negative {
    is_currency(before.replace("-", " "))
  } else {
    is_currency(before)
  }

  if not (has_currency_before and is_currency(amount[end..])) { fail AmountError.not_an_amount }

  cents = parse_number(amount[start..end])
  if is_negative { fail AmountError.negative }

  cents
}

pub fn amount_of(text: Str) -> Cents? {
  parse_total(text) catch _ { return none }
}

// Whether `total`, which has a total's form, is written with decimals and is more than `cents`. It
// may have too many decimals or digits to be read.
pub fn has_decimals_and_exceeds(total: Str, cents: Cents) -> Bool {
  start = total.bytes.find_where(byte => byte.is_digit() or byte == '.') else return false
  number = total[start..total.skip(start, number_bytes)].trim_suffix(".")
  mark = number.bytes.find_last_where(byte => byte is '.' | ',') else return false
  if number[mark] == ',' and number.size - mark == 4 { return false }

  to_the_cent = number.first_bytes(mark + 3)
  amount = parse_total(total[..start + to_the_cent.size]) catch e { return e is :too_large }
  amount > cents or (amount == cents and number.bytes[to_the_cent.size..].any(byte => byte != '0'))
}

pub fn format(cents: Cents) -> Text { "{cents / 100}.{(cents % 100).zero_pad(2)}" }

test "12.5 and 12.50 are both 1250, however the currency is written" {
  text = each("12.5", "12.50", "012.50", "12,5", "$12.50", "US$ 12.50", "12,50 €", "£12.5 GBP")
  expect parse_total(text) == 1250
}

expect parse_total("12") == 1200
expect parse_total(each("USD 12.50.", "12.50 USD.")) == 1250
expect parse_total("12.505.") fails :too_many_decimals
expect parse_total("0.00") == 0
expect parse_total("$.05") == 5
expect parse_total("EUR 19.99 (incl. 3.19 VAT)") == 1999

test "marks between thousands are dropped" {
  expect parse_total(each("1234567.8", "1,234,567.80", "1.234.567,80")) == 123_456_780
  expect parse_total("1,234") == 123_400
}

test "more than two decimals are rejected, even if they're zeros" {
  text = each("12.505", "12.500", "$0.001", "1,234.567", "1.234", "1.99999999999999999999999")
  expect parse_total(text) fails :too_many_decimals
}

test "nothing is read from part of a value" {
  text = each(
    "",
    "$",
    ".",
    "free",
    "1e3",
    "12.5.0",
    "1,23,4",
    "0,125",
    "12,3456",
    "1234,567",
    "1.234,567",
    "1 234.50",
    "3 items",
    "VAT 2.00",
    "(12.50)",
    "12.50-",
    "−12.50",
    "12.5k",
    ",50,",
  )
  expect parse_total(text) fails :not_an_amount
}

test "a refund isn't read as a purchase" {
  expect parse_total(each("-12.50", "-$12.50", "$-12.50")) fails :negative
}

test "the largest total" {
  expect parse_total("92233720368547758.07") == Int.max_value()
  expect parse_total(each("92233720368547758.08", "9".repeat(18), "9".repeat(40))) fails :too_large
}

test "any total reads back, and never with a third decimal" (cents: Cents, extra: u8) {
  expect parse_total(format(cents)) == cents
  expect parse_total(format(cents).with_commas()) == cents
  expect parse_total("{format(cents)}{extra}") fails :too_many_decimals
}

type Notation = plain | commas | decimal_comma | points_and_comma

fn written(cents: Cents, notation: Notation, is_short: Bool) -> Text {
  whole = match notation {
    :plain | :decimal_comma => "{cents / 100}"
    :commas => (cents / 100).with_commas()
    :points_and_comma => (cents / 100).with_commas().replace(",", ".")
  }

  mark = if notation is :plain | :commas { "." } else { "," }
  decimals = (cents % 100).zero_pad(2)
  whole + mark + if is_short { decimals.trim_suffix("0") } else { decimals }
}

test "any total reads back in every notation" (cents: Cents, notation: Notation, is_short: Bool) {
  (before, after) =
    each(("", ""), ("$", "."), ("", " €"), ("CHF ", " (incl. 1.005 VAT)"), ("£ ", "gbp"))
  expect parse_total(before + written(cents, notation, is_short) + after) == cents
  expect parse_total("-" + before + written(cents, notation, is_short) + after) fails :negative
}

test "cents aren't read as whole units" {
  expect parse_total(each("50¢", "¢50", "50 ￠")) fails :not_an_amount
}

test "an amount exceeds 40.00 if it's larger and has decimals, however many" {
  larger = each("40.01", "$40.1", "40,01 EUR", "1,234.50.", "40.001", "99999999999999999999.00")
  expect has_decimals_and_exceeds(larger, 4000)

  other = each("40.00", "40.000", "39.999", "48", "48.", "1,234", "48 (or 50.00)", "-$48.00")
  expect not has_decimals_and_exceeds(other, 4000)
}

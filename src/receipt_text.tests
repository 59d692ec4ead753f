import ./drawn_mail { Clutter, Sale, Style }
import ./line { lines_of }

fn read(text: Str) -> List<Reading> {
  read_receipts(lines_of(text).map(line => line.plain()), :month_first)
}

const acme_text = "Vendor: Acme\nDate: 2027-01-05\nReceipt #R-1\nTotal: 12.5\n"

fn whole(vendor: Str, total: money.Cents, number: Str) -> Reading {
  date = time.Date.of(2027, 1, 5) else panic("that's a date")
  :receipt(Receipt { vendor, date, total, number })
}

expect read(acme_text) == [whole("Acme", 1250, "R-1")]
expect read(each("", "Thanks!", "Date: 2027-01-05", "Receipt from lunch, attached")) == []

test "the best label for each field wins, and a field may be repeated" {
  text = """
    Thank you for shopping at Acme
    Order #555
    Order date: 2026-12-30
    Receipt #R-1
    Date paid: Jan 5, 2027
    Subtotal   $10.00
    Total      $12.50
    Amount paid $2.50
    Receipt no: r1
    Total: 12.5 USD
    """
  expect read(text) == [whole("Acme", 1250, "R-1")]
}

test "one passage can hold several receipts, or the same one twice" {
  bolt = "Receipt from Bolt\nOrder #9\nAmount paid: 3\nOrder date: 5 Jan 2027\n"
  acme = whole("Acme", 1250, "R-1")
  expect read(acme_text + bolt + acme_text) == [acme, whole("Bolt", 300, "9"), acme]
}

test "a total with three decimals rejects its receipt, and only that one" {
  bad = acme_text.replace("12.5", "12.505")
  rejected = Reading.rejected(:bad_total("12.505", :too_many_decimals))
  expect read(bad + "Amount paid: 12.51") == [rejected]
  expect read(bad + acme_text) == [rejected, whole("Acme", 1250, "R-1")]
}

test "a receipt that's incomplete or unclear is rejected" {
  expect read("Total: 5") == [:rejected(:missing([:vendor, :date, :number]))]
  expect read("Vendor: Acme\nReceipt #1") == [:rejected(:missing([:date, :total]))]
  expect read(acme_text.replace("01-05", "02-30")) == [:rejected(:bad_date("2027-02-30"))]
  expect read("Total: 20\n" + acme_text) == [:rejected(:conflicting(:total, "20", "12.5"))]
}

test "one receipt's labels don't outrank another's in the same passage" {
  bolt = "Receipt from Bolt\nOrder #9\nAmount paid: 3\nOrder date: 5 Jan 2027\n"
  expect read(acme_text + "Amount paid: 12.50\n" + bolt)
    == [:rejected(:conflicting(:vendor, "Acme", "Bolt"))]
}

test "one receipt doesn't hide another from the same shop" {
  other = "Receipt from Acme\nOrder #9\nAmount paid: 3\nOrder date: 5 Jan 2027\n"
  expect read(acme_text + "Amount paid: 12.50\n" + other)
    == [:rejected(:conflicting(:total, "12.5", "3"))]
}

test "a total that's repeated isn't lent to the next receipt" {
  bolt = "Vendor: Bolt\nDate: 2027-01-05\nReceipt #9\nAmount paid: 3\n"
  expect read(acme_text + "Total: 12.5\n" + bolt)
    == [:rejected(:conflicting(:vendor, "Acme", "Bolt"))]
}

test "receipts that are laid out alike may each have extra labels" {
  first = acme_text + "Amount paid: 2\n"
  expect read(first + first.replace("R-1", "R-2"))
    == [whole("Acme", 1250, "R-1"), whole("Acme", 1250, "R-2")]
}

type RunTogether = List<(Sale, Style, Bool)> where 1 <= it.size <= 3

test "receipts that run together are all read, or their passage is rejected" (drawn: RunTogether) {
  readings = read(
    drawn
      .map(((sale, style, repeats_total)) => drawn_mail.receipt_text(sale, style, repeats_total))
      .join("")
  )
  if drawn.size > 1 and readings is [:rejected(:conflicting(_, _, _))] { return }

  var identities = Set<receipt.Identity>()
  for reading in readings {
    if reading is :receipt(found) { identities.add(found.identity()) }
  }

  expect identities == Set.of(drawn.map(((sale, _, _)) => sale.identity()))
}

test "a better label wins, whether it's above or below" {
  (best, lesser, given) = each(
    ("Grand total: 12.5\n", "Total: 9\n", "Total: 12.5\n"),
    ("Total: 12.5\n", "Amount paid: 9\n", "Total: 12.5\n"),
    ("Receipt #R-1\n", "Invoice #9\n", "Receipt #R-1\n"),
    ("Receipt #R-1\n", "Order #9\n", "Receipt #R-1\n"),
    ("Date: 2027-01-05\n", "Order date: 2027-01-01\n", "Date: 2027-01-05\n"),
    ("Vendor: Acme\n", "Store: Downtown\n", "Vendor: Acme\n"),
  )
  text = acme_text.replace(given, each(best + lesser, lesser + best))
  expect read(text) == [whole("Acme", 1250, "R-1")]
}

const paid_text = "Receipt from Acme\nDate paid: 2027-01-05\nOrder #R-1\nAmount paid: 12.50\n"

test "a menu, a heading or a branch's number isn't the vendor" {
  line = each("Shop | Help", "Shop | Offers | My account", "Seller    Item    Price", "Store: 0421")
  expect read("{paid_text}{line}") == [whole("Acme", 1250, "R-1")]
}

test "a label that's left blank doesn't take the next line" {
  lines = each("Receipt number:\nThanks, Ann", "Store:\nCashier: Bob", "Receipt no:\nTill:3")
  expect read("{paid_text}{lines}") == [whole("Acme", 1250, "R-1")]
}

fn identities_in(text: Str) -> List<receipt.Identity?> {
  read(text).map(reading => if reading is :receipt(found) { some(found.identity()) } else { none })
}

test "what a shop prints around the fields doesn't change them" (
  sale: Sale,
  style: Style,
  above: List<Clutter>,
  below: List<Clutter>,
) {
  lines = above.map(clutter => clutter.text())
    + [drawn_mail.receipt_text(sale, style, repeats_total: false)]
    + below.map(clutter => clutter.text())
  expect identities_in(lines.join("\n")) == [some(sale.identity())]
}

test "a total or a date that can't be read doesn't give way to a lesser label" {
  lines = each(
    "Total 12.505 KWD",
    "TOTAL   1 234,50 €",
    "Total    kr 12,50",
    "Total $9.50 Visa",
    "Total (3 items): $9.50",
    "Total USD: 9.50",
    "Date   14:02 04/01/2027",
  )
  expect read("{paid_text}{lines}") is [:rejected(_)]
}

test "a total isn't taken from the top of a column below its label" {
  lines = each("Subtotal\nTax\nTotal\n10.00\n2.50\n12.50", "Qty\nItem\nTotal\n2\nCoffee\n12.50")
  expect read("{paid_text}{lines}") is [:rejected(_)]
}

// Ways to write a total that the reader may not know, where # is the amount.
const odd_totals: List<Text> = [
  "#", "# KWD", "kr #", "$# Visa", "1 #", "#5", "#5 KWD", "(3 items) $#", "3\t#", "USD: #", "#-",
  "1\n$#", "0.01\n#", "$0.01\n\n$0.02\n$#",
]

test "a receipt with a Total is never listed at another amount" (
  sale: Sale,
  is_paid_first: Bool,
  follows_another: Bool,
) {
  value = each(odd_totals).replace("#", money.format(sale.total))
  gap = each(": ", "\t", "   ", " .... ", "\n")

  // A label at the end of a row is a column's heading.
  beside = if gap == "\n" { "" } else { each("", "2 items\t", "Thanks!     ", "Order no | 7 | ") }
  total = "{beside}Total{gap}{value}\n"
  paid = "Amount paid: {if sale.total == 700 { 8 } else { 7 }}\n"
  text = "Vendor: Bolt\nDate: {sale.date}\nReceipt #{sale.number}\n"
    + if is_paid_first { paid + total } else { total + paid }
  readings = read(if follows_another { acme_text + text } else { text })
  expect not readings.is_empty()
  for reading in readings {
    if reading is :receipt(found) and found.vendor == "Bolt" { expect found.total == sale.total }
  }
}

test "a doubtful total does no harm beside a clear one" {
  lines = each("Qty\nTotal\n2\nCoffee\n", "Total (3 items) $12.50\n", "Amount   2 coffees\n")
  expect read(lines + acme_text) == [whole("Acme", 1250, "R-1")]
}

expect read("{paid_text}Total\n12.50\n$12.50") == [:rejected(:doubtful(:total, "12.50"))]
expect read("{paid_text}Total kr 9") == [:rejected(:doubtful(:total, "kr 9"))]

test "an item's own total isn't the receipt's" {
  item = "Pens\tTotal: 4.00\n"
  expect read(item + acme_text) == [whole("Acme", 1250, "R-1")]
  expect read(item + paid_text) == [:rejected(:doubtful(:total, "4.00"))]
}

const cafe_fields = "Vendor: Corner Cafe\nDate: 2027-01-05\nReceipt number: R-1001\n"

test "a total that includes tax counts as a Total" {
  label = each("Total incl. tax", "Total including tax")
  expect read("{cafe_fields}{label}: 12.50\nAmount due: 0.00")
    == [whole("Corner Cafe", 1250, "R-1001")]
}

test "a lesser label doesn't count beside an unknown Total that's larger" {
  expect read("{cafe_fields}Amount: 40.00\nTip: 8.00\nTotal with tip: 48.00")
    == [:rejected(:conflicting(:total, "40.00", "48.00"))]
  expect read("{cafe_fields}Total savings $3.00\nAmount paid: 9.00")
    == [whole("Corner Cafe", 900, "R-1001")]
}

type Price = Int where 0 <= it <= 3

// A receipt with a known label, and a line that begins with "Total" but has no label that's known.
data Bill { known: u8, paid: Price, other: Price, wording: u8, layout: u8, is_other_first: Bool }

const known_totals: List<Text> = ["Amount paid", "Total due", "Amount", "Total including tax"]

// The first few are the start of a label that's known.
const unknown_labels: List<Text> = [
  "Total paid today",
  "Total amount payable",
  "Total incl. taxes",
  "Total with tip",
  "TOTAL SAVINGS",
  "Total with 7.5% service",
  "Total price (2 items)",
]

// Each has % for the label, and # for the amount.
const total_layouts: List<Text> = [
  "%: #",
  "%:#",
  "% #",
  "%\t#",
  "% ....#",
  "%:\n#",
  "%\n#",
  "2 items\t%\t#",
  "%: #   Cashier: Sam",
  "Total items: 3   %: #",
]

fn Bill.amounts(self) -> (Text, Text) { ("{@paid}.50", "${@other}.50") }

fn Bill.text(self, number: Int) -> Text {
  (paid, other) = @amounts()
  known = "{known_totals[@known % 4]}: {paid}\n"
  unknown = total_layouts[@layout % 10]
      .replace("#", other)
      .replace("%", unknown_labels[@wording % 7])
    + "\n"
  "Vendor: Acme\nDate: 2027-01-05\nReceipt #{number}\nTotal points: 900\n"
    + if @is_other_first { unknown + known } else { known + unknown }
}

fn Bill.reading(self, number: Int) -> Reading {
  (paid, other) = @amounts()
  is_lesser = @known % 4 != 3
  if not is_lesser or @other <= @paid { return whole("Acme", @paid * 100 + 50, "{number}") }

  :rejected(
    if @is_other_first {
      :conflicting(:total, other, paid)
    } else {
      :conflicting(:total, paid, other)
    }
  )
}

test "no receipt is listed under a lesser label at less than its own Total" (bills: List<Bill>) {
  var text = "", expected = List<Reading>()
  for number, bill in bills {
    text.add(bill.text(number))
    expected.push(bill.reading(number))
  }

  expect read(text) == expected
}

test "an unknown Total is quoted as it's written" {
  value = each("48.005", "USD 48.00", "48,00 €", "48.00 (incl. 4.00 VAT)")
  expect read("{paid_text}Total with 8.00 tip {value}")
    == [:rejected(:conflicting(:total, "12.50", value))]
}

test "an unknown Total that's only a doubt under a lesser label still rejects the receipt" {
  expect read("{paid_text}Total paid in cash: 48.00")
    == [:rejected(:conflicting(:total, "12.50", "48.00"))]
}

test "a larger number does no harm unless it's an unknown Total's amount" {
  lines = each(
    "Total due: 48.00",
    "Total due\n48.00",
    "Totals: 48.00",
    "Subtotal: 48.00",
    "Total weight: 48.50 kg\n48.50",
    "Total items 3\n48.00",
    "Total items: 3   Cash: 50.00",
    "Item\tTotal price\n48.00",
  )
  expect read("{paid_text}{lines}") == [whole("Acme", 1250, "R-1")]
}

test "an unknown Total above a receipt that begins with its total is that receipt's" {
  expect read("{acme_text}Total with tip: 48.00\nAmount: 40.00\n{cafe_fields}")
    == [whole("Acme", 1250, "R-1"), :rejected(:conflicting(:total, "48.00", "40.00"))]
}

const cabs_text = "Store: City Cabs\nDate: 2027-01-06\nInvoice no. 77\nAmount paid: 31.00\n"

test "a receipt that lacks a field doesn't merge with another in its passage" {
  expect read("{cabs_text}Vendor: Corner Cafe\nReceipt number: R-1001\nTotal: 12.50")
    == [:rejected(:conflicting(:total, "31.00", "12.50"))]

  no_vendor = "CITY CABS\nOrder date: 2027-01-06\nInvoice no. 77\nAmount paid: 31.00"
  expect read("{cafe_fields}Total: 3.00\n{no_vendor}")
    == [:rejected(:conflicting(:total, "3.00", "31.00"))]
}

test "a payment's details for the same total are part of the receipt" {
  payment = "Transaction ID: 555\nPayment date: 2027-01-05\nAmount paid: 12.50\nAmount due: 0.00"
  expect read("{cafe_fields}Total: 12.50\n{payment}") == [whole("Corner Cafe", 1250, "R-1001")]
}

// Each field's labels, best first. The total's are last.
const ranked_labels: List<List<Text>> = [
  ["Vendor", "Store", "Receipt from"],
  ["Date", "Date paid", "Order date"],
  ["Receipt no", "Invoice no", "Order no"],
  ["Grand total", "Total", "Amount paid"],
]

type Choice = Int where 0 <= it <= 2

// A receipt that may lack one field, though not its total. `turns` sorts its lines.
data Scrap { ranks: [Choice; 4], turns: [Price; 4], lacks: Choice?, total: Price }

fn Scrap.text(self, day: Int) -> Text {
  values: List<Text> = ["Shop{day}", "2027-01-0{day}", "{day}", "{@total}.50"]
  fields: List<Int> = [0, 1, 2, 3]
  fields
    .filter(field => @lacks != Choice.of(field) or field == 3)
    .sorted_by(field => @turns[field])
    .map(field => "{ranked_labels[field][@ranks[field]]}: {values[field]}\n")
    .join("")
}

test "two receipts for different totals are never listed as one" (upper: Scrap, lower: Scrap) {
  readings = read(upper.text(1) + lower.text(2))
  expect not readings.is_empty()
  if upper.total != lower.total { expect readings is not [:receipt(_)] }
}

test "a second receipt isn't hidden by a repeated total, or by a doubt about its own" {
  (lines, total) = each(
    ("Amount paid: 12.5\nOrder date: 2027-01-06\nOrder #7\nAmount due: 31.00", "31.00"),
    ("Order date: 2027-01-06\nOrder #7\nAmount: 12.50\nAmount: 31.00", "31.00"),
    ("Order date: 2027-01-06\nOrder #7\nAmount paid kr 31,00", "kr 31,00"),
    ("Date   14:02 06/01/2027\nOrder #7\nAmount paid: 31.00", "31.00"),
  )
  expect read(acme_text + lines) == [:rejected(:conflicting(:total, "12.5", total))]
}

test "another total with only one other field isn't a second receipt" {
  lines = "Transaction ID: 555\nOrder #7\nAmount paid: 20.00\n"
  expect read(acme_text + lines) == [whole("Acme", 1250, "R-1")]
}

test "a date whose year can't be right rejects its receipt, and doesn't give way to another" {
  gap = each(": ", " ", "\t", "\n")
  date = each("Jan 5, 1030 hrs", "Jan 5, 2030 hrs", "5 Jan 1999", "2100-01-05")
  expect read("{paid_text}Date{gap}{date}")
    == [:rejected(if gap == ": " { :bad_date(date) } else { :doubtful(:date, date) })]
}

// Each has # for the units.
const amount_forms: List<Text> = ["#", "$#", "$#.00", "#,50 EUR", "¥#,000", "#.125"]

// Each has # for the amount.
const sign_forms: List<Text> = ["#", "-#", "\u{2212}#", "\u{2013} #", "#-", "(#)", "+#"]

data Amount { units: Price, form: u8, sign: u8 }

fn Amount.unsigned(self) -> Text { amount_forms[@form % 6].replace("#", "{@units + 1}") }
fn Amount.text(self) -> Text { sign_forms[@sign % 7].replace("#", @unsigned()) }

test "the top of a column of amounts is never taken for the total" (top: Amount, next: Amount) {
  (label, gap) = (each("Total", "Total:", "Grand total"), each("\n", "\n\n"))
  lines: List<Text> = ["Subtotal", "Other", label, top.unsigned(), next.text(), "$99.00"]
  expect read(paid_text + lines.join(gap)) == [:rejected(:doubtful(:total, top.unsigned()))]
}

test "a total is clear above a line that isn't an amount, or beside its label above a whole one" {
  lines = each(
    "Total\n12.50\n" + each("555-1234", "2027-01-05", "2 items", "-----"),
    "Total: 12.50\n" + each("$12.50", "2", "-$2.00"),
  )
  expect read(paid_text + lines) == [whole("Acme", 1250, "R-1")]
}

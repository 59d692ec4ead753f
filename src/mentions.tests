import ./line { lines_of }

fn found_in(text: Str) -> Text {
  mentions = find_mentions(lines_of(text).map(line => line.plain()))
  mentions.map(mention => "{mention.field.name}={mention.value}").join("; ")
}

test "a label and its value can be laid out in many ways" {
  text = each(
    "Total: $12.50",
    "TOTAL $12.50",
    "  total :\u{a0}$12.50",
    "*Total:* $12.50",
    "Total ....... $12.50",
    "| Total | $12.50 |",
    "Total\n\n$12.50",
    "Amount paid:\n$12.50",
  )
  expect found_in(text) == "total=$12.50"
}

test "a receipt number has many labels" {
  text = each("Receipt #A7", "Receipt No. A7", "Receipt number: A7", "Invoice A7", "Order ID\nA7")
  expect found_in(text) == "number=A7"
}

test "a vendor follows a label or a phrase" {
  text = each(
    "Vendor: Total Wine",
    "Store   Total  Wine",
    "Receipt from Total Wine",
    "Thanks for shopping at Total Wine!",
    "Shop:\nTotal Wine",
  )
  expect found_in(text) == "vendor=Total Wine"
}

test "prose and other amounts aren't fields" {
  text = each(
    "Subtotal: 10.00",
    "Total savings $3",
    "Total tax: 2.00",
    "TOTAL VAT 2.00",
    "Total items: 3",
    "Store hours 9-5",
    "Order: two coffees",
    "Receipt attached",
    "Due date: 2027-02-01",
    "Date\tItem\tTotal",
    "Shop\nHelp",
    "Pens  Total: 4.00",
    "Vendor: ---",
    "Totalé 5",
    "Total",
  )
  expect found_in(text) == ""
}

expect found_in("Date: 2027-01-05   Receipt #7") == "date=2027-01-05; number=7"
expect found_in("Vendor:\nDate: 2027-01-05") == "date=2027-01-05"
expect found_in("Vendor: Acme <https://acme.example/> Ltd") == "vendor=Acme Ltd"
expect found_in(each("Vendor: Acme<mailto:shop@x>", "Vendor: Acme <shop@x>")) == "vendor=Acme"
expect found_in("Order #5551234567 <tel:5551234567>") == "number=5551234567"
expect found_in("Total .50") == "total=.50"

test "a bad total is found, so that it can be rejected" {
  expect found_in(each("Total 12.505", "Total\n12.505")) == "total=12.505"
  expect found_in("Total: 2*12.50") == "total=2 12.50"
}

expect found_in("Receipt no:\nQXZKPL") == "number=QXZKPL"
expect found_in("Store: 76") == "vendor=76"

data Aside { brackets: u8, target: u8, is_padded: Bool, is_upper: Bool }

fn Aside.text(self) -> Text {
  (open, close) = [("<", ">"), ("(", ")"), ("[", "]")][@brackets % 3]
  target =
    ["http://a.example", "https://a.example/?u=1", "tel:555", "cid:a@1", "image: A"][@target % 5]
  pad = if @is_padded { " " } else { "" }
  open + pad + (if @is_upper { target.upper_ascii() } else { target }) + pad + close
}

test "links and pictures after any of a line's words leave its field as it was" (
  asides: [List<Aside>; 6],
) {
  line = each("Sold by: Acme (UK) Ltd", "Receipt #A7", "Total: $12.50", "Date: 5 Jan 2027")
  var marked = ""
  for at, word in line.words().list() {
    is_in_label = word == "Sold" or word == "Receipt"
    marked.add(
      word + (if is_in_label { "" } else { asides[at].map(aside => aside.text()).join("") })
    )
    marked.push(' ')
  }

  expect found_in(marked) == found_in(line)
}

test "a vendor after a phrase is the same wherever the rest of the line is wrapped" {
  name = each("Acme", "St. John's Bakery", "Yum! Brands", "Acme, Inc", "Here We Go", "J. Weber")
  rest = each(
    ". We hope to see you again soon.",
    "! Your order is on its way.",
    ", please keep this receipt.",
    ". Here are the details.",
    "! Thank you!",
  )
    .words()
    .list()
  cut = each(2..=rest.size)
  text = "Thanks for shopping at {name}{rest[..cut].join(" ")}\n{rest[cut..].join(" ")}"
  expect found_in(text) == "vendor={name}"
}

expect found_in("Receipt number: R-1001   Cashier: Sam") == "number=R-1001"
expect found_in("Vendor: Corner Cafe https://cafe.example/?u=bob") == "vendor=Corner Cafe"

// Something that a shop prints after a value, on the same line.
type Trailer = address(space: u8, target: u8) | column(gap: u8, label: u8)

fn Trailer.text(self) -> Text {
  match self {
    :address(space, target) => [" ", "\t", "   "][space % 3]
      + ["http://a.example", "https://a.example/?u=1", "HTTPS://A.EXAMPLE for more"][target % 3]
    :column(gap, label) => ["\t", "   ", "      ", " | "][gap % 4]
      + ["Cashier: Sam", "Served by:Sam", "Till 2:\t7", "Caissière   : Zoé", "Time:"][label % 5]
  }
}

test "a vendor or a number is the same whatever addresses and labelled columns follow it" (
  trailers: List<Trailer>,
) {
  (line, expected) = each(
    ("Vendor: Corner Cafe", "vendor=Corner Cafe"),
    ("Vendor:   Corner   Cafe", "vendor=Corner Cafe"),
    ("Vendor: Cafe  Two: Beans", "vendor=Cafe Two: Beans"),
    ("Vendor: https://cafe.example", "vendor=https://cafe.example"),
    ("Seller\tCorner Cafe", "vendor=Corner Cafe"),
    ("Store:\nCorner Cafe", "vendor=Corner Cafe"),
    ("Thanks for shopping at Corner Cafe!", "vendor=Corner Cafe"),
    ("Receipt number:   R:1001", "number=R:1001"),
    ("Receipt number: R-1001   A12:30", "number=R-1001 A12:30"),
    ("Receipt #R-1001", "number=R-1001"),
    ("Invoice 77", "number=77"),
    ("Order ID\nR-1001", "number=R-1001"),
  )
  expect found_in(line + trailers.map(trailer => trailer.text()).join("")) == expected
}

fn found_in(text: Str) -> Text {
  mentions = find_mentions(text.lines().map(line => plain_line(line)))
  mentions.map(mention => "{mention.field.name}={mention.value}").join("; ")
}

test "a label and its value can be laid out in many ways" {
  text = each(
    "Total: $12.50",
    "TOTAL $12.50",
    "  total :\u{a0}$12.50",
    "*Total:* $12.50",
    "Total ....... $12.50",
    "| Total | $12.50 |",
    "Total\n\n$12.50",
    "Amount paid:\n$12.50",
  )
  expect found_in(text) == "total=$12.50"
}

test "a receipt number has many labels" {
  text = each("Receipt #A7", "Receipt No. A7", "Receipt number: A7", "Invoice A7", "Order ID\nA7")
  expect found_in(text) == "number=A7"
}

test "a vendor follows a label or a phrase" {
  text = each(
    "Vendor: Total Wine",
    "Store   Total  Wine",
    "Receipt from Total Wine",
    "Thanks for shopping at Total Wine!",
    "Shop:\nTotal Wine",
  )
  expect found_in(text) == "vendor=Total Wine"
}

test "prose and other amounts aren't fields" {
  text = each(
    "Subtotal: 10.00",
    "Total savings $3",
    "Total tax: 2.00",
    "TOTAL VAT 2.00",
    "Total items: 3",
    "Store hours 9-5",
    "Order: two coffees",
    "Receipt attached",
    "Due date: 2027-02-01",
    "Date\tItem\tTotal",
    "Shop\nHelp",
    "Pens  Total: 4.00",
    "Vendor: ---",
    "Totalé 5",
    "Total",
  )
  expect found_in(text) == ""
}

expect found_in("Date: 2027-01-05   Receipt #7") == "date=2027-01-05; number=7"
expect found_in("Vendor:\nDate: 2027-01-05") == "date=2027-01-05"
expect found_in("Vendor: Acme <https://acme.example/> Ltd") == "vendor=Acme Ltd"
expect found_in(each("Vendor: Acme<mailto:shop@x>", "Vendor: Acme <shop@x>")) == "vendor=Acme"
expect found_in("Order #5551234567 <tel:5551234567>") == "number=5551234567"
expect found_in("Total .50") == "total=.50"

test "a bad total is found, so that it can be rejected" {
  expect found_in(each("Total 12.505", "Total\n12.505")) == "total=12.505"
  expect found_in("Total: 2*12.50") == "total=2 12.50"
}

expect found_in("Receipt no:\nQXZKPL") == "number=QXZKPL"
expect found_in("Store: 76") == "vendor=76"

import ./drawn_mail { Sale }
import ./money
import ./sample_mail { entered_file }

const top = entered_file("")
const one = "x0123456789ab"
const two = "xfedcba987654"

// Each row as it was read, with each code's rows together.
fn rows_in(file: [u8], order: DateOrder = :month_first) -> List<Text> {
  Entered.parse(file, order).answers.entry_list().flat_map(entry => {
    :receipts(receipts) = entry.value else return ["{entry.key}: none"]
    receipts.map(
      found => "{entry.key}: {found.vendor}; {found.date}; {found.total}; {found.number}"
    )
  })
}

expect rows_in(each(top, top.trim())) == []

test "a file is read as a spreadsheet saves it" {
  row = each(
    `x0123456789ab,"Joe's ""Bar"", Inc.",2027-01-04,"$1,412.5",R-1`,
    `"x0123456789ab","Joe's ""Bar"", Inc.","Jan 4, 2027","1412.50","R-1"`,
    ` x0123456789ab , "Joe's ""Bar"", Inc. " ,1/4/27,"1.412,50 €", R-1 `,
  )
  heading = each(top, `"code", vendor ,date,total,"number"` + "\n")
  empty = each("", "\n", ",,,,\n", " ,\"\"\n", ",,,,,,,\n")
  text = (empty + heading + empty + row + each("", "\n" + empty)).replace("\n", each("\n", "\r\n"))
  expect rows_in(each("", "\u{feff}") + text)
    == ["{one}: Joe's \"Bar\", Inc.; 2027-01-04; 141250; R-1"]
}

test "a no-break space is a space, and an unquoted cell may have a quote" {
  expect rows_in("{top}{one},\u{a0}12\" Subs,4\u{a0}Jan 2027,12.50\u{a0}EUR\u{a0}(paid),7\u{a0}")
    == ["{one}: 12\" Subs; 2027-01-04; 1250; 7"]
}

test "the order of dates applies" {
  file = "{top}{one},Acme,03/04/2027,1,7"
  expect rows_in(file, :month_first) == ["{one}: Acme; 2027-03-04; 100; 7"]
  expect rows_in(file, :day_first) == ["{one}: Acme; 2027-04-03; 100; 7"]
}

test "none only sets aside if the later cells are empty, and may be repeated" {
  expect rows_in("{top}{one},none,,,\n{two},none,2027-01-04,1,7\n{one}, none , , ,\n")
    == ["{one}: none", "{two}: none; 2027-01-04; 100; 7"]
}

test "a file has to begin with its header" {
  file = each(
    "",
    "\n,,\n",
    "Code,Vendor,Date,Total,Number\n",
    "code,vendor,total,date,number\n",
    "code;vendor;date;total;number\n",
    "code,vendor,date,total,number,\n",
    "{one},none,,,\n{top}",
  )
  expect rows_in(file) fails BadLine { number: 1, flaw: :wrong_header }
  expect rows_in("\n\ncode\n") fails BadLine { number: 3, flaw: :wrong_header }
}

fn bad_line_of(file: [u8]) -> BadLine? {
  _ = Entered.parse(file, :month_first) catch e { return e }
  none
}

test "the first bad line is named, with its flaw" {
  (row, flaw): (Text, Flaw) = each(
    ("{one},none", :wrong_cell_count(2)),
    ("{one},Acme,2027-01-04,1,234.50,8", :wrong_cell_count(6)),
    (",Acme,2027-01-04,1,8", :malformed_code("")),
    ("x0123456789AB,none,,,", :malformed_code("x0123456789AB")),
    ("x0123456789a,none,,,", :malformed_code("x0123456789a")),
    ("x0123456789abc,none,,,", :malformed_code("x0123456789abc")),
    ("y0123456789ab,none,,,", :malformed_code("y0123456789ab")),
    ("x0123456789ag,none,,,", :malformed_code("x0123456789ag")),
    ("{one},,,,", :bad_receipt(:missing([:vendor, :date, :total, :number]))),
    ("{one},None,,,", :bad_receipt(:missing([:date, :total, :number]))),
    ("{one},none,,,8", :bad_receipt(:missing([:date, :total]))),
    ("{one},--,2027-01-04,1,#", :bad_receipt(:missing([:vendor, :number]))),
    ("{one},Acme,2027-02-30,1,8", :bad_receipt(:bad_date("2027-02-30"))),
    ("{one},Acme,1999-01-04,1,8", :bad_receipt(:bad_date("1999-01-04"))),
    ("{one},Acme,2027-01-04,1.005,8", :bad_receipt(:bad_total("1.005", :too_many_decimals))),
    ("{one},Acme,2027-01-04,-1,8", :bad_receipt(:bad_total("-1", :negative))),
    ("{one},\"A\ncme\",2027-01-04,ten,8", :bad_receipt(:bad_total("ten", :not_an_amount))),
    ("{one},ACME.,4 Jan 2027,$1.00,#7", :repeated_receipt),
    ("{one},none,,,", :none_and_receipt),
    ("{two},Acme,2027-01-04,1,7", :none_and_receipt),
    ("{one},\"Acme,2027-01-04,1,8", :not_csv(:unclosed_quote)),
    ("{one},\"Ac\"me,2027-01-04,1,8", :not_csv(:text_after_quote)),
    ("{one},Ac\rme,2027-01-04,1,8", :not_csv(:bare_cr)),
  )
  above = "{top}{one},\"Ac\nme\",2027-01-04,1,7\n\n{two},none,,,\n"
  expect bad_line_of(above + row + each("", "\nworse\n")) == BadLine { number: 6, flaw }
}

test "a line that isn't UTF-8 is bad, but doesn't hide a bad line above it" {
  latin = concat(["{one},Caf", [0xe9], ",2027-01-04,1,7\n"])
  expect bad_line_of(concat([top, latin])) == BadLine { number: 2, flaw: :not_csv(:invalid_utf8) }
  expect bad_line_of(concat([top, "bad\n", latin]))?.number == 2
}

test "receipts that a spreadsheet wrote are read back, in order for each code" (
  drawn: List<(Bool, Sale)>,
) {
  var writer = csv.Writer.for_programs(','), expected = Map<Text, List<Text>>()
  writer.write_row(header)
  for at, (is_one, sale) in drawn {
    (key, number) = (if is_one { one } else { two }, "{sale.number}\n\"{at}\"")
    writer.write_row([key, sale.shop.title, "{sale.date}", money.format(sale.total), number])
    read_back = "{key}: {sale.shop.title}; {sale.date}; {sale.total}; {number}"
    expected.get_or_insert(key, []).push(read_back)
  }

  expect rows_in(writer.take_text()) == expected.values().flat_map(rows => rows)
}

test "any bytes are read, or else one of their lines is named" (rest: List<u8>) {
  if bad_line_of(concat([top, rest])) is some(bad) {
    expect 2 <= bad.number <= 2 + rest.count(byte => byte == '\n')
  }
}

#!/bin/sh
# Runs the built program, $PROGRAM, on mailboxes that are long, deep and wide.
set -eu

# Writes the file `in` with an awk statement, which can call these functions.
generate() {
  awk '
    function submit() { print "From ann@x Thu Jan  7 08:00:00 2027" }
    function receipt(n) { print "\nVendor: Acme\nDate: 2027-01-05\nReceipt #" n "\nTotal: 12.50\n" }
    function open_forward(n) {
      print "From: e" n "@x\nContent-Type: multipart/mixed; boundary=b" n "b\n"
      print "--b" n "b\nContent-Type: message/rfc822\n"
    }
    function close_forward(n) { print "--b" n "b--" }
    BEGIN { '"$1"' }' > in
}

expect_report() {
  expected_code=$1 expected_summary=$2
  shift 2
  code=0
  "$PROGRAM" "$@" in > out || code=$?
  summary=$(tail -n 1 out)
  [ "$code: $summary" = "$expected_code: $expected_summary" ] || { echo "got $code: $summary"; exit 1; }
}

generate 'for (i = 0; i < 100000; i++) { submit(); open_forward(1); receipt(i % 90000); close_forward(1) }'
expect_report 1 "100,000 messages, 100,000 receipts, 10,000 duplicates, 0 to check by hand"

# The deepest chain that --max-depth allows.
generate 'submit(); for (i = 0; i < 10000; i++) open_forward(i); receipt(1); while (i--) close_forward(i)'
expect_report 0 "1 message, 1 receipt, 0 duplicates, 0 to check by hand" --max-depth 10000
expect_report 3 "1 message, 0 receipts, 0 duplicates, 1 to check by hand" --max-depth 9999

generate 'submit(); for (i = 0; i < 50000; i++) { print "From: a@x\nSubject: Fwd"; receipt(i) }'
expect_report 0 "1 message, 50,000 receipts, 0 duplicates, 0 to check by hand"

# A long subject above many receipts.
generate 'submit(); printf "Subject:"; for (i = 0; i < 20000; i++) printf " word"; print ""; for (i = 0; i < 20000; i++) receipt(i)'
expect_report 0 "1 message, 20,000 receipts, 0 duplicates, 0 to check by hand"

# Many signature marks inside one receipt, and many lines inside a deep quotation.
generate 'submit(); print "\nVendor: Acme"; for (i = 0; i < 200000; i++) print "--\nitem"; receipt(1)'
expect_report 0 "1 message, 1 receipt, 0 duplicates, 0 to check by hand"

generate 'submit(); print "Content-Type: text/html\n"; for (i = 0; i < 100000; i++) print "<blockquote>item<br>"; print "<pre>"; receipt(1)'
expect_report 0 "1 message, 1 receipt, 0 duplicates, 0 to check by hand"

generate 'submit(); print "Content-Type: text/html\n"; for (i = 0; i < 100000; i++) print "<td><div></div>"; print "<pre>"; receipt(1)'
expect_report 0 "1 message, 1 receipt, 0 duplicates, 0 to check by hand"

# One number for all: copies of one receipt, then other totals, and then other shops and totals.
generate 'for (i = 0; i < 90000; i++) { submit(); print "\nVendor: Shop " (i < 60000 ? 0 : i) "\nDate: 2027-01-05\nReceipt #1\nTotal: " (i < 30000 ? 0 : i) "\n" }'
expect_report 1 "90,000 messages, 90,000 receipts, 29,999 duplicates, 30,000 to check by hand"

# Many receipts with an unknown Total in one passage, and one receipt that can be cut in many places.
generate 'submit(); for (i = 0; i < 50000; i++) print "\nVendor: Acme\nDate: 2027-01-05\nReceipt #" i "\nAmount: 5.00\nTotal with tip: " (i % 2 ? "6.00" : "5.00")'
expect_report 3 "1 message, 25,000 receipts, 0 duplicates, 25,000 to check by hand"

generate 'submit(); receipt(1); for (i = 0; i < 50000; i++) print "Order #" i "\nDate paid: 2027-01-05\nAmount paid: 12.50"'
expect_report 0 "1 message, 1 receipt, 0 duplicates, 0 to check by hand"

# Writes the file `rows` with an awk statement, which is run for each `code` on the last hand list.
enter() {
  sed -n 's/.* \[\(x[0-9a-f]*\)\].*/\1/p' out | awk '
    function row(n) { print code ",Acme,2027-01-05,12.50," n }
    BEGIN { print "code,vendor,date,total,number" }
    { code = $0; '"$1"' }' > rows
}

# The round trip, for items that all differ.
generate 'for (i = 0; i < 100000; i++) { submit(); print "Content-Type: application/pdf\n\n" i "\n" }'
expect_report 3 "100,000 messages, 0 receipts, 0 duplicates, 100,000 to check by hand"
enter 'if (NR % 10) row(NR % 80000); else print code ",none,,,"'
expect_report 1 "100,000 messages, 90,000 receipts, 18,000 duplicates, 10,000 to check by hand, 10,000 set aside" --entered rows

# One passage, and so one code, for all the items and rows.
generate 'submit(); for (i = 0; i < 100000; i++) print "\nVendor: Acme\nDate: 2027-01-05\nReceipt #" i "\nTotal: 1.005"'
expect_report 3 "1 message, 0 receipts, 0 duplicates, 100,000 to check by hand"
enter 'row(NR)'
expect_report 0 "1 message, 100,000 receipts, 0 duplicates, 0 to check by hand" --entered rows

# Many files beside a long text, which gives half of their receipts.
generate 'submit(); print "Content-Type: multipart/mixed; boundary=b\n\n--b"; for (i = 1; i <= 50000; i++) receipt(i); for (i = 0; i < 100000; i++) print "--b\nContent-Type: application/pdf\n\n" i; print "--b--"'
expect_report 3 "1 message, 50,000 receipts, 0 duplicates, 100,000 to check by hand"
enter 'row(NR)'
expect_report 0 "1 message, 100,000 receipts, 0 duplicates, 0 to check by hand" --entered rows

# Newest first, with --since: a third of the recent receipts are copies of older ones, a third are
# like older ones, and a third are new.
generate 'for (i = 0; i < 120000; i++) { print "From ann@x " (i < 60000 ? "Wed Feb  3" : "Thu Jan  7") " 08:00:00 2027"; print "\nVendor: Acme\nDate: 2027-01-05\nReceipt #" (i < 20000 ? "new" : "") i % 60000 "\nTotal: " (i < 40000 ? 2 : 1) "\n" }'
expect_report 1 "60,000 messages, 60,000 receipts, 20,000 duplicates, 20,000 to check by hand, 60,000 older messages" --since 2027-02-01
expect_report 0 "0 messages, 0 receipts, 0 duplicates, 0 to check by hand, 120,000 older messages" --since 2027-03-01

# One shop, day and total for all. Every other number has a word after it, and a third of those are
# like the one above.
generate 'for (i = 0; i < 90000; i++) { submit(); receipt(i % 2 ? (i % 3 ? i : i - 1) " x2" : i) }'
expect_report 3 "90,000 messages, 90,000 receipts, 0 duplicates, 15,000 to check by hand"

# One first word for all, which only the last receipt has as its whole number.
generate 'for (i = 0; i < 90000; i++) { submit(); receipt("7 " i) } submit(); receipt(7)'
expect_report 3 "90,001 messages, 90,001 receipts, 0 duplicates, 1 to check by hand"

# A number with very many words.
generate 'submit(); receipt("1 1"); submit(); printf "\nVendor: Acme\nDate: 2027-01-05\nTotal: 12.50\nReceipt no:"; for (i = 0; i < 500000; i++) printf " 1"; print ""'
expect_report 3 "2 messages, 2 receipts, 0 duplicates, 1 to check by hand"

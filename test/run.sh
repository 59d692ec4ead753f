#!/bin/sh
# Runs the built program, $PROGRAM, on real files and pipes.
set -eu
example=$(dirname "$0")/../example

expect_exit() {
  expected=$1
  shift
  code=0
  "$@" > out 2> err || code=$?
  [ "$code" = "$expected" ] || { echo "$*: exited with $code, not $expected: $(cat err)"; exit 1; }
}

cp "$example/claims.mbox" .
expect_exit 1 "$PROGRAM" claims.mbox
diff "$example/report.txt" out

# The same mailbox with CR LF line endings, through a pipe.
awk '{ printf "%s\r\n", $0 }' claims.mbox | expect_exit 1 "$PROGRAM" -
diff "$example/report.txt" out

expect_exit 3 "$PROGRAM" --max-depth 0 claims.mbox
[ "$(grep -c 'deeper than --max-depth 0' out)" = 3 ]

# The round trip in README.md.
cp "$example/entered.csv" .
expect_exit 1 "$PROGRAM" --entered entered.csv claims.mbox
grep -qx '4        3  cy@example.com   Fuel Stop    2027-01-06  40.13  5512    entered' out
grep -qx '3 messages, 4 receipts, 1 duplicate, 0 to check by hand' out
cmp "$example/entered.csv" entered.csv

# Each of README.md's commands prints the report that's shown below it.
cp -R "$example" .
readme=$example/../README.md
sed -n 's|^    tmp/main ||p' "$readme" | while read -r arguments; do
  expect_exit 1 "$PROGRAM" $arguments
  cat out
done > reports
sed -n '/^    #  Message/,/^    [0-9]* messages, /{s/^    //;p;}' "$readme" | diff - reports
[ -s reports ]

expect_exit 2 "$PROGRAM" missing.mbox
[ ! -c /dev/full ] || expect_exit 2 sh -c '"$PROGRAM" claims.mbox > /dev/full'

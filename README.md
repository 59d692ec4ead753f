# Forwarded Receipt Deduplicator

Reads a mailbox of expense claims, finds the receipts in it however deeply they were forwarded, and flags any that were claimed twice. What it can't read, a clerk can type in once. It never writes to a file.

    stet build                        # writes tmp/main
    tmp/main example/claims.mbox

That prints:

    #  Message  Employee         Vendor       Date        Total  Number  Flag
    1        1  ann@example.com  Corner Cafe  2027-01-04  12.50  R-1001  original
    2        2  bob@example.com  CORNER CAFE  2027-01-04  12.50  R1001   DUPLICATE of #1
    3        2  bob@example.com  City Cabs    2027-01-06  31.00  77

    Claimed 2 times: Corner Cafe, 2027-01-04, 12.50, number R-1001
      original #1: message 1, 2027-01-05 09:00:00 UTC
        submitted by ann@example.com, "Team lunch"
        > attachment 1: message from till@cafe.example, "Your receipt"
      duplicate #2: message 2, 2027-01-06 14:30:00 UTC
        submitted by bob@example.com, "Client meeting"
        > attachment 1: message from ann@example.com, "What lunch cost"
        > inline: message from till@cafe.example, "Copy of your receipt"

    To check by hand:
      message 3, 2027-01-07 08:15:00 UTC: receipt rejected: the total "40.125" has more than two decimals [xb3c84093e283]
        submitted by cy@example.com, "Fuel"

    3 messages, 3 receipts, 1 duplicate, 1 to check by hand

The mailbox is an mbox file, or `-` for standard input.

| Option | |
|-|-|
| `--max-depth N` | Search attached messages down to N levels (0 to 10,000, and 100 by default). A deeper one is reported. |
| `--day-first` | Read 03/04/2027 as 3 April, and not as March 4. |
| `--entered FILE` | Count the receipts that are typed into a CSV file, as below. |
| `--since DATE` | Show only the claims that were submitted from DATE on, as below. It's written as `2027-02-01`, even with `--day-first`. |

| Exit code | |
|-|-|
| 0 | There's nothing to flag. |
| 1 | There are duplicates. |
| 2 | An option is wrong, the mailbox or the entered file can't be read, the entered file has a bad line, or the report can't be written. |
| 3 | There are no duplicates, but something has to be checked by hand. |

## What counts as a receipt
Plain text or HTML that gives all four of these under English labels, in a message, an inline forward or an attached text file. src/labels.stet has every label.

| Field | Labels such as | Values such as |
|-|-|-|
| Vendor | `Vendor:`, `Merchant:`, `Store:`, `Receipt from` | `Acme, Inc.`, which is the same as `ACME INC` |
| Date | `Date`, `Date paid`, `Order date` | `2027-01-05`, `5 Jan 2027`, `1/5/27`, `05.01.2027` |
| Total | `Total`, `Total incl. tax`, `Grand total`, `Amount paid` | `12.5`, `$1,234.50`, `1.234,50 EUR` |
| Number | `Receipt #`, `Invoice no.`, `Order ID` | `R-1001`, which is the same as `r1001` |

PDFs and photos aren't read. Such attachments are listed to check by hand, along with incomplete or unclear receipts, damaged mail and messages that have no receipt. So is a pasted picture of 20,000 bytes or more. Only the receipts in the table, read or entered, and those that `--since` leaves out of it, are compared for duplicates.

A receipt that has the same number as a higher row, and differs from it only in vendor, only in date or only in total, may be a copy that was misread. Unless it's flagged as a duplicate, it's listed to check too, as in `#2 is like #1, but for its total`. So is one that differs only by words after either's number, as `R-1001 (copy)` does from `R-1001`: `#2 is like #1, but for its receipt number`. `77` isn't like `771`, nor `80 (1)` like `80 (2)`.

## Entering what can't be read
An *item* is a `receipt rejected`, `can't read` or `no receipt found` entry on the hand list. Its line ends with a code, such as `[xb3c84093e283]` above. If a higher entry has that code, the line goes on with `same as in message 1`, and one row will do for both.

Look at the mail, and type the code and the receipt into a spreadsheet. Save that as UTF-8 CSV, like example/entered.csv:

    code,vendor,date,total,number
    xb3c84093e283,Fuel Stop,2027-01-06,40.13,5512

Then run it again:

    tmp/main --entered example/entered.csv example/claims.mbox

Every item with that code leaves the hand list. The receipt takes its place, with its employee, time and chain, and is compared like any other:

    #  Message  Employee         Vendor       Date        Total  Number  Flag
    1        1  ann@example.com  Corner Cafe  2027-01-04  12.50  R-1001  original
    2        2  bob@example.com  CORNER CAFE  2027-01-04  12.50  R1001   DUPLICATE of #1
    3        2  bob@example.com  City Cabs    2027-01-06  31.00  77
    4        3  cy@example.com   Fuel Stop    2027-01-06  40.13  5512    entered
    ...
    3 messages, 4 receipts, 1 duplicate, 0 to check by hand

- **Dates and totals** are read as in a receipt, and `--day-first` applies.
- **Several receipts** in one file or passage take a row each, with the same code.
- **Not a receipt.** A row such as `xfa81ead36757,none,,,` sets its items aside. The summary counts them, as in `, 2 set aside`, and they don't affect the exit code. Damage, messages that are too deep and near matches have no code, and can't be set aside.
- **A message whose files are all set aside** gets `no receipt found` if nothing else was found in it, as if it had no files. That's an item with its own code.
- **Text and PDF.** A file's entered receipt isn't listed if the message that it's directly attached to gives the same one in its own text or inline forwards.
- **Old rows** whose code no item has do nothing, so one file serves for months.
- **A bad line** stops the run, and the first is named. That's a wrong header, broken CSV, the wrong number of cells, a malformed code, a missing field, a date or total that can't be read, a receipt that's repeated for its code, or a code with both `none` and a receipt.

## Showing only the recent claims
With `--since DATE`, a submission is *older* if its time is before 00:00:00 UTC on DATE. Every other one is *recent*, undated ones included. The date on a receipt plays no part.

    tmp/main --since 2027-01-06 example/claims.mbox

That leaves out message 1:

    #  Message  Employee         Vendor       Date        Total  Number  Flag
    2        2  bob@example.com  CORNER CAFE  2027-01-04  12.50  R1001   DUPLICATE of #1
    3        2  bob@example.com  City Cabs    2027-01-06  31.00  77
    ...
    2 messages, 2 receipts, 1 duplicate, 1 to check by hand, 1 older message

- **Older submissions** have no rows, no duplicates reported and no entries on the hand list, even if nobody ever checked them. The exit code and the summary's counts cover only recent ones, and the summary ends with how many are older.
- **Numbers** of messages and rows are those of the full report, so the table may have gaps. Keep passing the same `--entered` file, since older entered receipts take numbers and are compared too.
- **A recent copy of an older receipt is still flagged,** as #2 is above, so that it isn't paid twice. Its group shows the older original. Older duplicates aren't listed there, but `Claimed 3 times` counts them.
- **A recent receipt that's like an older one** is listed to check, even if the older one is lower in the mailbox. `is like` and `same as` may name a row or a message that isn't shown. Run without `--since` to see it.

## Limits
These come with no warning. REVIEWS.md has inputs for most of them.
- **Notes and wrapped lines.** A note that's typed straight against a receipt is read as part of it, and a vendor that's wrapped in plain text is cut short. A copy is missed if that changes two of its fields, or changes its number other than by adding words.
- **Receipts that run together.** A second receipt with lesser labels can be taken for part of the first if it has the same total and lacks a field, or if it lacks two fields or its total. So can one that lacks a field beside two that are whole. The first one's spare total or number can go to a second that lacks it. A card slip with all four fields is listed as a receipt of its own.
- **Labels.** Only English ones are known. An unknown one that doesn't begin with "Total", such as "Balance" or a bulleted "- Total", gives way to any that's known, and so does "Total cost: $45". "Total" beats a larger "Total with tip", "Total due" or "Grand total incl. VAT". "Store: Downtown" is the vendor, even below "Receipt from Acme". An inline forward with no known labels isn't mentioned if its message has another receipt.
- **Tables.** The next column's heading, such as "Ship to:", can be taken for the vendor. A "Total" cell with a second line, or a row of headings above its amounts, gives way to a lesser label. A quantity of `1.00` below a "Total" heading, a count such as `Total: 3`, or the next amount where values are above their labels can be taken for the total. In plain text, the last of some stacked labels still takes the first value, unless it's a total above two amounts.
- **Amounts and dates.** `12,505` is read as 12505.00, `Total ...... .99` as 99.00, and `$12.50 (refund)` as 12.50 to pay. `03/04/2027` is March 4 unless `--day-first` is given, and `Dec 28, 12 noon` is in 2012.
- **Numbers.** A copy is missed if it has `0077` for `77`, or `77(copy)`. A number runs on through a label after one space, as in `77 Order ID: 5`, so its copy is only a near match. Different receipts are flagged if both have the number `N/A`, or they differ only as `1-23` and `12-3` do, or only in currency.
- **Pictures.** A pasted one of under 20,000 bytes is taken for a logo. One that's linked from the web, or written into the HTML as a `data:` address, isn't noticed.
- **Styles.** Text is read if it's hidden by a style sheet, `font-size:0`, `opacity:0`, `max-height:0` or a `<template>`. That can change any field, though a total is in doubt if it puts a tag between two digits. A line break that's made by a style, such as `white-space:pre-wrap` or `display:block`, is lost, along with any label that follows it.
- **Versions.** If a text's plain and HTML versions disagree, only one counts, even if the other would be rejected.
- **Forwards.** Two inline forwards side by side are shown as nested. A saved mail that's attached as a text file, or has two blank lines above its header, is read as text, without its encoded parts.
- **Codes.** A code stands for a rejected receipt's passage's words, or else for a file's or a message's bytes. Identical words share a code, even if they're from different purchases, as a bare "Total: 5.00" may be. One row then lists them all as copies of one receipt. Changed words or bytes get a new code, so a second scan, or a note typed against a receipt, needs its own row. A message's code leaves out the fields that a mail program keeps in its header: `Status`, `X-Status`, `X-Keywords`, `X-UID`, `X-Gmail-Labels`, `Content-Length`, `Lines` and any that begins `X-Mozilla-`. Any other field that's added changes it.
- **Rows.** They're trusted, and not checked against the mail. If some of a passage's receipts were read, enter only the rejected ones, or the others will be flagged as duplicates. A spreadsheet may drop a number's leading zeros unless that column is text. Entering an older item renumbers the later rows, so the numbers that payment notes quote may then be other receipts'.
- **Senders and times.** From and Resent-From aren't authenticated, and the mail server's clock is trusted. A redirected mail has the shop's name if it has no Resent-To, and its first arrival's time if no Received field was added. With no Received field, a separator line's placeholder time, such as 1965, is believed, and one that names its zone or has no seconds gives way to the sender's Date. Any of these times can make a new claim older than `--since`, or a copy the original.
- **Older claims.** With `--since`, a recent copy of an older claim is all clear if that one was never read or entered.
- **The mailbox.** It's split at any `From ` line that isn't quoted, whatever Content-Length says. A message that's appended to one that was cut in mid-line becomes part of it.

Chains that are thousands deep are costly. 10,000 nested .eml files can take 6 GB of memory, and 3,000 duplicates in one chain of inline forwards print 160 MB. So are numbers of thousands of words: 3,000 that each add a word to the last take 7 s.

## What's proved
In all of these rules, working out a submission's employee and time is only tested. So are leaving a mail program's fields out of its header, printing the report and exiting with the right code.

**The search**

These start from the parts that the mail parser lists. Telling which of them are messages, decoding them, skipping a stray first line, naming their senders, choosing between plain and HTML versions and reading their text are only tested. So are attached files, noticing damage, skipping a mail server's own first message, and that the search finds nothing twice.
- Every attached message down to `--max-depth` has its text read, and all that's found there is kept with its chain. The first one beyond the limit on each branch is reported.
- Every submission yields at least one receipt or something to check. That doesn't mean that every receipt in it is noticed.

**Receipts and totals**

These start from the values that were picked out of the text, so they don't prove that a listed total is the one on the receipt. Turning HTML into text, splitting it into passages at forwards and quotations, finding each label and its value, choosing among several values and telling two receipts apart are only tested.
- A value is accepted as a total if, and only if, it's a well-formed number whose cents fit in 64 bits, with only a currency around it. That covers `12.5`, `12,5`, `1,234.50` and `1.234,50`. Which words and symbols count as currencies is only tested.
- It's read to the exact cent, and no digit or minus sign is passed over, except in a remark in brackets after it.
- A number that ends in a point and three or more digits is never accepted as a total. A comma before three digits marks thousands.
- Each of a receipt's four fields comes from a value that was found for that field in its own passage. A passage in which a total was found is read or rejected, never passed over.
- A receipt's year is from 2000 to 2099. The rest of reading a date is only tested.

**Duplicates**
- Every receipt and problem that the search finds in a submission is kept, once, unless a row takes its place. It's kept under that submission's employee and time.
- Of the receipts that were kept, any two with the same identity are in a group together. Whatever is flagged has the same identity as its original. No receipt has two originals, and no copy is flagged twice.
- A group's original is the first to arrive, whether it was read or entered. A tie goes to the one that was sent first, and then to the first in the mailbox.
- Two receipts have the same identity exactly when their dates, totals, normalized vendors and normalized numbers are equal. The normalizing itself is only tested.

**Entered receipts**

These start from the rows as they were read, and the codes that the search gave. Reading the file and working out the codes are only tested.
- Every item is kept to check by hand unless a row has its code. Damage and messages that are too deep are kept whatever the rows say.
- No row removes a receipt that was read from the mail, or changes it.
- An item's rows give their receipts in its place, in order, with its employee, time and chain. An item that's set aside gives none, and is counted if it's recent.
- A message that has only items in files becomes a `no receipt found` item exactly when rows set them all aside. Telling which messages those are is only tested.
- Those receipts are left out in just two cases: the item is a rejected receipt that isn't its passage's first, or it's in a file and its message's text gives the same receipt. Telling which is a passage's first, and which text a file belongs to, are only tested.

**Recent claims**

Reading DATE and counting the duplicates are only tested. So are leaving older duplicates and entries out of the printed groups and hand list, and that the report is unchanged when nothing is older.
- A submission is older exactly when its time is on a day before DATE, in UTC. Without `--since`, every one is recent.
- The table's rows are exactly the recent receipts, once each and in order.
- A group is shown exactly when it has a recent duplicate. If a recent receipt has another copy, however old, the two are grouped and that group is shown.
- If all the receipts and all that was kept to check are older, the result is all clear.

**Near matches and the exit code**
- The result is "duplicates" exactly when a group is shown.
- A receipt is a near match exactly when it's recent, isn't flagged as a duplicate and is like a higher or an older row. Near matches come once each, in the table's order. Each names the highest such row and the field that differs.
- Two receipts that differ only in vendor, only in date, only in total or only by words after the number are never in a group together. If either is recent, the result is never all clear. Finding where a number's words end is only tested.
- The result is never all clear if anything recent was kept to check, such as a rejected receipt with no row.

The proofs are about runs that finish, and assume the claims of Stet's libraries.

## What's only tested
Everything else, including splitting the mailbox into messages and writing the report.
- **That forwarding leaves the four fields as they were.** Generated receipts vary in labels, order, layout and number. They're sent as plain, flowed or HTML text or as a file, through six styles of forward header in four languages, quoted or not, with notes, signatures and other receipts around them. The limits above say where a note can still change a receipt.
- **That a receipt is read as the clerk sees it.** Generated tables, hidden HTML, menus, links and pictures leave its fields alone. A total that's written oddly, cut short or garbled is either read rightly or listed to check. A lesser label doesn't count beside a larger, unknown Total, and two receipts for different totals that each lack up to one other field aren't listed as one. A total is in doubt just when a generated tag is between two of its digits, and no field takes its value from a generated stack of cells.
- **Who submitted a claim and when.** Generated Received fields have fractions of a second and nested comments. Redirected mail is tested by examples.
- **The report.** Its rows, employees, flags, near matches, chains and counts are read back from generated mailboxes, and compared with a plain model.
- **Codes and rows.** Generated claims have rejected receipts, files and attached messages. Their codes, `same as` remarks, entered flags and counts are compared with a plain model. With every file set aside, the messages to check are compared with those of the same mail without files. Bad files are tested by examples.
- **A mail program's fields.** Generated mailboxes give the same report with and without them.
- **`--since`.** On generated mailboxes in any order of time, the report is compared with the full one, less what's older.
- **Size.** The built program is run on 100,000 messages, on 100,000 items and rows, on 90,000 receipts that share a number or its first word, on 120,000 messages with `--since` and on a chain of 10,000 forwards.

All of that mail is made up. None came from a real mail program.

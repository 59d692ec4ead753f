# Forwarded Receipt Deduplicator

This is a command for an accounts clerk who receives expense claims by mail. It reads the claims mailbox, finds the receipts in it however deeply they were forwarded, and flags any that were claimed twice, even by different people. It lists what it can't read, so that you can look at that mail and type the receipt in once. It never writes to a file.

Some mail is misread with no warning, so read [the limits](#limits) before you pay from a report.

## Checking a mailbox
Build the program once with `stet build`, which writes tmp/main. Then give it an mbox file, or `-` to read one from standard input.

    tmp/main example/claims.mbox

It prints this report:

    #  Message  Employee         Vendor       Date        Total  Number  Flag
    1        1  ann@example.com  Corner Cafe  2027-01-04  12.50  R-1001  original
    2        2  bob@example.com  CORNER CAFE  2027-01-04  12.50  R1001   DUPLICATE of #1
    3        2  bob@example.com  City Cabs    2027-01-06  31.00  77

    Claimed 2 times: Corner Cafe, 2027-01-04, 12.50, number R-1001
      original #1: message 1, 2027-01-05 09:00:00 UTC
        submitted by ann@example.com, "Team lunch"
        > attachment 1: message from till@cafe.example, "Your receipt"
      duplicate #2: message 2, 2027-01-06 14:30:00 UTC
        submitted by bob@example.com, "Client meeting"
        > attachment 1: message from ann@example.com, "What lunch cost"
        > inline: message from till@cafe.example, "Copy of your receipt"

    To check by hand:
      message 3, 2027-01-07 08:15:00 UTC: receipt rejected: the total "40.125" has more than two decimals [xb3c84093e283]
        submitted by cy@example.com, "Fuel"

    3 messages, 3 receipts, 1 duplicate, 1 to check by hand

The table has a row for each receipt, with the employee who submitted it. Below it comes a group for each receipt that was claimed more than once. The copy that arrived first is the original, and each copy is shown with the chain of forwards that leads to it. Last comes the *hand list*, which has everything that you have to look at yourself.

| Option | What it does |
|-|-|
| `--max-depth N` | It searches attached messages down to N levels, and reports any that are deeper. N is from 0 to 10,000, and is 100 by default. |
| `--day-first` | It reads 03/04/2027 as 3 April, and not as March 4. |
| `--entered FILE` | It counts the receipts that you have [typed into a CSV file](#entering-what-cant-be-read). |
| `--since DATE` | It shows [only the claims that were submitted from DATE on](#showing-only-the-recent-claims). Write DATE as `2027-02-01`, even with `--day-first`. |

| Exit code | What it means |
|-|-|
| 0 | There's nothing to flag. |
| 1 | There are duplicates. |
| 2 | An option is wrong, the mailbox or the entered file can't be read, the entered file has a bad line, or the report can't be written. |
| 3 | There are no duplicates, but something has to be checked by hand. |

## What counts as a receipt
A receipt is plain text or HTML that gives all four of these fields under English labels. It can be in a message, an inline forward or an attached text file. src/labels.stet has every label.

| Field | Labels such as | Values such as |
|-|-|-|
| Vendor | `Vendor:`, `Merchant:`, `Store:`, `Receipt from` | `Acme, Inc.`, which is the same as `ACME INC` |
| Date | `Date`, `Date paid`, `Order date` | `2027-01-05`, `5 Jan 2027`, `1/5/27`, `05.01.2027` |
| Total | `Total`, `Total incl. tax`, `Grand total`, `Amount paid` | `12.5`, `$1,234.50`, `1.234,50 EUR` |
| Number | `Receipt #`, `Invoice no.`, `Order ID` | `R-1001`, which is the same as `r1001` |

Two receipts are duplicates if all four fields are the same. A receipt's fields all have to be in one *passage*, which is a stretch of text with no forward or quotation beginning or ending in it.

PDFs and photos aren't read, and nor is a pasted picture of 20,000 bytes or more. They go on the hand list, along with incomplete or unclear receipts, damaged mail and messages that have no receipt. Nothing is compared for duplicates until it has been read or entered.

A receipt that has the same number as a higher row, and differs from it only in vendor, only in date or only in total, may be a copy that was misread. So may one that differs only by words after either's number, as `R-1001 (copy)` does from `R-1001`. Unless it's flagged as a duplicate, such a *near match* goes on the hand list too. Its entry names the highest row that it's like, as in `#2 is like #1, but for its total`. `77` isn't like `771`, and `80 (1)` isn't like `80 (2)`.

## Entering what can't be read
An *item* is a `receipt rejected`, `can't read` or `no receipt found` entry on the hand list. Its line ends with a code, such as `[xb3c84093e283]` above. If a higher entry has that code, the line goes on with a remark such as `same as in message 1`, and one row will do for both.

Look at the mail, and type the code and the receipt into a spreadsheet. Save that as UTF-8 CSV, like example/entered.csv:

    code,vendor,date,total,number
    xb3c84093e283,Fuel Stop,2027-01-06,40.13,5512

Then run the program again with that file.

    tmp/main --entered example/entered.csv example/claims.mbox

Every item with that code leaves the hand list. The receipt takes its place, with its employee, time and chain, and is compared like any other:

    #  Message  Employee         Vendor       Date        Total  Number  Flag
    1        1  ann@example.com  Corner Cafe  2027-01-04  12.50  R-1001  original
    2        2  bob@example.com  CORNER CAFE  2027-01-04  12.50  R1001   DUPLICATE of #1
    3        2  bob@example.com  City Cabs    2027-01-06  31.00  77
    4        3  cy@example.com   Fuel Stop    2027-01-06  40.13  5512    entered

    Claimed 2 times: Corner Cafe, 2027-01-04, 12.50, number R-1001
      original #1: message 1, 2027-01-05 09:00:00 UTC
        submitted by ann@example.com, "Team lunch"
        > attachment 1: message from till@cafe.example, "Your receipt"
      duplicate #2: message 2, 2027-01-06 14:30:00 UTC
        submitted by bob@example.com, "Client meeting"
        > attachment 1: message from ann@example.com, "What lunch cost"
        > inline: message from till@cafe.example, "Copy of your receipt"

    3 messages, 4 receipts, 1 duplicate, 0 to check by hand

- Dates and totals are read as they are in a receipt, and `--day-first` applies.
- If one file or passage has several receipts, give each a row, with the same code.
- If an item isn't a receipt, set it aside with a row such as `xfa81ead36757,none,,,`. The summary counts such items, as in `2 set aside`, and they don't affect the exit code. Damage, messages that are too deep and near matches have no code, so they can't be set aside.
- If you set aside all of a message's files, and nothing else was found in it, it gets `no receipt found` as if it had no files. That's an item with its own code.
- Shops often send a receipt as both text and PDF. So a file's entered receipt isn't listed if the message that it's directly attached to gives the same one in its own text or inline forwards.
- A row whose code no item has does nothing, so one file serves for months.
- A bad line stops the run, and the first one is named. A line is bad if it has a wrong header, broken CSV, the wrong number of cells, a malformed code, a missing field, or a date or total that can't be read. It's also bad if it repeats a receipt for its code, or gives a code both `none` and a receipt.

## Showing only the recent claims
With `--since DATE`, a submission is *older* if its time is before 00:00:00 UTC on DATE. Every other one is *recent*, undated ones included. The date on a receipt plays no part.

    tmp/main --since 2027-01-06 example/claims.mbox

That leaves out message 1:

    #  Message  Employee         Vendor       Date        Total  Number  Flag
    2        2  bob@example.com  CORNER CAFE  2027-01-04  12.50  R1001   DUPLICATE of #1
    3        2  bob@example.com  City Cabs    2027-01-06  31.00  77

    Claimed 2 times: Corner Cafe, 2027-01-04, 12.50, number R-1001
      original #1: message 1, 2027-01-05 09:00:00 UTC
        submitted by ann@example.com, "Team lunch"
        > attachment 1: message from till@cafe.example, "Your receipt"
      duplicate #2: message 2, 2027-01-06 14:30:00 UTC
        submitted by bob@example.com, "Client meeting"
        > attachment 1: message from ann@example.com, "What lunch cost"
        > inline: message from till@cafe.example, "Copy of your receipt"

    To check by hand:
      message 3, 2027-01-07 08:15:00 UTC: receipt rejected: the total "40.125" has more than two decimals [xb3c84093e283]
        submitted by cy@example.com, "Fuel"

    2 messages, 2 receipts, 1 duplicate, 1 to check by hand, 1 older message

- Older submissions have no rows, no duplicates reported and no entries on the hand list, even if nobody ever checked them. The exit code and the summary's counts cover only recent ones, and the summary ends with how many are older.
- Messages and rows keep the numbers that they have in the *full report*, the one without `--since`, so the table may have gaps. Keep passing the same `--entered` file, since older entered receipts take numbers and are compared too.
- A recent copy of an older receipt is still flagged, as #2 is above, so that it isn't paid twice. Its group shows the older original. Older duplicates aren't listed there, but a title such as `Claimed 3 times` counts them.
- A recent receipt that's like an older one is listed to check, even if the older one is lower in the mailbox. `is like` and `same as` may name a row or a message that isn't shown. Run without `--since` to see it.

## Limits
The program gives no warning in any of these cases. The first three groups can cost money in ordinary use.

### A receipt can be paid twice
- With `--since`, a recent copy of an older claim is all clear if that claim was never read or entered. So clear the hand list before you move DATE on.
- A card slip that has all four fields is listed as a receipt of its own.
- A copy is missed if its number is written as `0077` for `77`, or as `77(copy)`.
- A note that's typed straight against a receipt is read as part of it, and a vendor that's wrapped in plain text is cut short. A copy is missed if that changes two of its fields, or changes its number other than by adding words.
- Entering an older item renumbers the later rows, so the numbers that your payment notes quote may then be other receipts'.
- The rows that you enter are trusted, and aren't checked against the mail. A spreadsheet may drop a number's leading zeros unless that column is text.

### The wrong amount can be listed
- "Total" beats a larger "Total with tip", "Total due" or "Grand total incl. VAT".
- `$12.50 (refund)` is listed as 12.50 to pay.
- An unknown label that doesn't begin with "Total", such as "Balance" or a bulleted "- Total", gives way to any that's known, such as "Amount due". So does "Total cost: $45".
- In a table, a "Total" cell with a second line gives way to a lesser label, and so does a row of headings above its amounts.
- A quantity of `1.00` below a "Total" heading can be taken for the total. So can a count such as `Total: 3`, or the next amount where values are above their labels.
- Where plain text has a stack of labels and then their values, the last label takes the first value, unless it's a total above two amounts.
- `12,505` is read as 12505.00, and `Total ...... .99` as 99.00.
- If a text's plain and HTML versions disagree, only one counts, even if the other would be rejected.

### A good claim can be missed, or flagged as a duplicate
- Only English labels are known, and an inline forward with no known labels isn't mentioned if its message has another receipt.
- A pasted picture of under 20,000 bytes is taken for a logo. One that's linked from the web, or written into the HTML as a `data:` address, isn't noticed.
- Receipts with nothing between them can run together. A second one with lesser labels can be taken for part of the first if it has the same total and lacks a field, or if it lacks two fields or its total. So can one that lacks a field beside two that are whole. The first one's spare total or number can also go to a second that lacks it.
- Different receipts that agree in their other fields are flagged if both have the number `N/A`, if their numbers differ only as `1-23` and `12-3` do, or if they differ only in currency.
- The next column's heading, such as "Ship to:", can be taken for the vendor. "Store: Downtown" is the vendor, even below "Receipt from Acme".
- `03/04/2027` is March 4 unless you give `--day-first`, and `Dec 28, 12 noon` is in 2012.
- Rejected passages with identical words share a code, even if they're from different purchases, as a bare "Total: 5.00" may be. One row then lists them all as copies of one receipt.
- If some of a passage's receipts were read, enter only the rejected ones, or the others will be flagged as duplicates.

### Rarer cases
- **Hidden text.** Text is read if it's hidden by a style sheet, `font-size:0`, `opacity:0`, `max-height:0` or a `<template>`. That can change any field, though a total is in doubt if it puts a tag between two digits.
- **Line breaks.** A line break that's made by a style, such as `white-space:pre-wrap` or `display:block`, is lost, along with any label that follows it.
- **Numbers.** A number runs on through a label after one space, as in `77 Order ID: 5`, so its copy is only a near match.
- **Senders.** From and Resent-From aren't authenticated. A redirected mail has the shop's name if it has no Resent-To.
- **Times.** The mail server's clock is trusted, and a redirected mail has its first arrival's time if no Received field was added. With no Received field, a placeholder time on the mailbox's `From ` line, such as 1965, is believed, and one that names its zone or has no seconds gives way to the sender's Date. Any of these times can make a new claim older than `--since`, or make a copy the original.
- **Codes.** A code stands for the words of a rejected receipt's passage, or else for a file's or a message's bytes. Changed words or bytes get a new code, so a second scan, or a note typed against a receipt, needs its own row. A message's code leaves out the fields that a mail program keeps in its header, which are `Status`, `X-Status`, `X-Keywords`, `X-UID`, `X-Gmail-Labels`, `Content-Length`, `Lines` and any that begins `X-Mozilla-`. Any other field that's added changes it.
- **Forwards.** Two inline forwards side by side are shown as nested. A saved mail that's attached as a text file, or has two blank lines above its header, is read as text, without its encoded parts.
- **The mailbox.** A `From ` line that isn't quoted can start a new message, whatever Content-Length says. A message becomes part of the one above it if that one was cut in mid-line, or if its own `From ` line has neither an address nor a time, like `From bob`. It can then be lost.
- **Very large mail.** A chain of 10,000 nested .eml files can take 6 GB of memory, and 3,000 duplicates in one chain of inline forwards print 160 MB. It takes about 7 seconds to compare 3,000 numbers that each add a word to the last, and half a minute or more to read 100,000 nested HTML tables.

## What's proved
`stet prove` proves these rules for every run that finishes, assuming the claims of Stet's libraries. Each says just what's proved, and the next section names the jobs around it.

**The search**
- Every attached message that's recognized as one has its text read, down to `--max-depth`, and all that's found there is kept with its chain. The first one beyond the limit on each branch is reported.
- Every submission yields at least one receipt or something to check.

**Receipts and totals**
- A value is accepted as a total if, and only if, it's a well-formed number whose cents fit in 64 bits, with only a currency around it. That covers `12.5`, `12,5`, `1,234.50` and `1.234,50`. A comma before three digits marks thousands.
- That value is read to the exact cent. No digit or minus sign is passed over, except in a remark in brackets after it.
- A number that ends in a point and three or more digits is never accepted as a total.
- Each of a receipt's four fields comes from a value that was found for that field in its own passage. A passage in which a total was found is read or rejected, and never passed over.
- A receipt's year is from 2000 to 2099.

**Duplicates**
- Every receipt and problem that the search finds in a submission is kept once, under that submission's employee and time, unless an entered row takes its place.
- Two receipts have the same identity exactly when their dates, totals, normalized vendors and normalized numbers are equal.
- Any two receipts that were kept and have the same identity are in a group together. Whatever is flagged has the same identity as its original. No receipt has two originals, and no copy is flagged twice.
- A group's original is the first to arrive, whether it was read or entered. A tie goes to the one that was sent first, and then to the first in the mailbox.

**Entered receipts**
- Every item is kept to check by hand unless a row has its code. Damage and messages that are too deep are kept whatever the rows say.
- No row removes a receipt that was read from the mail, or changes it.
- An item's rows give their receipts in its place, in order, with its employee, time and chain. Those receipts are left out in just two cases: the item is a rejected receipt that isn't its passage's first, or it's in a file and its message's text gives the same receipt.
- An item that's set aside gives no receipt, and is counted if it's recent.
- A message that the search notes as having only items in files gets a `no receipt found` item exactly when rows set them all aside.

**Recent claims**
- A submission is older exactly when its time is on a day before DATE, in UTC. Without `--since`, every one is recent.
- The receipts that are chosen for the table are exactly the recent ones, once each and in order. So are the problems that are chosen for the hand list.
- A group is chosen for the report exactly when it has a recent duplicate. It keeps its original and just its recent duplicates, and counts all its copies. If a recent receipt has another copy, however old, the two are grouped and that group is chosen.

**Near matches and the result**
- A receipt is a near match exactly when it's recent, isn't flagged as a duplicate and is like a higher or an older row. Near matches come once each, in the table's order. Each names the highest such row and the field that differs.
- Two receipts that differ only in vendor, only in date, only in total or only by words after the number are never in a group together. If either is recent, the result is never all clear.
- The result is "duplicates" exactly when a group is chosen for the report.
- The result is never all clear if anything recent was kept to check, such as a rejected receipt with no row. It's always all clear if all the receipts, and all that was kept to check, are older.

## What's only tested
Everything else is only tested. So the proofs don't show that every receipt in a mail is noticed, or that a listed total is the one on the receipt. These are the main jobs that they leave out:
- **Opening the mail.** This covers splitting the mailbox, skipping a mail server's own first message, leaving out a mail program's fields, and working out a submission's employee and time.
- **Taking a message apart.** This covers telling which parts are messages, decoding them, skipping a stray first line, naming their senders, choosing between plain and HTML versions, reading attached files, noticing damage and finding nothing twice.
- **Picking out the values.** This covers turning HTML into text, splitting it into passages, finding each label and its value, choosing among several values and telling two receipts apart.
- **Reading the values.** This covers reading a date, knowing what's a currency, normalizing vendors and numbers, and finding where a number's words end.
- **Matching rows to items.** This covers reading the entered file and working out the codes. It also covers telling which rejected receipt is a passage's first, which text a file belongs to and which messages have only files.
- **Writing the report.** This covers reading DATE, the `same as` remarks, the summary, printing what was chosen and exiting with the result's code. That the report is unchanged when nothing is older is only tested too.

`stet test --scripts` runs the tests. Besides examples, which cover redirected mail and bad entered files among other things, they try these:
- Generated receipts have to keep their four fields however they're forwarded. They vary in labels, order, layout and number. They're sent as plain, flowed or HTML text or as a file, through six styles of forward header in four languages, quoted or not, with notes, signatures and other receipts around them.
- Generated tables, hidden HTML, menus, links and pictures have to leave a receipt's fields alone. A total that's written oddly, cut short or garbled has to be read rightly or listed to check.
- A lesser label mustn't count beside a larger, unknown Total, and two receipts for different totals that each lack up to one other field mustn't be listed as one. A total has to be in doubt just when a generated tag is between two of its digits, and no field may take its value from a generated stack of cells.
- Generated Received fields, with fractions of a second and nested comments, have to give the right time.
- The report on a generated mailbox is read back, and its rows, employees, flags, near matches, chains, codes and counts are compared with plain models.
- Generated mailboxes are run twice. A mail program's fields have to change nothing, and the report with `--since` has to be the full one less what's older. With every file set aside, the messages to check have to be those of the same mail without files.
- The built program is run on this page's examples, on 100,000 messages, on 100,000 items and rows, on 90,000 receipts that share a number or its first word, on 120,000 messages with `--since` and on a chain of 10,000 forwards.

All of that mail is made up, and none came from a real mail program.

## Changing the program
NOTES.md has the rules that the program has to keep, and AGENTS.md says where each job is in the code.

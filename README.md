# Forwarded Receipt Deduplicator

Reads a mailbox of expense claims, finds the receipts in it however deeply they were forwarded, and flags any that were claimed twice. It only reads the mailbox.

    stet build                        # writes tmp/main
    tmp/main example/claims.mbox

That prints:

    #  Message  Employee         Vendor       Date        Total  Number  Flag
    1        1  ann@example.com  Corner Cafe  2027-01-04  12.50  R-1001  original
    2        2  bob@example.com  CORNER CAFE  2027-01-04  12.50  R1001   DUPLICATE of #1
    3        2  bob@example.com  City Cabs    2027-01-06  31.00  77

    Claimed 2 times: Corner Cafe, 2027-01-04, 12.50, number R-1001
      original #1: message 1, 2027-01-05 09:00:00 UTC
        submitted by ann@example.com, "Team lunch"
        > attachment 1: message from till@cafe.example, "Your receipt"
      duplicate #2: message 2, 2027-01-06 14:30:00 UTC
        submitted by bob@example.com, "Client meeting"
        > attachment 1: message from ann@example.com, "What lunch cost"
        > inline: message from till@cafe.example, "Copy of your receipt"

    To check by hand:
      message 3, 2027-01-07 08:15:00 UTC: receipt rejected: the total "40.125" has more than two decimals
        submitted by cy@example.com, "Fuel"

    3 messages, 3 receipts, 1 duplicate, 1 to check by hand

The mailbox is an mbox file, or `-` for standard input.

| Option | |
|-|-|
| `--max-depth N` | Search attached messages down to N levels (0 to 10,000, and 100 by default). A deeper one is reported. |
| `--day-first` | Read 03/04/2027 as 3 April, and not as March 4. |

| Exit code | |
|-|-|
| 0 | There's nothing to flag. |
| 1 | There are duplicates. |
| 2 | An option is wrong, the mailbox can't be read, or the report can't be written. |
| 3 | There are no duplicates, but something has to be checked by hand. |

## What counts as a receipt
Plain text or HTML that gives all four of these under English labels, in a message, an inline forward or an attached text file. src/labels.stet has every label.

| Field | Labels such as | Values such as |
|-|-|-|
| Vendor | `Vendor:`, `Merchant:`, `Store:`, `Receipt from` | `Acme, Inc.`, which is the same as `ACME INC` |
| Date | `Date`, `Date paid`, `Order date` | `2027-01-05`, `5 Jan 2027`, `1/5/27`, `05.01.2027` |
| Total | `Total`, `Grand total`, `Amount paid` | `12.5`, `$1,234.50`, `1.234,50 EUR` |
| Number | `Receipt #`, `Invoice no.`, `Order ID` | `R-1001`, which is the same as `r1001` |

PDFs and photos aren't read. Such attachments are listed to check by hand, along with incomplete or unclear receipts, damaged mail and messages that have no receipt. Nothing on that list is compared for duplicates.

## What's proved
- Of the receipts that were read, any two with the same identity are in a group together. Whatever is flagged has the same identity as its original.
- Two receipts have the same identity exactly when their dates, totals, normalized vendors and normalized numbers are equal. The normalizing itself is only tested.
- No duplicate arrived before its original. Reading the arrival times from the mail is only tested.
- A number that's just digits and up to two decimals after a point is read as its exact cents, and is only refused if it's too large for 64 bits. One that ends in a point and three or more digits is always rejected. Commas, and taking the number out of its line, are only tested.

## What's only tested
Everything else: searching each message down to the limit and reporting the rest, finding the fields in the text, keeping forwarders' notes and headers out of them, naming the employee, and the report itself. The search and the grouping are compared with plain models on generated mail. The built program is run on 100,000 messages and on a chain of 10,000 forwards.

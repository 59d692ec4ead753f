# Notes

## Open questions
- **What does a receipt look like?** The spec gives no layout. Fields are found by English labels, such as `Vendor:` and `Total`. A receipt that gives its shop only as a heading or a logo is reported for the clerk to check. Guessing from the first line or the sender would let a forwarder's note or address into its identity.
- **Where does a receipt end?** Nothing marks that in a note that's typed straight above or below it, with no forward header, quoting or signature line between them. The note is read as part of the receipt, so a better label in it, such as "Grand total", changes that field, against rule 2. So does a mail program that wraps a vendor's name without marking the text as flowed. Both can leave a duplicate unflagged with no warning. Should a receipt be rejected whenever a field's labels disagree? That would catch most notes, but also every receipt with both an order number and a receipt number.
- **Should a pasted picture be reported?** A screenshot of a receipt that's pasted into the text can't be told from a logo. It's passed over, so it goes unnoticed if its message has another receipt. Reporting it would report every logo.
- **Is a card slip a second receipt?** If it gives its own merchant, date, amount and transaction number below a receipt, it's listed as one. A second receipt that has lesser labels and no vendor is taken for part of the first, and isn't reported.
- **What if the plain and HTML versions disagree?** One counts, and the other isn't mentioned, even if it has a different receipt or a total that would be rejected. Reporting every difference would also report plain versions that are only laid out badly.
- **Who submitted a redirected mail?** It's credited to its From field, which is the shop. Resent-From would name the employee, but some servers put the claims address there.
- **Is "12,505" a total with three decimals?** It's read as 12505.00, which is wrong for a shop that uses a decimal comma. The alternative is to reject "1,234" too.
- **Is "Store: Downtown" the vendor?** It is, even below "Receipt from Acme", since a forwarder may type "Receipt from lunch".
- **Which clock says "earliest"?** The mail server's, where there is one, since a sender can backdate a message.
- **Is 03/04/2027 in March or April?** March, unless `--day-first` is given.
- **Is a receipt that's in one submission twice claimed twice?** It's flagged, and the clerk sees both places. So is one that a follow-up quotes.

## Rules that must always hold
1. A receipt that's claimed twice is flagged, and two different receipts are never flagged as one.
2. A receipt's identity is its normalized vendor, date, total and number. Who forwarded it, under what subject and how deeply make no difference.
3. A total is read to the exact cent. One with more than two decimals is rejected, never rounded.
4. The original in each group of duplicates is its earliest submission.
5. Every attached message is searched down to the depth limit, and one that's deeper is reported.
6. A receipt is credited to the employee who sent it to the claims mailbox, and not to anyone further down its chain.

## Other rules
**Submissions**
- The employee is the address in the outermost From field, or else the one on the mbox separator line. It isn't authenticated.
- A submission's time is that of its top Received field, or else of its separator line, or else of its Date field. A time with no zone is UTC. A tie goes to the earlier Date, and then to the first in the mailbox. An undated submission comes last.
- Messages that are marked as deleted are still read, since a sender can write that mark. A mail server's own data at the start of the file is skipped, if there's nothing in it to list or check.
- A mailbox that ends in the middle of a line, an attached message with no closing boundary, and a vendor or number with a character that can't be decoded are reported as damaged. Their receipts are still listed and compared.

**Searching**
- A submission is at depth 0. Only attached messages, including .eml files, count toward the limit. Inline forwards don't.
- A message that's too deep is reported once, and stands for all that's inside it.
- Parts that nest more than 100 deep within one message are reported and not searched.
- Of a text's plain and HTML versions, the one with more receipts counts, then the one with more to report, and then the HTML. HTML that's hidden or struck out by its own tag or attributes isn't read. Style sheets aren't applied.
- Signatures, and inline pictures that the message's HTML shows by their Content-ID, are passed over without a report.

**Reading a receipt**
- A forward's header, a "Forwarded message" or "End forwarded message" line or a change of quoting starts a new passage, and fields are never joined across passages. So does a signature line (`--`) below a whole receipt. HTML quotations more than 100 deep count as one.
- A forward's header needs a From, and a Subject, an address or a "Forwarded message" line above it. It may be in English, French, German or Spanish, and may be double-spaced. In plain text, a subject that fills its line goes on below, if a blank line or another header field follows that.
- The lines of format=flowed text are rejoined. A link's web address, mail address or phone number, or a picture's name, isn't part of a value if it's in brackets.
- In an HTML table, a row's one-line cells make one line, and a cell of several lines stands apart.
- A value runs to the end of its line or to the next known label, so "Vendor: Acme   Cashier: Bob" keeps the cashier in the vendor. After a phrase such as "Receipt from", it ends at a sentence that begins with a word such as "We" or "Your".
- A vendor's label with no colon needs exactly one column beside it. "Shop" or "Store" with no colon, and a name with no letters, only count if nothing else names the vendor.
- A passage is taken for a receipt if it has a total, or any two other fields.
- Where a field has several labels the best counts: "Grand total" before "Total" before "Amount paid", and a receipt number before an invoice or order number. Two different values under equally good labels reject the receipt.
- A total or a date that's in doubt rejects its receipt, unless a label that's as good gives it clearly. It's in doubt if it can't be read, as in "Total kr 12,50". So is a total with another amount straight below it, a bare whole number below a "Total" heading, or a "Total: 4.00" in a row's later column. A label that isn't known, such as "Total incl. tax", is passed over.
- A passage can hold several receipts if each gives its four fields once, or if all use the same best labels in the same order. Otherwise, if it can be cut in two with all four fields on each side, it's rejected as unclear unless all its values agree.
- Vendors and numbers are compared without case, spacing, punctuation or invisible characters. Accents, leading zeros and words such as "Inc" count.
- The currency isn't part of the identity. A negative total is rejected, and so is one in cents, such as 50¢.
- "12.500" and "1.234" have three decimals, and are rejected. A comma before three digits marks thousands, so "1,234" is 1234.00.
- A date in numbers that's only valid one way is read that way. One with dots is read day first. A two-digit year is in the 2000s, and comes last. A date with no year is rejected.

**The report**
- Receipts, groups and the copies in a group are in the mailbox's order, apart from each group's original, which comes first.
- A cell of the table is cut short at 100 columns. The whole value is still compared.

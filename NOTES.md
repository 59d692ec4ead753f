# Notes

## Rules that must always hold
These are about a receipt's fields, and a submission's employee and time, as they're read. README.md's limits say where those can be misread or missed with no warning.
1. A receipt that's claimed twice with the same identity is flagged, and two with different identities are never flagged as one. With `--since`, a copy is flagged only if it's recent, however old its original is.
2. A receipt's identity is its normalized vendor, date, total and number. Who forwarded it, under what subject and how deeply make no difference.
3. The value that's taken for a total is read to the exact cent. One with more than two decimals is rejected, never rounded.
4. The original in each group of duplicates is its earliest submission, whether read or entered, recent or older.
5. Every attached message is searched down to the depth limit, and one that's deeper is reported, unless its submission is older. A saved mail that's attached as a text file, and isn't named .eml, is only a file.
6. A receipt is credited to the employee that its submission's own header names, and not to anyone further down its chain.
7. Two listed receipts that differ only in vendor, only in date, only in total or only by words after the number never leave the report all clear, and are never flagged as duplicates of each other. With `--since`, they're the full report's receipts, and may leave it all clear only if both are older.
8. Every item (a `receipt rejected`, `can't read` or `no receipt found` entry) is on the hand list unless a row of the entered file has its code, or its submission is older. Of a text's versions, that means the one that counts.
9. If a passage would give one receipt, but can be cut in two with a total and at least two other fields on each side, it's rejected when the sides' best totals differ. That doesn't cover a passage that gives several receipts.
10. No row removes a receipt that was read from the mail, or changes its four fields.
11. Every receipt that a recent submission has in the full report is in the table, with the same number.
12. Without `--since`, or when no submission is older, the report is the full one, and so is the exit code.
13. A message whose files are all set aside has a `no receipt found` item whenever it would have one without those files.
14. Adding, changing or removing a mail program's fields in a submission's header never changes the report. They're `Status`, `X-Status`, `X-Keywords`, `X-UID`, `X-Gmail-Labels`, `Content-Length`, `Lines` and any that begins `X-Mozilla-`, in any case.

## Other rules
**Submissions**
- The employee is the address in the outermost From field, or else the one on the mbox separator line. It isn't authenticated.
- A redirected mail's employee is its topmost Resent-From, if its topmost Resent-To has any other address. Addresses are compared without case.
- A submission's time is that of its top Received field, or else of its separator line, or else of its Date field. A separator line's time is ignored if it names its zone or has no seconds. A time with no zone is UTC, and a fraction of a second is dropped. A tie goes to the earlier Date, and then to the first in the mailbox. An undated submission comes last.
- Messages that are marked as deleted are still read, since a sender can write that mark. A mail server's own data at the start of the file is skipped, if there's nothing in it to list or check.
- A mailbox that ends in the middle of a line, an attached message with no closing boundary, and a vendor or number with a character that can't be decoded are reported as damaged. Their receipts are still listed and compared. Once a message is appended to a cut line, it's part of the cut one, and nothing is reported.

**Searching**
- A submission is at depth 0. Only attached messages, including .eml files, count toward the limit. Inline forwards don't.
- An attached message's first line is skipped if it's blank or begins with `>From `, and a header with a `Content-` field follows it.
- A message that's too deep is reported once, and stands for all that's inside it.
- Parts that nest more than 100 deep within one message are reported and not searched.
- Of a text's plain and HTML versions, the one with more receipts counts, then the one with more to report, and then the HTML. The other isn't mentioned, even if it disagrees or would be rejected. HTML isn't read if it's a script, a style or a title, is struck out, or has `hidden`, `display:none` or `visibility:hidden` of its own. Text that's hidden in any other way is read. Style sheets aren't applied, and an element's own style doesn't break a line.
- Signatures and logos are passed over without a report. A logo is an inline picture of under 20,000 bytes, once decoded, that the message's HTML shows by its Content-ID.

**Reading a receipt**
- Fields are only found by their labels. A receipt that gives its shop only as a heading or a logo is rejected.
- A forward's header, a "Forwarded message" or "End forwarded message" line or a change of quoting starts a new passage, and fields are never joined across passages. So does a signature line (`--`) below a whole receipt. HTML quotations more than 100 deep count as one.
- A forward's header needs a From, and a Subject, an address or a "Forwarded message" line above it. It may be in English, French, German or Spanish, and may be double-spaced. In plain text, a subject that fills its line goes on below, if a blank line or another header field follows that.
- The lines of format=flowed text are rejoined. A link's web address, mail address or phone number, or a picture's name, isn't part of a value if it's in brackets.
- In an HTML table, a row's one-line cells make one line, and a cell of several lines stands apart.
- A value runs to the end of its line, or to the next known label that follows a tab or two spaces and has a colon or a `#`. A row of dots after a label is dropped, even a point that begins its value. After a label such as "Receipt number:", any value counts, even `N/A`. After its first word, a vendor or a number also ends at a word that begins with `http://` or `https://`, in any case, or at a later column (a tab or three spaces) that begins with words and a colon. The colon in a time such as 10:30 doesn't count. After a phrase such as "Receipt from", a vendor ends at a sentence that begins with a word such as "We" or "Your".
- A vendor's label with no colon needs its value to be exactly one column beside it. With or without a colon, it takes the next column even if that's a heading. "Shop" or "Store" with no colon, and a name with no letters, only count if nothing else names the vendor.
- A passage is taken for a receipt if it has a total, or any two other fields.
- Where a field has several labels the best counts: "Grand total" before "Total" before "Amount paid", a receipt number before an invoice or order number, and "Store:" before "Receipt from". Two different values under equally good labels reject the receipt.
- A field that's in doubt rejects its receipt, unless a label that's as good gives it clearly. A total or a date is in doubt if it has a digit but can't be read, as in "Total kr 12,50". With no colon and no digit, as in "Total" above "incl. VAT", the label is passed over. Also in doubt are a bare whole number below a "Total" heading, and a "Total: 4.00" in a row's later column.
- A total that's below its label is in doubt if the next line is any amount, even a whole or equal one, or one with a sign or in brackets. For one that's beside its label, that has to be a different amount with a point or a comma, and no sign.
- If a table's cell of several lines ends with a label, and the next cell in its row has several lines too, that label's value is in doubt, whatever the field. The value is that cell's first line, whatever its form, unless it's a field of its own. Empty cells are passed over.
- A total is in doubt if an HTML tag is between two of its digits that are side by side, so `$<b>12</b>.50` is clear. A comment, an element that isn't read and a tag in a remark in brackets don't count. `<sup>` is read as a space.
- "Total incl. tax" and "Total including tax" count as "Total". A label that isn't known is passed over, unless it begins with the word "Total" and gives a larger amount, with decimals, than a label lesser than "Total" that would count. That rejects the receipt. Such a label between two receipts is the upper one's, and the lower one's too if that begins with its total.
- A passage can hold several receipts if its values, taken four at a time, each give the four fields, or if its best labels do so in the same order. So one receipt's spare field can stand in for one that the next lacks. Otherwise, if it can be cut in two with all four fields on each side, it's rejected as unclear unless all its values agree.
- Where a passage is cut as in rule 9, a field that's in doubt counts too. If a side has several equally good totals, they all have to agree with the other side's. The first cut whose totals differ is the one that's reported.
- A card slip that gives all four fields once is listed as a second receipt.
- Vendors and numbers are compared without case, spacing, punctuation or invisible characters. Accents, leading zeros and words such as "Inc" count.
- The currency isn't part of the identity. A negative total is rejected, and so is one in cents, such as 50¢.
- "12.500" and "1.234" have three decimals, and are rejected. A comma before three digits marks thousands, so "1,234" is 1234.00.
- A date in numbers that's only valid one way is read that way. One with dots is read day first, and any other month first, unless `--day-first` is given. A two-digit year is in the 2000s, and comes last. A date can't be read if its year is outside 2000 to 2099 or is followed by "hrs". Nor can one with no year, unless a number after it passes for one, as in "Dec 28, 12 noon".

**Codes**
- An item's code is `x` and the first 12 lowercase hex digits of a SHA-256. That's of a rejected receipt's passage's words, joined by single spaces, or else of a file's decoded bytes, or else of the message's bytes without its separator line, its mail program's fields or ASCII white space at its end. Damage, messages that are too deep and near matches have none.
- A passage's words are those that are read for its receipts, so they have no quoting, forward's header, bracketed links, `*`, `|` or invisible characters.
- A message's code, whether it's submitted or attached, leaves out the fields in rule 14 of its own header, with their indented continuation lines. A file's code and a passage's leave out nothing. If a malformed header ends at a line that isn't a field, what follows is the body, and counts.
- An .eml file is coded as a message. An attached message's separator is a first line that begins with `From ` and isn't a field. A first line that the search skips doesn't count either.
- An item whose code a higher entry has names the highest one's message, even if that's its own. One passage's rejected receipts aren't repeats of each other.

**Entering**
- A row's receipt is listed in place of every item with its code. A passage takes its rows once, at its first rejected receipt.
- A file's entered receipt isn't listed if the message that it's directly attached to gives one with the same identity, read or entered, in its own text or inline forwards. That goes for a rejected receipt in an attached text file too. Another file's receipts don't count.
- A file is set aside if all that's found in it is, so one that's reported as damaged never is. The `no receipt found` item of a message with such files has the code of the whole message, files and all. An attached message that's set aside gives its carrier no item.
- The count of items that were set aside includes each of a passage's rejected receipts.
- The header, a code and `none` have to be in lowercase. A `none` row may be repeated, and `none` with all the later cells filled is a vendor's name. A row repeats a receipt if it has the same code and identity.
- Cells are trimmed of any Unicode white space. A row whose cells are all empty is skipped, however many it has, even above the header. A file with no header is bad at line 1.
- Spaces around a quoted cell are allowed, and so is a quote inside an unquoted one. A row is bad if it isn't UTF-8, leaves a quote open, has text after a closing quote or has a lone CR outside quotes.
- Lines are counted as a text editor counts them, and a bad row is named by the line that it starts on.

**The report**
- Receipts, groups and the copies in a group are in the mailbox's order, apart from each group's original, which comes first.
- A receipt that's in one submission twice is flagged, and so is one that a follow-up quotes. The exception is a file's entered receipt that its message's text gives too.
- A receipt is like another if they have the same normalized number, and differ in exactly one of normalized vendor, date and total. It's also like one that agrees in those three, if their normalized numbers differ but one's first words, normalized, are the other's whole number. Words are parted by any white space, so `77(copy)` isn't like `77`.
- A receipt that isn't marked DUPLICATE, and is like a higher row of the table, goes on the hand list once, naming the highest such row. These near matches come last, in the table's order, and count toward the summary and the exit code.
- A cell of the table is cut short at 100 columns. The whole value is still compared.

**Recent claims**
- With `--since DATE`, a submission is *older* if its time is before 00:00:00 UTC on DATE. Every other one is *recent*, undated ones included. The *full report* is the one without `--since`.
- A group is shown if it has a recent duplicate. It lists its original and its recent duplicates, and its title counts all the copies, older ones included.
- A recent entry on the hand list reads as it does in the full report, so `is like` may name an older row, and `same as` an older message.
- A recent receipt that isn't marked DUPLICATE, and is like no higher row, goes on the hand list if it's like a lower row that's older. It names the highest such row.
- DATE's year needn't be from 2000 to 2099.

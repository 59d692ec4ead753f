# Notes

## Rules that must always hold
These are about a receipt's fields, and a submission's employee and time, as they're read. README.md defines the terms, and its limits say where those can be misread or missed with no warning.
1. A receipt that's claimed twice with the same identity is flagged, and two with different identities are never flagged as one. With `--since`, a copy is flagged only if it's recent, however old its original is.
2. A receipt's identity is its normalized vendor, date, total and number. Who forwarded it, under what subject and how deeply make no difference.
3. The value that's taken for a total is read to the exact cent. One with more than two decimals is rejected, never rounded.
4. The original in each group of duplicates is its earliest submission, whether read or entered, recent or older.
5. Every attached message is searched down to the depth limit, and one that's deeper is reported, unless its submission is older. A saved mail that's attached as a text file, and isn't named .eml, is only a file.
6. A receipt is credited to the employee that its submission's own header names, and not to anyone further down its chain.
7. Two listed receipts that differ only in vendor, only in date, only in total or only by words after the number never leave the report all clear, and are never flagged as duplicates of each other. With `--since`, they're the full report's receipts, and may leave it all clear only if both are older.
8. Every item is on the hand list unless a row of the entered file has its code, or its submission is older. Of a text's versions, that means the one that counts.
9. If a passage would give one receipt, but can be cut in two with a total and at least two other fields on each side, it's rejected when the sides' best totals differ. A field that's in doubt counts here, and if a side has several equally good totals, they all have to agree with the other side's. The first such cut is the one that's reported. None of this covers a passage that gives several receipts.
10. No row removes a receipt that was read from the mail, or changes its four fields.
11. With `--since`, every receipt that a recent submission has in the full report is in the table, with the same number. If no submission is older, the report and the exit code are the full report's.
12. A message whose files are all set aside has a `no receipt found` item whenever it would have one without those files.
13. Adding, changing or removing a mail program's fields in a submission's header never changes the report. They're `Status`, `X-Status`, `X-Keywords`, `X-UID`, `X-Gmail-Labels`, `Content-Length`, `Lines` and any that begins `X-Mozilla-`, in any case.

## Other rules
These are the ones that neither SPEC.md nor README.md gives.

**Submissions**
- The employee is the address in the outermost From field, or else the one on the mbox separator line. For a redirected mail it's the topmost Resent-From, if the topmost Resent-To has any other address. Addresses are compared without case.
- A submission's time is that of its top Received field, or else of its separator line, or else of its Date field. A time with no zone is UTC, and a fraction of a second is dropped. An undated submission comes last.
- Messages that are marked as deleted are still read, since a sender can write that mark. A mail server's own data at the start of the file is skipped, if there's nothing in it to list or check.
- A mailbox that ends in the middle of a line, an attached message with no closing boundary, and a vendor or number with a character that can't be decoded are reported as damaged. Their receipts are still listed and compared.

**Searching**
- A submission is at depth 0. Only attached messages, including .eml files, count toward the limit, and inline forwards don't. A message that's too deep is reported once, and stands for all that's inside it.
- An attached message's first line is skipped if it's blank or begins with `>From `, and a header with a `Content-` field follows it.
- Parts that nest more than 100 deep within one message are reported and not searched.
- Of a text's plain and HTML versions, the one with more receipts counts, then the one with more to report, and then the HTML.
- A mail's cryptographic signature and its logos are passed over without a report. A logo is an inline picture of under 20,000 bytes, once decoded, that the message's HTML shows by its Content-ID.

**Lines and passages**
- HTML isn't read if it's a script, a style or a title, is struck out, or has `hidden`, `display:none` or `visibility:hidden` of its own. `<sup>` is read as a space.
- In an HTML table, a row's one-line cells make one line, and a cell of several lines stands apart.
- The lines of format=flowed text are rejoined. A link's web address, mail address or phone number, or a picture's name, isn't part of a value if it's in brackets.
- A forward's header, a "Forwarded message" or "End forwarded message" line or a change of quoting starts a new passage. So does a signature line (`--`) below a whole receipt. HTML quotations more than 100 deep count as one.
- A forward's header needs a From, and a Subject, an address or a "Forwarded message" line above it. It may be in English, French, German or Spanish, and may be double-spaced. In plain text, a subject that fills its line goes on below, if a blank line or another header field follows that.

**Labels and values**
- A receipt that gives its shop only as a heading or a logo is rejected, since fields are only found by their labels.
- A value runs to the end of its line, or to the next known label that follows a tab or two spaces and has a colon or a `#`. A row of dots after a label is dropped. After a label such as "Receipt number:", any value counts.
- After its first word, a vendor or a number also ends at a word that begins with `http://` or `https://`, in any case, or at a later column (a tab or three spaces) that begins with words and a colon. The colon in a time such as 10:30 doesn't count. After a phrase such as "Receipt from", a vendor ends at a sentence that begins with a word such as "We" or "Your".
- A vendor's label with no colon needs its value to be exactly one column beside it. "Shop" or "Store" with no colon, and a name with no letters, only count if nothing else names the vendor.
- Where a field has several labels the best counts: "Grand total" before "Total" before "Amount paid", and a receipt number before an invoice or order number. "Total incl. tax" and "Total including tax" count as "Total". Two different values under equally good labels reject the receipt.
- A label that isn't known is passed over, unless it begins with the word "Total" and gives a larger amount, with decimals, than a label lesser than "Total" that would count. That rejects the receipt. Such a label between two receipts is the upper one's, and the lower one's too if that begins with its total.
- A value that's in doubt rejects its receipt, unless a label that's as good gives its field clearly. A value is in doubt in these cases:
  - Its label ends a table's cell of several lines, and the next cell in the row that isn't empty has several lines too. The value is that cell's first line, whatever its form, unless it's a field of its own.
  - It's a total or a date that has a digit but can't be read, as in "Total kr 12,50". With no colon and no digit, as in "Total" above "incl. VAT", the label is passed over.
  - It's a bare whole number below a "Total" heading, or a "Total: 4.00" in a row's later column.
  - It's a total with an amount on the next line. If the total is below its label, any amount counts, even a whole or equal one, or one with a sign or in brackets. If it's beside its label, that has to be a different amount with a point or a comma, and no sign.
  - It's a total with an HTML tag between two digits that are side by side, so `$<b>12</b>.50` is clear. A comment, an element that isn't read and a tag in a remark in brackets don't count.

**Receipts**
- A passage is taken for a receipt if it has a total, or any two other fields.
- A passage can hold several receipts if its values, taken four at a time, each give the four fields, or if its best labels do so in the same order. Otherwise, if it can be cut in two with all four fields on each side, it's rejected as unclear unless all its values agree.
- Vendors and numbers are normalized by dropping case, spacing, punctuation and invisible characters. Accents and words such as "Inc" count. For a near match, a number's words are parted by any white space, and its first words are normalized in the same way.
- A negative total is rejected, and so is one in cents, such as 50¢.
- A date in numbers that's only valid one way is read that way, and one with dots is read day first. A two-digit year is in the 2000s, and comes last. A date can't be read if it has no year, or if its year is outside 2000 to 2099 or is followed by "hrs". The year of `--since` needn't be in that range.

**Codes**
- A code is `x` and the first 12 lowercase hex digits of a SHA-256.
- A passage's code is that of its words, joined by single spaces. They're the words that are read for its receipts, so they have no quoting, forward's header, bracketed links, `*`, `|` or invisible characters.
- A file's code is that of all its decoded bytes, but an .eml file is coded as a message.
- A message's code, whether it's submitted or attached, leaves out its separator line, a first line that the search skips and any ASCII white space at its end. An attached message's separator is a first line that begins with `From ` and isn't a field. The fields in rule 13 are left out of its own header only, along with their indented continuation lines. If a malformed header ends at a line that isn't a field, what follows is the body, and counts.
- `same as` names the message of the highest entry with the code, even if that's the item's own message. One passage's rejected receipts aren't repeats of each other.

**Entering**
- A passage takes its rows once, at its first rejected receipt, but each of its rejected receipts counts if it's set aside.
- A message's own text keeps a file's entered receipt from being listed whether the text's copy was read or entered. That goes for a rejected receipt in an attached text file too. Another file's receipts don't count.
- A file is set aside if all that's found in it is, so one that's reported as damaged never is. The `no receipt found` item of a message with such files has the code of the whole message, files and all. An attached message that's set aside gives its carrier no item.
- The header, a code and `none` have to be in lowercase. A `none` row may be repeated, and `none` with all the later cells filled is a vendor's name. A row repeats a receipt if it has the same code and identity.
- Cells are trimmed of any Unicode white space. A row whose cells are all empty is skipped, however many it has, even above the header. A file with no header is bad at line 1.
- Spaces around a quoted cell are allowed, and so is a quote inside an unquoted one. A row is bad if it isn't UTF-8, leaves a quote open, has text after a closing quote or has a lone CR outside quotes.
- Lines are counted as a text editor counts them, and a bad row is named by the line that it starts on.

**The report**
- Receipts, groups and the copies in a group are in the mailbox's order, apart from each group's original, which comes first. Near matches come last on the hand list.
- A receipt that's in one submission twice is flagged, and so is one that a follow-up quotes.
- A cell of the table is cut short at 100 columns. The whole value is still compared.

# Reviews

## 2027-01-07, at 51fd096
Tried with the built program, on made-up mail: layouts of totals, dates and vendors, ten styles of inline forward, nested and damaged MIME, charsets, forms of time, bad DATEs, odd entered files, links and pipes. `--since` agreed with the full report on 1,500 random mailboxes with entered rows. 4,000 garbled mailboxes caused no panic. Inputs of up to 42 MB took under 2 s, except for 100,000 nested HTML tables (26 s), which no real mail has.

### Bugs, worst first
Each gives a wrong answer with no warning. Unless it says otherwise, the input is the end of this message, and the run exits 0 with nothing to check. For HTML, add `Content-Type: text/html`, and put `<p>` before each of the three fields.

    From ann@example.com Tue Jan  5 09:00:00 2027
    From: ann@example.com

    Vendor: Acme
    Date: 2027-01-04
    Receipt number: 1

**1. Cents that are raised by a style multiply the total by 100.**
- Input, as HTML: `<p>Total: $12<span style="vertical-align:super">50</span>`
- Right: 12.50, or a rejection, as `$12<sup>50</sup>` gets. The clerk sees the same price in both, and totals are read to the exact cent (rule 3). No style sheet is involved.
- Got: 1250.00, even when the mail's plain version says `Total: 12.50`. `position:relative;top:-.5em`, `<small>` and `<sub>` do the same.

**2. The heading of the next column is taken for the vendor.**
- Input, as HTML, in place of the Vendor line: `<table><tr><th>Sold by:<th>Ship to:<tr><td>Acme<td>Ann Lee</table><p>Total: 12.50`
- Right: the vendor Acme, or a rejection. A second invoice with `Bolt Ltd` in place of `Acme` is a different receipt (rule 1).
- Got: the vendor `Ship to:`. Bolt Ltd's invoice gets that too, and is flagged `DUPLICATE of #1`, with exit 1. Plain text in two columns does the same. The headings `Seller` and `Buyer` give the vendor `Buyer`, even below `Invoice from Acme`.

**3. A "Total" cell with a second line is passed over for a lesser label.**
- Input, as HTML: `<table><tr><td>Total<br>incl. VAT<td>12.00<tr><td>Amount due<td>0.00</table>`
- Right: 12.00, or a rejection. "Total" and "Total incl. VAT" both outrank "Amount due", and NOTES.md says that a total that can't be read rejects its receipt.
- Got: 0.00. `Total<br><small>Includes VAT</small>` does the same.

**4. A total under 1.00 loses its point after a row of dots.**
- Input: `Total ...... .99`
- Right: 0.99, as `Total .99` and `Total.......$.99` give (rule 3). `Total ...... .125` has three decimals, and should be rejected.
- Got: 99.00 and 125.00.

**5. A separator line's time is ignored if it names its zone or has no seconds, so a new claim can vanish.**
- Input: `Total: 12.50`, with the separator `From ann@example.com Mon Feb  1 09:00:00 UTC 2027`, the field `Date: Sun, 31 Jan 2027 10:00:00 +0000` and no Received field. Run it with `--since 2027-02-01`.
- Right: one recent receipt, as it is without `UTC`. NOTES.md puts the separator's time before the Date field, which the sender chooses.
- Got: `0 messages, 0 receipts`, and `1 older message`. `PST` and `09:00 2027` do the same. In such a mailbox, a copy that arrived later with a backdated Date is named the original (rule 4).

**6. A number after a date with no year can become its year.**
- Input: `Total: 12.50`, with `Date: Dec 28, 12 noon`
- Right: a rejection, as `5 Jan, 12 PM` gets. NOTES.md says that a date with no year can't be read.
- Got: 2012-12-28.

### For the owner to decide
These look deliberate, or README.md or NOTES.md names them. I saw each one, and each could cost money. The run exits 0 unless it says otherwise.
- **A receipt can be paid twice with `--since`.** January's claim was a PDF that nobody entered, or was too deep. February's copy of it in text is all clear, and nothing says that older entries were never checked.
- **A placeholder time hides a new claim.** With no Received field, a separator dated 1965, or 01:00 on 1 January 1970, makes it older, whatever its Date says.
- **An inline forward with no known labels isn't mentioned** if the same message has another receipt. One with `Summe: 9,50 EUR` or `You paid $31.00` is lost, though as an attached message it gets `no receipt found`. So is a picture in a `data:` address, and a second receipt that's only `Store: Cabs` and `Amount paid: 31.00`.
- **A copy whose number differs is all clear.** That happens with `0077` for `77`, with `Receipt #2` typed below an order number, and with an HTML version whose number isn't the plain one's. A card slip below its receipt is listed as a second one to pay.
- **A smaller amount can win.** `Total: 10.00` beats `Grand total incl. VAT: 12.00` and `Total due: 12.00`. `Amount due: 0.00` beats `Balance: 45.00`, `Total cost: $45` and a bulleted `- Total: 45.00`.
- **Three decimals can get through.** `€12,505` is 12505.00. An HTML total of `12.505` gives way to the plain version's `12.50`.
- **Different receipts can be flagged** (exit 1), if they differ only as the numbers `1-23` and `12-3` do, or as `$12.50` and `€12.50`.
- **Two inline forwards side by side are shown as nested,** so the second one's chain names a shop that had nothing to do with it.
- **A mailbox that doesn't quote `From ` lines,** and relies on Content-Length, is split at them. A sender can then add a claim under a colleague's name, at any time that they choose.

## 2027-01-07, second review, at 176bddf
The code is the same as above, and those findings aren't repeated. Tried with the built program, on made-up mail: rows that are kept from month to month, a mailbox that changes between runs, stacked and transposed tables, inline styles, receipts that run together, and rarer MIME (digests, signed mail, files inside one version, control characters). 400 chains with known answers, up to 201 deep in mixed encodings, gave the right receipts at each depth limit tried. A 1 GB mailbox took under 3 s and 14 MB. Twelve other large inputs took under 1 s each, and nothing panicked.

### Bugs, worst first
Each gives a wrong answer with no warning. As above, the input is the end of the Acme message, and the run exits 0 with nothing to check, unless it says otherwise.

**1. Setting a file aside hides every unread claim that comes with that file.**
- Input: two messages with the same terms.pdf attached. Ann's text is the Acme receipt with `Total: 12.50`, and Bob's is just `You paid $31.00`. The clerk sees that the PDF isn't a receipt, and gives its code a `none` row.
- Right: `no receipt found` for Bob's message, and exit 3, as it gets with no PDF. README.md says that messages with no receipt are listed to check, and the row only speaks for the PDF.
- Got: `2 messages, 1 receipt, 0 duplicates, 0 to check by hand, 2 set aside`. Bob's claim is nowhere, and isn't paid. A signature's vCard, or a logo of 25,000 bytes, does the same. A row from January also hides a claim in February.

**2. Where labels are stacked beside their values, the last label gets the first value.**
- Input, as HTML: `<table><tr><td>Subtotal<br>Discount<br>Total<td>$50.00<br>-$10.00<br>$40.00</table>`
- Right: 40.00, or a rejection, as `$10.00<br>$2.00<br>$12.00` gets. NOTES.md says that a total with another amount straight below it is in doubt.
- Got: 50.00. The first amount is also listed for `$10<br>$2<br>$12`, `¥1,000<br>¥100<br>¥1,100` and `$20.00<br>$20.00<br>$40.00`, and where the second is `Free`.
- Numbers go wrong too. `<td>Customer no.:<br>Invoice no.:<td>5001<br>77`, in place of the receipt number, gives 5001. Invoice 78, for the same day and total, is then flagged as its duplicate, with exit 1 (rule 1).

**3. One receipt's spare field is given to the next receipt.**
- Input, a line each: `Total: 10.00`, `Grand total: 12.00`, a blank line, `Vendor: Cabs`, `Date: 2027-01-06`, `Receipt number: 77`, `Fare: 31.00`
- Right: Acme for 12.00 with Cabs rejected, or both rejected. NOTES.md allows several receipts in a passage only if each gives its four fields once, or all use the same best labels.
- Got: Acme for 10.00 and Cabs for 12.00, so both are wrong. `Total fare: 31.00` does the same. A second receipt that has no number takes the first one's `Transaction ID`.

**4. Text that's hidden by its own style is read, so a sender can raise a total unseen.**
- Input, as HTML: `<p>Total: $<span style="font-size:0">9</span>12.50`
- Right: 12.50, which is what the clerk sees and what `display:none` gives, or a rejection. NOTES.md says that HTML that's hidden by its own tag or attributes isn't read.
- Got: 912.50, even when the plain version says 12.50. `opacity:0` does the same. A hidden digit in the number gets a copy past the check for duplicates. `Grand total: 99.00` beats the visible total from a block with `max-height:0;overflow:hidden`, or from a `<template>`.

**5. A line break that's made by an inline style is lost, so a duplicate is missed.**
- Input, as HTML, in place of the number: `<p>Total: 12.50<div style="white-space:pre-wrap">Receipt number: 1001`, a newline, and `Thank you</div>`. Bob sends the same receipt in plain text.
- Right: the number 1001, and Bob's copy flagged (rule 1). Both show the same lines, and no style sheet is involved.
- Got: the numbers `1001 Thank you` and `1001`, and no duplicate, even when Ann's mail has a correct plain version. Two spans with `display:block` give `1001Thank you`.
- In such a div, a `Total: 12.50` below an item loses to `Amount paid: 20.00`, though it wins in `<pre>`. A whole second receipt in one isn't mentioned.

**6. A quantity below a "Total" heading is listed as the total if it has decimals.**
- Input, a line each, as a table comes out in plain text: `Qty`, `Item`, `Total`, `1.00`, `Widget`, `40.00`, `Amount paid: 40.00`
- Right: 40.00, or a rejection, as the quantity `1` gets.
- Got: 1.00. A unit price in the first column does the same, and so does HTML with a div for each cell.

**7. A number runs on through the next known label, so a duplicate is missed.**
- Input, in place of the number: `Total: 12.50` and the line `Receipt number: 77   Order ID: 5`, sent once in plain text and once as HTML, where the three spaces count as one.
- Right: the number 77 in both, and a duplicate. NOTES.md says that a value runs to the end of its line or to the next known label.
- Got: the numbers `77` and `77 Order ID: 5`, and no duplicate. Plain text with one space does the same.

**8. A placeholder is taken for the receipt number.**
- Input, in place of the number: `Total: 12.50`, `Receipt number: N/A` and `Order ID: 555`. A second message is the same, but with `Order ID: 556`.
- Right: two different receipts (rule 1), or two rejections.
- Got: both have the number `N/A`, and the second is flagged `DUPLICATE of #1`, with exit 1.

### For the owner to decide
These look deliberate, or README.md or NOTES.md names them, or the input is damaged. I saw each one, and each could cost money. The run exits 0 in each.
- **Opening a message can cancel its row.** The code of `no receipt found` covers the header, so it changes when a mail program adds `Status: RO`. The entered receipt then leaves the table. If it's older than `--since`, nothing says so, and a recent copy that was flagged becomes all clear.
- **Entering an old item renumbers every later row.** February's #1 became #2 once a January item was entered, and the clerk's payment notes quote those numbers.
- **A mailbox that was cut in mid-line is only reported until the next message is appended.** That message then becomes part of the cut one. Bob's February receipt was credited to Ann in January, and `--since 2027-02-01` showed nothing. In Base64 it's lost altogether, as is a message with the separator `From bob` after a multipart one.
- **A saved mail that's read as plain text loses its encoded parts.** If its own text has a receipt, a second one in its Base64 attachment isn't mentioned. That happens if it's attached as text/plain with the name a.txt or a.mbox, or has two blank lines above its header.
- **A redirected mail can have the shop's name and time.** With Resent-From but no Resent-To, the shop is the employee. If the redirect adds no Received field, the claim has the time when the receipt first arrived, and `--since` hides it.
- **Some other layouts give a wrong total.** A count (`Total: 3`) beats `Amount paid: $45.00`. With values above their labels (`$45.00`, `Total`, `$5.00`, `You saved`), it's 5.00. The headings `Subtotal   Tax   Total` above a row of amounts lose to `Amount due: 0.00`. `Total: $12.50 (refund)` is listed as 12.50 to pay.

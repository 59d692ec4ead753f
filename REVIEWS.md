# Reviews

## 2027-01-07, at 51fd096
Tried with the built program, on made-up mail: layouts of totals, dates and vendors, ten styles of inline forward, nested and damaged MIME, charsets, forms of time, bad DATEs, odd entered files, links and pipes. `--since` agreed with the full report on 1,500 random mailboxes with entered rows. 4,000 garbled mailboxes caused no panic. Inputs of up to 42 MB took under 2 s, except for 100,000 nested HTML tables (26 s), which no real mail has.

### Bugs, worst first
Each gives a wrong answer with no warning. Unless it says otherwise, the input is the end of this message, and the run exits 0 with nothing to check. For HTML, add `Content-Type: text/html`, and put `<p>` before each of the three fields.

    From ann@example.com Tue Jan  5 09:00:00 2027
    From: ann@example.com

    Vendor: Acme
    Date: 2027-01-04
    Receipt number: 1

**1. Cents that are raised by a style multiply the total by 100.**
- Input, as HTML: `<p>Total: $12<span style="vertical-align:super">50</span>`
- Right: 12.50, or a rejection, as `$12<sup>50</sup>` gets. The clerk sees the same price in both, and totals are read to the exact cent (rule 3). No style sheet is involved.
- Got: 1250.00, even when the mail's plain version says `Total: 12.50`. `position:relative;top:-.5em`, `<small>` and `<sub>` do the same.

**2. The heading of the next column is taken for the vendor.**
- Input, as HTML, in place of the Vendor line: `<table><tr><th>Sold by:<th>Ship to:<tr><td>Acme<td>Ann Lee</table><p>Total: 12.50`
- Right: the vendor Acme, or a rejection. A second invoice with `Bolt Ltd` in place of `Acme` is a different receipt (rule 1).
- Got: the vendor `Ship to:`. Bolt Ltd's invoice gets that too, and is flagged `DUPLICATE of #1`, with exit 1. Plain text in two columns does the same. The headings `Seller` and `Buyer` give the vendor `Buyer`, even below `Invoice from Acme`.

**3. A "Total" cell with a second line is passed over for a lesser label.**
- Input, as HTML: `<table><tr><td>Total<br>incl. VAT<td>12.00<tr><td>Amount due<td>0.00</table>`
- Right: 12.00, or a rejection. "Total" and "Total incl. VAT" both outrank "Amount due", and NOTES.md says that a total that can't be read rejects its receipt.
- Got: 0.00. `Total<br><small>Includes VAT</small>` does the same.

**4. A total under 1.00 loses its point after a row of dots.**
- Input: `Total ...... .99`
- Right: 0.99, as `Total .99` and `Total.......$.99` give (rule 3). `Total ...... .125` has three decimals, and should be rejected.
- Got: 99.00 and 125.00.

**5. A separator line's time is ignored if it names its zone or has no seconds, so a new claim can vanish.**
- Input: `Total: 12.50`, with the separator `From ann@example.com Mon Feb  1 09:00:00 UTC 2027`, the field `Date: Sun, 31 Jan 2027 10:00:00 +0000` and no Received field. Run it with `--since 2027-02-01`.
- Right: one recent receipt, as it is without `UTC`. NOTES.md puts the separator's time before the Date field, which the sender chooses.
- Got: `0 messages, 0 receipts`, and `1 older message`. `PST` and `09:00 2027` do the same. In such a mailbox, a copy that arrived later with a backdated Date is named the original (rule 4).

**6. A number after a date with no year can become its year.**
- Input: `Total: 12.50`, with `Date: Dec 28, 12 noon`
- Right: a rejection, as `5 Jan, 12 PM` gets. NOTES.md says that a date with no year can't be read.
- Got: 2012-12-28.

### For the owner to decide
These look deliberate, or README.md or NOTES.md names them. I saw each one, and each could cost money. The run exits 0 unless it says otherwise.
- **A receipt can be paid twice with `--since`.** January's claim was a PDF that nobody entered, or was too deep. February's copy of it in text is all clear, and nothing says that older entries were never checked.
- **A placeholder time hides a new claim.** With no Received field, a separator dated 1965, or 01:00 on 1 January 1970, makes it older, whatever its Date says.
- **An inline forward with no known labels isn't mentioned** if the same message has another receipt. One with `Summe: 9,50 EUR` or `You paid $31.00` is lost, though as an attached message it gets `no receipt found`. So is a picture in a `data:` address, and a second receipt that's only `Store: Cabs` and `Amount paid: 31.00`.
- **A copy whose number differs is all clear.** That happens with `0077` for `77`, with `Receipt #2` typed below an order number, and with an HTML version whose number isn't the plain one's. A card slip below its receipt is listed as a second one to pay.
- **A smaller amount can win.** `Total: 10.00` beats `Grand total incl. VAT: 12.00` and `Total due: 12.00`. `Amount due: 0.00` beats `Balance: 45.00`, `Total cost: $45` and a bulleted `- Total: 45.00`.
- **Three decimals can get through.** `€12,505` is 12505.00. An HTML total of `12.505` gives way to the plain version's `12.50`.
- **Different receipts can be flagged** (exit 1), if they differ only as the numbers `1-23` and `12-3` do, or as `$12.50` and `€12.50`.
- **Two inline forwards side by side are shown as nested,** so the second one's chain names a shop that had nothing to do with it.
- **A mailbox that doesn't quote `From ` lines,** and relies on Content-Length, is split at them. A sender can then add a claim under a colleague's name, at any time that they choose.

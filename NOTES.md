# Notes

## Open questions
- **What does a receipt look like?** The spec gives no layout. Fields are found by English labels, such as `Vendor:` and `Total`. A receipt that gives its shop only as a heading or a logo is reported for the clerk to check. Guessing from the first line or the sender would let a forwarder's note or address into its identity.
- **Which clock says "earliest"?** The mail server's, where there is one, since a sender can backdate a message.
- **Is 03/04/2027 in March or April?** March, unless `--day-first` is given.
- **Is a receipt that's in one submission twice claimed twice?** It's flagged, and the clerk sees both places. So is one that a follow-up quotes.

## Rules that must always hold
1. A receipt that's claimed twice is flagged, and two different receipts are never flagged as one.
2. A receipt's identity is its normalized vendor, date, total and number. Who forwarded it, under what subject and how deeply make no difference.
3. A total is read to the exact cent. One with more than two decimals is rejected, never rounded.
4. The original in each group of duplicates is its earliest submission.
5. Every attached message is searched down to the depth limit, and one that's deeper is reported.
6. A receipt is credited to the employee who sent it to the claims mailbox, and not to anyone further down its chain.

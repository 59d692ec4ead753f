#  Message  Employee         Vendor       Date        Total  Number  Flag
1        1  ann@example.com  Corner Cafe  2027-01-04  12.50  R-1001  original
2        2  bob@example.com  CORNER CAFE  2027-01-04  12.50  R1001   DUPLICATE of #1
3        2  bob@example.com  City Cabs    2027-01-06  31.00  77

Claimed 2 times: Corner Cafe, 2027-01-04, 12.50, number R-1001
  original #1: message 1, 2027-01-05 09:00:00 UTC
    submitted by ann@example.com, "Team lunch"
    > attachment 1: message from till@cafe.example, "Your receipt"
  duplicate #2: message 2, 2027-01-06 14:30:00 UTC
    submitted by bob@example.com, "Client meeting"
    > attachment 1: message from ann@example.com, "What lunch cost"
    > inline: message from till@cafe.example, "Copy of your receipt"

To check by hand:
  message 3, 2027-01-07 08:15:00 UTC: receipt rejected: the total "40.125" has more than two decimals [xb3c84093e283]
    submitted by cy@example.com, "Fuel"

3 messages, 3 receipts, 1 duplicate, 1 to check by hand

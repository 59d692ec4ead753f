From ann@example.com Tue Jan  5 09:00:00 2027
From: Ann Lee <ann@example.com>
Subject: Team lunch
Content-Type: multipart/mixed; boundary=ann

--ann
Content-Type: text/plain

Please pay this back.
--ann
Content-Type: message/rfc822

From: till@cafe.example
Subject: Your receipt

Vendor: Corner Cafe
Date: 2027-01-04
Receipt number: R-1001
Total: $12.50
--ann--

From bob@example.com Wed Jan  6 14:30:00 2027
From: Bob Ray <bob@example.com>
Subject: Client meeting
Content-Type: multipart/mixed; boundary=bob

--bob
Content-Type: text/plain

Two from this week.
--bob
Content-Type: message/rfc822

From: ann@example.com
Subject: What lunch cost

Here you are, Bob.

---------- Forwarded message ---------
From: till@cafe.example
Date: Tue, 5 Jan 2027 08:10:00 +0000
Subject: Copy of your receipt

Merchant: CORNER CAFE
Date: 4 Jan 2027
Receipt #R1001
Total ....... 12.5
--bob
Content-Type: message/rfc822

From: billing@cabs.example
Subject: Your trip
Content-Type: text/html

<h1>Receipt from City Cabs</h1>
<table>
<tr><td>Receipt no.</td><td>77</td></tr>
<tr><td>Date paid</td><td>January 6, 2027</td></tr>
<tr><td>Total</td><td>&pound;31.00</td></tr>
</table>
--bob--

From cy@example.com Thu Jan  7 08:15:00 2027
From: cy@example.com
Subject: Fuel

Vendor: Fuel Stop
Date: 2027-01-06
Receipt number: 5512
Total: 40.125

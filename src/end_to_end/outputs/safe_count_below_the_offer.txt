Promise 13 to 14 cases a year (117 to 126 L) from 2026 for an average age of at least 33 years.
In whole pallets of 6 cases, there is no offer.
At 15 cases a year, the wine would be too young in the long run.
At 12 cases a year, the wine bottled in 2031 would be too young.
At 6 cases a year, the target is met.
Check the order of the rows: the youngest tier goes first, but the first tier's wine is older than the last's.

Yearly transfers in litres, at 6 cases a year
Tier  Volume  Evaporates  Gives  Receives
A      9,000       7,200     72     7,272
B      4,500           0     72        72
C        180          18     54        72

Average age in years at each bottling
Year           A      B  C (bottled)
2026      300.00  20.00       200.00
Long run    1.23  63.73        66.23

Vintage mix in 2026, in percent
Vintage       A       B  C (bottled)
1726     100.00       -            -
1826          -       -       100.00
2006          -  100.00            -
Total    100.00  100.00       100.00

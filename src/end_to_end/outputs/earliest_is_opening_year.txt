Promise exactly 5 cases a year (45 L) from 2027 for an average age of at least 22 years.
At 6 cases a year, the wine would be too young in the long run.
At 4 cases a year, the wine bottled in 2035 would be too young.
At 5 cases a year, the target is met.
Check the order of the rows: the youngest tier goes first, but the first tier's wine is older than the last's.

Yearly transfers in litres, at 5 cases a year
Tier  Volume  Evaporates  Gives  Receives
A        900         720     45       765
B        900           0     45        45
C         90           0     45        45

Average age in years at each bottling
Year           A      B  C (bottled)
2027      300.00   1.00       100.00
Long run    1.17  21.17        23.17

Vintage mix in 2027, in percent
Vintage       A       B  C (bottled)
1727     100.00       -            -
1927          -       -       100.00
2026          -  100.00            -
Total    100.00  100.00       100.00

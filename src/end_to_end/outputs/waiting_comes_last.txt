No cases can be promised from 2027 for an average age of at least 8 years.
At 1 case a year, the wine bottled in 2027 would be too young.
At 2,100 cases a year, the wine would be too young in the long run.
With the orders alone, the wine bottled in 2027 would be too young.
Check the order of the rows: the youngest tier goes first, but the first tier's wine is older than the last's.
Waiting until any year up to 2077 would not allow 2,100 cases a year.

Yearly transfers in litres, at 2,100 cases a year
Tier          Volume  Evaporates  Gives  Receives
Solera         9,000         270  3,825     4,095
1st criadera   9,000         315  3,510     3,825
2nd criadera   9,000         360  3,150     3,510

Litres received in the years that differ
Year  Cases  Solera  1st criadera  2nd criadera
2027  2,110   4,110         3,840         3,525

Average age in years at each bottling
Year      Solera  1st criadera  2nd criadera (bottled)
2027        9.75          3.60                    1.00
Long run    2.19          4.55                    7.11

Vintage mix in 2027, in percent
Vintage  Solera  1st criadera  2nd criadera (bottled)
2015      25.00             -                       -
2018      75.00             -                       -
2023          -         60.00                       -
2024          -         40.00                       -
2026          -             -                  100.00
Total    100.00        100.00                  100.00

No cases can be promised from 2027 for an average age of at least 10 years.
At 1 case a year, the wine bottled in 2027 would be too young.
At 300 cases a year, the wine would be too young in the long run.
Waiting until any year up to 2077 would not allow 300 cases a year.

Yearly transfers in litres, at 300 cases a year
Tier          Volume  Evaporates  Gives  Receives
2nd criadera   9,000         360  3,285     3,645
1st criadera   9,000         315  2,970     3,285
Solera         9,000         270  2,700     2,970

Average age in years at each bottling
Year      2nd criadera  1st criadera  Solera (bottled)
2027              1.00          3.60              9.75
Long run          2.46          5.20              8.23

Vintage mix in 2027, in percent
Vintage  2nd criadera  1st criadera  Solera (bottled)
2015                -             -             25.00
2018                -             -             75.00
2023                -         60.00                 -
2024                -         40.00                 -
2026           100.00             -                 -
Total          100.00        100.00            100.00

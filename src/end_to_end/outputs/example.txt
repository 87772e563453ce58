Promise up to 266 cases a year (2,394 L) from 2027 for an average age of at least 8 years.
At 267 cases a year, the wine bottled in 2031 would be too young.

Yearly transfers in litres, at 266 cases a year
Tier          Volume  Evaporates  Gives  Receives
2nd criadera   9,000         360  2,979     3,339
1st criadera   9,000         315  2,664     2,979
Solera         9,000         270  2,394     2,664

Average age in years at each bottling
Year      2nd criadera  1st criadera  Solera (bottled)
2027              1.00          3.60              9.75
Long run          2.69          5.71              9.09

Vintage mix in 2027, in percent
Vintage  2nd criadera  1st criadera  Solera (bottled)
2015                -             -             25.00
2018                -             -             75.00
2023                -         60.00                 -
2024                -         40.00                 -
2026           100.00             -                 -
Total          100.00        100.00            100.00

Promise up to 310 cases a year (2,790 L) from 2063 for an average age of at least 8 years.
At 311 cases a year, the wine would be too young in the long run.

Yearly transfers in litres, at 310 cases a year
Tier          Volume  Evaporates  Gives  Receives
2nd criadera   9,000         360  3,375     3,735
1st criadera   9,000         315  3,060     3,375
Solera         9,000         270  2,790     3,060

Average age in years at each bottling
Year      2nd criadera  1st criadera  Solera (bottled)
2063              1.00         39.60             45.75
Long run          2.40          5.07              8.01

Vintage mix in 2063, in percent
Vintage  2nd criadera  1st criadera  Solera (bottled)
2015                -             -             25.00
2018                -             -             75.00
2023                -         60.00                 -
2024                -         40.00                 -
2062           100.00             -                 -
Total          100.00        100.00            100.00

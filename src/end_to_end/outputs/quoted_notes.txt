Promise up to 395 cases a year (3,555 L) from 2027 for an average age of at least 3 years.
At 396 cases a year, 2nd criadera would need more than its max_transfer.

Yearly transfers in litres, at 395 cases a year
Tier          Volume  Evaporates  Gives  Receives
2nd criadera   9,000         360  4,140     4,500
1st criadera   9,000         315  3,825     4,140
Solera         9,000         270  3,555     3,825

Average age in years at each bottling
Year      2nd criadera  1st criadera  Solera (bottled)
2027              1.00          3.60              9.75
Long run          2.00          4.17              6.52

Vintage mix in 2027, in percent
Vintage  2nd criadera  1st criadera  Solera (bottled)
2015                -             -             25.00
2018                -             -             75.00
2023                -         60.00                 -
2024                -         40.00                 -
2026           100.00             -                 -
Total          100.00        100.00            100.00

Promise up to 95 cases a year (855 L) from 2027 for an average age of at least 8 years.
At 96 cases a year, 2nd criadera would need more than its max_transfer in 2077.
With the orders alone, the target is met.

Yearly transfers in litres, at 95 cases a year
Tier          Volume  Evaporates  Gives  Receives
2nd criadera   9,000         360  1,440     1,800
1st criadera   9,000         315  1,125     1,440
Solera         9,000         270    855     1,125

Litres received in the years that differ
Year  Cases  2nd criadera  1st criadera  Solera
2077    395         4,500         4,140   3,825

Average age in years at each bottling
Year      2nd criadera  1st criadera  Solera (bottled)
2027              1.00          3.60              9.75
Long run          5.00         11.25             19.25

Vintage mix in 2027, in percent
Vintage  2nd criadera  1st criadera  Solera (bottled)
2015                -             -             25.00
2018                -             -             75.00
2023                -         60.00                 -
2024                -         40.00                 -
2026           100.00             -                 -
Total          100.00        100.00            100.00

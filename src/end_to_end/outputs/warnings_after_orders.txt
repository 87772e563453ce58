Promise up to 310 cases a year (2,790 L) from 2027 for an average age of at least 8 years.
In whole pallets of 56 cases, promise 5 pallets a year (280 cases).
At 311 cases a year, the wine would be too young in the long run.
With the orders alone, the target is met.
Check the order of the rows: the youngest tier goes first, but the first tier's wine is older than the last's.
This takes the sheet to be the cellar in 2025, with nothing bottled before 2027.

Yearly transfers in litres, at 280 cases a year
Tier          Volume  Evaporates  Gives  Receives
2nd criadera   9,000         360  3,105     3,465
1st criadera   9,000         315  2,790     3,105
Solera         9,000         270  2,520     2,790

Litres received in the years that differ
Year  Cases  2nd criadera  1st criadera  Solera
2025      0           945           585     270
2026      0           945           585     270
2027    300         3,645         3,285   2,970

Average age in years at each bottling
Year      2nd criadera  1st criadera  Solera (bottled)
2025              9.00          1.60              7.75
2026              9.05          3.08              8.56
2027              9.10          4.46              9.40
Long run          2.59          5.49              8.72

Vintage mix in 2027, in percent
Vintage  2nd criadera  1st criadera  Solera (bottled)
2015                -             -             23.52
2016            80.10         11.89              0.20
2018                -             -             70.56
2023                -         52.46              3.43
2024                -         34.97              2.29
2025             9.40          0.68                 -
2026            10.50             -                 -
Total          100.00        100.00            100.00

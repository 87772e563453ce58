Promise up to 95 cases a year (855 L) from 2027 for an average age of at least 8 years.
In whole pallets of 56 cases, promise 1 pallet a year (56 cases).
At 96 cases a year, 2nd criadera would need more than its max_transfer in 2029.
With the orders alone, the target is met.

Yearly transfers in litres, at 56 cases a year
Tier          Volume  Evaporates  Gives  Receives
2nd criadera   9,000         360  1,089     1,449
1st criadera   9,000         315    774     1,089
Solera         9,000         270    504       774

Litres received in the years that differ
Year  Cases  2nd criadera  1st criadera  Solera
2027    206         2,799         2,439   2,124
2029    356         4,149         3,789   3,474

Average age in years at each bottling
Year      2nd criadera  1st criadera  Solera (bottled)
2027              1.00          3.60              9.75
2028              1.68          3.89              9.29
2029              2.41          4.62              9.83
2030              2.30          4.69              8.82
Long run          6.21         14.47             26.10

Vintage mix in 2030, in percent
Vintage  2nd criadera  1st criadera  Solera (bottled)
2015                -             -             10.72
2018                -             -             32.16
2023                -         22.26             25.09
2024                -         14.84             16.73
2026            31.16         42.96             13.85
2027            14.06         13.16              1.45
2028             8.68          6.78                 -
2029            46.10             -                 -
Total          100.00        100.00            100.00

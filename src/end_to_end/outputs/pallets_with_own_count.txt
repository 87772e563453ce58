Promise up to 1,596 cases a year (2,394 L) from 2027 for an average age of at least 8 years.
In whole pallets of 1,000 cases, promise 1 pallet a year (1,000 cases).
At 1,597 cases a year, the wine bottled in 2031 would be too young.
At 2,100 cases a year, the wine would be too young in the long run.

Yearly transfers in litres, at 2,100 cases a year
Tier          Volume  Evaporates  Gives  Receives
2nd criadera   9,000         360  3,735     4,095
1st criadera   9,000         315  3,420     3,735
Solera         9,000         270  3,150     3,420

Average age in years at each bottling
Year      2nd criadera  1st criadera  Solera (bottled)
2027              1.00          3.60              9.75
2028              1.54          3.52              8.41
Long run          2.19          4.60              7.23

Vintage mix in 2028, in percent
Vintage  2nd criadera  1st criadera  Solera (bottled)
2015                -             -             15.50
2018                -             -             46.50
2023                -         35.10             22.80
2024                -         23.40             15.20
2026            54.50         41.50                 -
2027            45.50             -                 -
Total          100.00        100.00            100.00

Promise up to 266 cases a year (2,394 L) from 2027 for an average age of at least 8 years.
In whole pallets of 56 cases, promise 4 pallets a year (224 cases).
At 267 cases a year, the wine bottled in 2031 would be too young.

Yearly transfers in litres, at 224 cases a year
Tier          Volume  Evaporates  Gives  Receives
2nd criadera   9,000         360  2,601     2,961
1st criadera   9,000         315  2,286     2,601
Solera         9,000         270  2,016     2,286

Average age in years at each bottling
Year      2nd criadera  1st criadera  Solera (bottled)
2027              1.00          3.60              9.75
2028              1.67          3.84              9.18
2029              2.12          4.21              8.83
Long run          3.03          6.49             10.43

Vintage mix in 2029, in percent
Vintage  2nd criadera  1st criadera  Solera (bottled)
2015                -             -             13.91
2018                -             -             41.74
2023                -         30.33             22.21
2024                -         20.22             14.80
2026            45.02         39.94              7.34
2027            22.08          9.51                 -
2028            32.90             -                 -
Total          100.00        100.00            100.00

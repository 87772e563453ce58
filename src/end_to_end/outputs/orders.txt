Promise up to 272 cases a year (2,448 L) from 2029 for an average age of at least 8 years.
At 273 cases a year, the wine bottled in 2033 would be too young.
With the orders alone, the target is met.
This takes the sheet to be the cellar in 2027, with only the orders bottled before 2029.

Yearly transfers in litres, at 272 cases a year
Tier          Volume  Evaporates  Gives  Receives
2nd criadera   9,000         360  3,033     3,393
1st criadera   9,000         315  2,718     3,033
Solera         9,000         270  2,448     2,718

Litres received in the years that differ
Year  Cases  2nd criadera  1st criadera  Solera
2027    150         2,295         1,935   1,620
2028    300         3,645         3,285   2,970
2032    332         3,933         3,573   3,258

Average age in years at each bottling
Year      2nd criadera  1st criadera  Solera (bottled)
2027              1.00          3.60              9.75
2028              1.74          4.04              9.64
2029              2.03          4.20              8.79
Long run          2.65          5.61              8.93

Vintage mix in 2029, in percent
Vintage  2nd criadera  1st criadera  Solera (bottled)
2015                -             -             13.73
2018                -             -             41.21
2023                -         29.91             22.78
2024                -         19.94             15.18
2026            44.33         40.84              7.10
2027            15.17          9.31                 -
2028            40.50             -                 -
Total          100.00        100.00            100.00

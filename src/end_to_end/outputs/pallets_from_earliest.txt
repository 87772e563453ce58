Promise up to 158 cases a year (1,422 L) from 2030 for an average age of at least 12 years.
In whole pallets of 56 cases, promise 2 pallets a year (112 cases).
At 159 cases a year, the wine bottled in 2032 would be too young.
This takes the sheet to be the cellar in 2027, with nothing bottled before 2030.

Yearly transfers in litres, at 112 cases a year
Tier          Volume  Evaporates  Gives  Receives
2nd criadera   9,000         360  1,593     1,953
1st criadera   9,000         315  1,278     1,593
Solera         9,000         270  1,008     1,278

Litres received in the years that differ
Year  Cases  2nd criadera  1st criadera  Solera
2027      0           945           585     270
2028      0           945           585     270
2029      0           945           585     270

Average age in years at each bottling
Year      2nd criadera  1st criadera  Solera (bottled)
2027              1.00          3.60              9.75
2028              1.89          4.43             10.56
2029              2.69          5.26             11.38
2030              3.41          6.09             12.19
2031              3.67          6.62             12.33
Long run          4.60         10.25             17.30

Vintage mix in 2031, in percent
Vintage  2nd criadera  1st criadera  Solera (bottled)
2015                -             -             19.58
2018                -             -             58.73
2023                -         40.36             11.17
2024                -         26.91              7.44
2026            56.13         26.13              2.79
2027             6.59          2.52              0.19
2028             7.36          2.22              0.10
2029             8.22          1.86                 -
2030            21.70             -                 -
Total          100.00        100.00            100.00

Promise up to 158 cases a year (1,422 L) from 2030 for an average age of at least 12 years.
At 159 cases a year, the wine bottled in 2032 would be too young.
This takes the sheet to be the cellar in 2027, with nothing bottled before 2030.

Yearly transfers in litres, at 158 cases a year
Tier          Volume  Evaporates  Gives  Receives
2nd criadera   9,000         360  2,007     2,367
1st criadera   9,000         315  1,692     2,007
Solera         9,000         270  1,422     1,692

Litres received in the years that differ
Year  Cases  2nd criadera  1st criadera  Solera
2027      0           945           585     270
2028      0           945           585     270
2029      0           945           585     270

Average age in years at each bottling
Year      2nd criadera  1st criadera  Solera (bottled)
2027              1.00          3.60              9.75
2028              1.89          4.43             10.56
2029              2.69          5.26             11.38
2030              3.41          6.09             12.19
2031              3.51          6.50             12.05
Long run          3.80          8.28             13.60

Vintage mix in 2031, in percent
Vintage  2nd criadera  1st criadera  Solera (bottled)
2015                -             -             18.53
2018                -             -             55.58
2023                -         38.11             13.20
2024                -         25.40              8.80
2026            52.84         28.68              3.51
2027             6.20          2.84              0.25
2028             6.92          2.63              0.13
2029             7.74          2.34                 -
2030            26.30             -                 -
Total          100.00        100.00            100.00

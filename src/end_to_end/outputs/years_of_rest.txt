Promise up to 310 cases a year (2,790 L) from 2030 for an average age of at least 8 years.
At 311 cases a year, the wine would be too young in the long run.
This takes the sheet to be the cellar in 2027, with nothing bottled before 2030.

Yearly transfers in litres, at 310 cases a year
Tier          Volume  Evaporates  Gives  Receives
2nd criadera   9,000         360  3,375     3,735
1st criadera   9,000         315  3,060     3,375
Solera         9,000         270  2,790     3,060

Litres received in the years that differ
Year  Cases  2nd criadera  1st criadera  Solera
2027      0           945           585     270
2028      0           945           585     270
2029      0           945           585     270

Average age in years at each bottling
Year      2nd criadera  1st criadera  Solera (bottled)
2027              1.00          3.60              9.75
2028              1.89          4.43             10.56
2029              2.69          5.26             11.38
2030              3.41          6.09             12.19
Long run          2.40          5.07              8.01

Vintage mix in 2030, in percent
Vintage  2nd criadera  1st criadera  Solera (bottled)
2015                -             -             22.82
2018                -             -             68.45
2023                -         49.04              4.90
2024                -         32.70              3.26
2026            71.69         16.33              0.55
2027             8.41          1.25              0.02
2028             9.40          0.68                 -
2029            10.50             -                 -
Total          100.00        100.00            100.00

Promise up to 229 cases a year (2,061 L) from 2029 for an average age of at least 10 years.
At 230 cases a year, the wine bottled in 2035 would be too young.
At 220 cases a year, the target is met.
This takes the sheet to be the cellar in 2027, with nothing bottled before 2029.

Yearly transfers in litres, at 220 cases a year
Tier          Volume  Evaporates  Gives  Receives
2nd criadera   9,000         360  2,565     2,925
1st criadera   9,000         315  2,250     2,565
Solera         9,000         270  1,980     2,250

Litres received in the years that differ
Year  Cases  2nd criadera  1st criadera  Solera
2027      0           945           585     270
2028      0           945           585     270

Average age in years at each bottling
Year      2nd criadera  1st criadera  Solera (bottled)
2027              1.00          3.60              9.75
2028              1.89          4.43             10.56
2029              2.69          5.26             11.38
2030              2.81          5.53             10.85
Long run          3.07          6.58             10.58

Vintage mix in 2030, in percent
Vintage  2nd criadera  1st criadera  Solera (bottled)
2015                -             -             17.64
2018                -             -             52.93
2023                -         37.50             15.68
2024                -         25.01             10.46
2026            54.07         31.33              3.12
2027             6.34          3.17              0.17
2028             7.09          2.99                 -
2029            32.50             -                 -
Total          100.00        100.00            100.00

No cases can be promised from 2027 for an average age of at least 10 years.
In whole pallets of 10,000 cases, there is no offer.
At 1 case a year, the wine bottled in 2027 would be too young.

Yearly transfers in litres, at 0 cases a year
Tier          Volume  Evaporates  Gives  Receives
2nd criadera   9,000         360    585       945
1st criadera   9,000         315    270       585
Solera         9,000         270      0       270

Average age in years at each bottling
Year      2nd criadera  1st criadera  Solera (bottled)
2027              1.00          3.60              9.75
2028              1.89          4.43             10.56
Long run          9.52         24.90             58.24

Vintage mix in 2028, in percent
Vintage  2nd criadera  1st criadera  Solera (bottled)
2015                -             -             24.25
2018                -             -             72.75
2023                -         56.10              1.80
2024                -         37.40              1.20
2026            89.50          6.50                 -
2027            10.50             -                 -
Total          100.00        100.00            100.00

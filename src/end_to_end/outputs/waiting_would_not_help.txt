No cases can be promised from 2027 for an average age of at least 10 years.
At 1 case a year, the wine bottled in 2027 would be too young.
With the orders alone, the wine bottled in 2027 would be too young.
Waiting until any year up to 2077 would not help.

Yearly transfers in litres, at 0 cases a year
Tier          Volume  Evaporates  Gives  Receives
2nd criadera   9,000         360    585       945
1st criadera   9,000         315    270       585
Solera         9,000         270      0       270

Litres received in the years that differ
Year  Cases  2nd criadera  1st criadera  Solera
2027     50         1,395         1,035     720

Average age in years at each bottling
Year      2nd criadera  1st criadera  Solera (bottled)
2027              1.00          3.60              9.75
2028              1.84          4.30             10.25
Long run          9.52         24.90             58.24

Vintage mix in 2028, in percent
Vintage  2nd criadera  1st criadera  Solera (bottled)
2015                -             -             23.00
2018                -             -             69.00
2023                -         53.10              4.80
2024                -         35.40              3.20
2026            84.50         11.50                 -
2027            15.50             -                 -
Total          100.00        100.00            100.00

Promise up to 42 cases a year (378 L) from 2029 for an average age of at least 3.5 years.
At 43 cases a year, the wine would be too young in the long run.
With the orders alone, the target is met.
This takes the sheet to be the cellar in 2027, with nothing bottled before 2029.

Yearly transfers in litres, at 42 cases a year
Tier      Volume  Evaporates  Gives  Receives
Criadera     900          90    468       558
Solera       900          90    378       468

Litres received in the years that differ
Year  Cases  Criadera  Solera
2027      0       180      90
2028      0       180      90
2029     52       648     558

Average age in years at each bottling
Year      Criadera  Solera (bottled)
2027          1.00              2.00
2028          1.80              2.90
2029          2.44              3.79
2030          1.68              3.95
Long run      1.61              3.53

Exact vintage mix in 2030
Criadera  2026          112/625
Criadera  2027          28/625
Criadera  2028          7/125
Criadera  2029          18/25
Criadera  average age   1052/625
Criadera  long-run age  50/31
Solera    2025          1539/5000
Solera    2026          2307/5000
Solera    2027          267/2500
Solera    2028          31/250
Solera    average age   3953/1000
Solera    long-run age  1425/403

Promise up to 45 cases a year (405 L) from 2027 for an average age of at least 4 years.
At 46 cases a year, the wine would be too young in the long run.

Yearly transfers in litres, at 45 cases a year
Tier      Volume  Evaporates  Gives  Receives
Criadera     900          36    432       468
Solera       900          27    405       432

Average age in years at each bottling
Year      Criadera  Solera (bottled)
2027          5.00              5.00
Long run      1.92              4.00

Vintage mix in 2027, in percent
Vintage  Criadera  Solera (bottled)
2018        50.00                 -
2022            -            100.00
2026        50.00                 -
Total      100.00            100.00

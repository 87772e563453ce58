No cases can be promised from 2028 for an average age of at least 7 years.
At 1 case a year, the wine bottled in 2028 would be too young.

Yearly transfers in litres, at 0 cases a year
Tier        Volume  Evaporates  Gives  Receives
Criadera 2     900          36     27        63
Criadera 1     900          27      0        27

Average age in years at each bottling
Year      Criadera 2  Criadera 1 (bottled)
2028            2.00                  6.00
Long run       14.28                 47.61

Vintage mix in 2028, in percent
Vintage  Criadera 2  Criadera 1 (bottled)
2022              -                100.00
2026         100.00                     -
Total        100.00                100.00

Promise up to 9 cases a year (81 L) from 2027 for an average age of at least 3 years.
At 10 cases a year, the wine bottled in 2028 would be too young.

Yearly transfers in litres, at 9 cases a year
Tier   Volume  Evaporates  Gives  Receives
Young     180           0     90        90
Old       180           9     81        90

Average age in years at each bottling
Year      Young  Old (bottled)
2027       1.00           3.00
2028       1.50           3.00
2029       1.75           3.25
Long run   2.00           4.00

Vintage mix in 2029, in percent
Vintage   Young  Old (bottled)
2024          -          25.00
2026      25.00          50.00
2027      25.00          25.00
2028      50.00              -
Total    100.00         100.00

Promise up to 303 cases a year (2,727 L) from 2034 for an average age of at least 8 years.
At 304 cases a year, the wine would be too young in the long run.
Check the order of the rows: the youngest tier goes first, but the first tier's wine is older than the last's.
This takes the sheet to be the cellar in 2027, with nothing bottled before 2034.

Yearly transfers in litres, at 303 cases a year
Tier          Volume  Evaporates  Gives  Receives
Solera         9,000         270  3,402     3,672
1st criadera   9,000         315  3,087     3,402
2nd criadera   9,000         360  2,727     3,087

Litres received in the years that differ
Year  Cases  Solera  1st criadera  2nd criadera
2027      0     945           675           360
2028      0     945           675           360
2029      0     945           675           360
2030      0     945           675           360
2031      0     945           675           360
2032      0     945           675           360
2033      0     945           675           360

Average age in years at each bottling
Year      Solera  1st criadera  2nd criadera (bottled)
2027        9.75          3.60                    1.00
Long run    2.45          5.09                    8.01

Vintage mix in 2027, in percent
Vintage  Solera  1st criadera  2nd criadera (bottled)
2015      25.00             -                       -
2018      75.00             -                       -
2023          -         60.00                       -
2024          -         40.00                       -
2026          -             -                  100.00
Total    100.00        100.00                  100.00

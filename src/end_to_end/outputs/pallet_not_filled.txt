Promise up to 266 cases a year (2,394 L) from 2027 for an average age of at least 8 years.
In whole pallets of 267 cases, there is no offer.
At 267 cases a year, the wine bottled in 2031 would be too young.

Yearly transfers in litres, at 266 cases a year
Tier          Volume  Evaporates  Gives  Receives
2nd criadera   9,000         360  2,979     3,339
1st criadera   9,000         315  2,664     2,979
Solera         9,000         270  2,394     2,664

Average age in years at each bottling
Year      2nd criadera  1st criadera  Solera (bottled)
2027              1.00          3.60              9.75
2028              1.62          3.73              8.92
Long run          2.69          5.71              9.09

Vintage mix in 2028, in percent
Vintage  2nd criadera  1st criadera  Solera (bottled)
2015                -             -             17.60
2018                -             -             52.80
2023                -         40.14             17.76
2024                -         26.76             11.84
2026            62.90         33.10                 -
2027            37.10             -                 -
Total          100.00        100.00            100.00

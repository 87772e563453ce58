No cases can be promised from 2027 for an average age of at least 9 years.
At 1 case a year, the wine bottled in 2027 would be too young.

Yearly transfers in litres, at 0 cases a year
Tier  Volume  Evaporates  Gives  Receives
Tank     900           0      0         0

Average age in years at each bottling
Year      Tank (bottled)
2027                1.25
2028                2.25
Long run     keeps aging

Exact vintage mix in 2028
Tank  2025          1/4
Tank  2026          3/4
Tank  average age   9/4
Tank  long-run age  keeps aging

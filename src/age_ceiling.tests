import ./samples { tier }

test "finds the first year that a draw bottles too young" {
  // This bottles wine of 30, 3, 9, 3 and 3 years.
  solera = Solera([tier(9, 7), tier(9, 2), tier(9, 30)])
  expect too_young_year(solera, 9, 9, 3, 5) is none
  expect too_young_year(solera, 9, 9, 3.01, 5) == 1
  expect too_young_year(solera, 9, 9, 3.01, 1) is none
  expect too_young_year(solera, 9, 9, 30.01, 5) == 0
}

test "a range is only ruled out if every draw in it is" {
  // The second bottling is 11 - 9p years old, and the third 12 - 18p + 48p², for a turnover of p.
  solera = Solera([tier(100, 40), tier(100, 1), tier(100, 10)])
  expect too_young_year(solera, 30, 100, 9, 3) == 1
  expect too_young_year(solera, 10, 100, 9, 3) is none
}

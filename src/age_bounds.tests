import ./samples { tier }

test "finds the first year that a draw bottles too young" {
  // This bottles wine of 30, 3, 9, 3 and 3 years.
  solera = Solera([tier(9, 7), tier(9, 2), tier(9, 30)])
  expect too_young_year(solera, Schedule {}, 9, 9, 3, 5) is none
  expect too_young_year(solera, Schedule {}, 9, 9, 3.01, 5) == 1
  expect too_young_year(solera, Schedule {}, 9, 9, 3.01, 1) is none
  expect too_young_year(solera, Schedule {}, 9, 9, 30.01, 5) == 0
}

test "a range is only ruled out if every draw in it is" {
  // The second bottling is 11 - 9p years old, and the third 12 - 18p + 48p², for a turnover of p.
  solera = Solera([tier(100, 40), tier(100, 1), tier(100, 10)])
  expect too_young_year(solera, Schedule {}, 30, 100, 9, 3) == 1
  expect too_young_year(solera, Schedule {}, 10, 100, 9, 3) is none
}

test "a range is only cleared if every draw in it is" {
  // As above, the second bottling is 11 - 9p years old, which is 10 at a draw of 11.11… litres.
  solera = Solera([tier(100, 40), tier(100, 1), tier(100, 10)])
  expect is_surely_old_enough(solera, Schedule {}, 1, 10, 10, 2)
  expect not is_surely_old_enough(solera, Schedule {}, 1, 11.12, 10, 2)
  expect is_surely_old_enough(solera, Schedule {}, 11.11, 11.11, 10, 3)
  expect not is_surely_old_enough(solera, Schedule {}, 11.12, 11.12, 10, 3)
}

test "the target doesn't apply to a year that rests, but does to an order" {
  // The sealed tank's wine is 1, 2 and then 3 years old.
  solera = Solera([tier(100, 1)])
  expect too_young_year(solera, Schedule { from: 1 }, 1, 5, 3, 4) == 1
  expect is_surely_old_enough(solera, Schedule { from: 2 }, 1, 5, 3, 4)
  expect too_young_year(solera, Schedule { from: 2, ordered: [0, 1] }, 1, 5, 3, 4) == 1
}

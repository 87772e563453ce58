import ./samples { tier }

test "orders come on top of the yearly draw, and a year with neither rests" {
  schedule = Schedule { from: 2, ordered: [5, 0, 0, 7] }
  expect List.filled_by(6, year => schedule.draw_in(10, year)) == [5, 0, 10, 17, 10, 10]
  expect schedule.steady_from() == 4
  expect Schedule { ..schedule, from: 9 }.steady_from() == 9
}

test "finds the first year that can't be supplied" {
  solera = Solera([tier(100, 1, max_transfer: 60)])
  schedule = Schedule { from: 2, ordered: [60, 0, 0, 10, 95] }
  expect schedule.first_short_year(solera, 50, 4) is none
  expect schedule.first_short_year(solera, 50, 5) == ShortYear { year: 4, shortage: :runs_dry(0) }
  expect schedule.first_short_year(solera, 51, 5)
    == ShortYear { year: 3, shortage: :over_max_transfer(0) }
  expect Schedule { from: 7 }.first_short_year(solera, 61, 100)?.year == 7
}

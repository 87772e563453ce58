test "orders come on top of the yearly draw, and a year with neither rests" {
  schedule = Schedule { from: 2, ordered: [5, 0, 0, 7] }
  expect List.filled_by(6, year => schedule.draw_in(10, year)) == [5, 0, 10, 17, 10, 10]
  expect schedule.steady_from() == 4
  expect Schedule { ..schedule, from: 9 }.steady_from() == 9
}

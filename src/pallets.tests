import ./promise { best_offer }
import ./samples { tier }

test "rounds the most cases down, if they fill a pallet" {
  solera = Solera([tier(900, 20), tier(900, 30)])
  goal = Goal { age: 5, years: 100, case_size: 9 }
  offer = best_offer(solera, goal)
  expect offer == Offer { fewest: 1, most: 40 }
  expect whole_pallets(solera, goal, offer, 1) == Pallets { count: 40, cases: 40 }
  expect whole_pallets(solera, goal, offer, 7) == Pallets { count: 5, cases: 35 }
  expect whole_pallets(solera, goal, offer, 40) == Pallets { count: 1, cases: 40 }
  expect whole_pallets(solera, goal, offer, 41) is none
  expect whole_pallets(solera, goal, none, 1) is none
}

test "a count below the offer is given just if it can be promised" {
  // The wine dips below the target at 30 to 36 cases, and at no smaller count.
  solera = Solera([tier(900, 300, loss: 720), tier(900, 1), tier(90, 100)])
  goal = Goal { age: 21.5, years: 100, case_size: 1 }
  offer = best_offer(solera, goal)
  expect offer == Offer { fewest: 37, most: 48 }
  expect whole_pallets(solera, goal, offer, 37) == Pallets { count: 1, cases: 37 }
  expect whole_pallets(solera, goal, offer, 36) is none
  expect whole_pallets(solera, goal, offer, 30) is none
  expect whole_pallets(solera, goal, offer, 29) == Pallets { count: 1, cases: 29 }
  expect whole_pallets(solera, goal, offer, 18) is none
}

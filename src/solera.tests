import ./samples { tier }

test "each transfer covers the draw and all the evaporation after it" {
  solera = Solera([tier(300, 1, loss: 9), tier(200, 2, loss: 4.5)])
  expect solera.transfer(50, 1) == Transfer { given: 50, received: 54.5 }
  expect solera.transfer(50, 0) == Transfer { given: 54.5, received: 63.5 }
}

test "a tier can give all that evaporation left, and not a drop more" {
  solera = Solera([tier(900, 1), tier(100, 2, loss: 10), tier(900, 3, loss: 20)])
  expect solera.shortage(70) is none
  expect solera.shortage(70.000001) == :runs_dry(1)
  expect solera.shortage(881) == :runs_dry(2)
}

test "a transfer can reach its limit, and not pass it" {
  solera = Solera([tier(900, 1, loss: 10, max_transfer: 100), tier(900, 2, loss: 20)])
  expect solera.shortage(70) is none
  expect solera.shortage(70.000001) == :over_max_transfer(0)
}

test "evaporation alone can be too much for a small tier" {
  expect Solera([tier(10, 1), tier(900, 2, loss: 11)]).shortage(0) == :runs_dry(0)
}

test "turnover is counted in the volumes' least common multiple" {
  solera = Solera([tier(4, 1), tier(6, 2)])
  expect solera.turnover(1, 0) == Turnover { kept: natural(9_000_000), added: natural(3_000_000) }
  expect solera.turnover(1, 1) == Turnover { kept: natural(10_000_000), added: natural(2_000_000) }
}

import ./samples { SmallTiers, small_solera, tier }

test "two tiers that are half replaced each year, worked by hand" {
  result = forecast(Solera([tier(100, 1), tier(100, 3)]), Schedule {}, 50, 3)
  ages = result.ages.map(year => year.map(average => average.exact_text()).join(" "))
  expect ages == ["1 3", "3/2 3", "7/4 13/4"]
  bottled = result.last_blends[1]
  expect List.filled_by(6, years => bottled.share(years).exact_text()).join(" ")
    == "0 0 1/4 1/2 0 1/4"
}

test "tiers that are emptied each year pass their wine along unmixed" {
  result = forecast(Solera([tier(9, 7), tier(9, 2), tier(9, 30)]), Schedule {}, 9, 5)
  expect result.ages.map(year => year[2].exact_text()) == ["30", "3", "9", "3", "3"]
}

test "an order, a rest and then the yearly draw, worked by hand" {
  result =
    forecast(Solera([tier(100, 1), tier(100, 3)]), Schedule { from: 2, ordered: [100] }, 50, 4)
  ages = result.ages.map(year => year.map(average => average.exact_text()).join(" "))
  expect ages == ["1 3", "1 2", "2 3", "2 7/2"]
}

test "a year that rests still makes up its evaporation" {
  result = forecast(Solera([tier(100, 10, loss: 10)]), Schedule { from: 1 }, 50, 2)
  expect result.last_blends[0].share(1).exact_text() == "1/10"
}

// Takes litres out of a cask, which lists the litres that it has of each age.
fn siphon(edit cask: List<F64>, litres: F64) -> List<F64> {
  held = cask.sum()
  expect litres <= held + 1e-9
  taken = cask.map(part => part * litres / held)
  for years, part in taken { cask[years] -= part }
  taken
}

// A year as the cellar hand works it, who just fills each cask to the brim.
fn work_a_year(edit casks: List<List<F64>>, tiers: SmallTiers, draw: F64) {
  for at, small in tiers {
    _ = siphon(edit casks[at], F64(small.litres * small.loss_percent) / 100.0)
  }

  _ = siphon(edit casks[tiers.size - 1], draw)
  for at in reverse 1..tiers.size {
    room = F64(tiers[at].litres) - casks[at].sum()
    poured = siphon(edit casks[at - 1], room)
    for years, part in poured { casks[at][years] += part }
  }

  casks[0][0] += F64(tiers[0].litres) - casks[0].sum()
  for edit cask in casks { cask.insert(0, 0.0) }
}

test "matches a cellar that pours litres" (tiers: SmallTiers, decilitres: u8) {
  solera = small_solera(tiers)
  var draw = Litres.units(Int(decilitres) * 100_000)
  while solera.shortage(draw) is not none {
    if draw == 0 { return }
    draw = draw.div(2, :down)
  }

  var casks = tiers.map(small => List.filled_by(41, years => if years == small.age {
    F64(small.litres)
  } else {
    0.0
  }))

  for _ in 1..8 { work_a_year(edit casks, tiers, F64(draw)) }

  for at, blend in forecast(solera, Schedule {}, draw, 8).last_blends {
    for years, litres in casks[at] {
      share = blend.parts[years].to_integer().divide_to_float(blend.whole.to_integer())
        else panic("a share is finite")
      expect (share * F64(tiers[at].litres) - litres).abs() < 1e-9
    }
  }
}

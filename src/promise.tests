import ./forecast { forecast }
import ./fraction { Fraction }
import ./samples { SmallTiers, small_solera, tier }

fn goal(age: Years, years: Int = 100) -> Goal { Goal { age, years, case_size: 9 } }

test "the long run limits old stock, and a tie meets the target" {
  // 40 cases are 360 litres, which settle at 1,800 / 360 = 5 years exactly.
  solera = Solera([tier(900, 20), tier(900, 30)])
  expect most_cases(solera, goal(5)) == 40
  expect most_cases(solera, goal(5.01)) == 39
  expect obstacle(solera, goal(5), 41) == :settles_too_young
}

test "a dip on the way limits young stock" {
  // A turnover of 40% bottles wine of 6, 5 and then 4.64 years.
  solera = Solera([tier(900, 1), tier(900, 6)])
  expect obstacle(solera, goal(5), 40) == :too_young_in(2)
  expect most_cases(solera, goal(5, years: 2)) == 40
  expect most_cases(solera, goal(5)) == 34
}

test "a small tier or a transfer's limit can come before the age" {
  expect most_cases(Solera([tier(95, 1), tier(900, 6)]), goal(1)) == 10
  expect most_cases(Solera([tier(900, 1, max_transfer: 45), tier(900, 6)]), goal(1)) == 5
  expect most_cases(Solera([tier(900, 1)]), goal(1)) == 100
}

test "nothing is promised of wine that starts too young, or of less than a case" {
  expect most_cases(Solera([tier(900, 4)]), goal(5)) is none
  expect most_cases(Solera([tier(8, 9)]), goal(1)) is none
}

test "an offer stops above the largest smaller count that fails" {
  solera = Solera([tier(900, 300, loss: 720), tier(900, 1), tier(90, 100)])
  expect [1, 2, 3, 4, 5, 6].filter(cases => obstacle(solera, goal(22), cases) is none) == [1, 2, 5]
  expect best_offer(solera, goal(22)) == Offer { fewest: 5, most: 5 }
  expect best_offer(solera, goal(10)) == Offer { fewest: 1, most: 9 }
}

fn scheduled(age: Years, schedule: Schedule) -> Goal { Goal { ..goal(age), schedule } }

test "names the yearly count's shortage, then the long run, then the first year that fails" {
  solera = Solera([tier(900, 2)])
  late = scheduled(3, Schedule { ordered: [0, 0, 900] })
  expect obstacle(solera, late, 101) == :shortage(:runs_dry(0))
  expect obstacle(solera, late, 34) == :settles_too_young
  expect obstacle(solera, late, 1) == :too_young_in(0)
  expect obstacle(solera, Goal { ..late, age: 2 }, 1)
    == :short_in(ShortYear { year: 2, shortage: :runs_dry(0) })
}

test "within a year, a shortage comes before the age" {
  expect obstacle(Solera([tier(900, 2)]), scheduled(3, Schedule { ordered: [900] }), 1)
    == :short_in(ShortYear { year: 0, shortage: :runs_dry(0) })
}

// A slow search, which forecasts six years of every count of one-litre cases.
fn offer_by_forecast(solera: Solera, age: Years, from: Size, orders: [Litres]) -> Offer? {
  var best: Offer? = none
  for cases in 1..=60 {
    draw = Litres(cases)
    due = List.filled_by(6, year => (orders.get(year) else 0) + if year < from { 0 } else { draw })
    if due.any(litres => solera.shortage(litres) is not none) { continue }
    var bottled: List<Fraction> = [
      settled_age(solera, draw, solera.oldest()) else panic("wine is drawn"),
    ]
    for year, ages in forecast(solera, Schedule { from, ordered: orders }, draw, 6).ages {
      if due[year] > 0 { bottled.push(ages[solera.oldest()]) }
    }

    if bottled.all(average => average.is_at_least(age)) {
      fewest = if best is some(run) and run.most == cases - 1 { run.fewest } else { cases }
      best = Offer { fewest, most: cases }
    }
  }

  best
}

type QuarterYears = Int where 0 <= it <= 60

test "matches a forecast of every count" (tiers: SmallTiers, quarters: QuarterYears) {
  solera = small_solera(tiers)
  age = Years.units(25 * quarters)
  expect best_offer(solera, Goal { age, years: 6, case_size: 1 })
    == offer_by_forecast(solera, age, 0, [])
}

type ShortWait = Int where 0 <= it <= 3
type SmallOrder = Int where 0 <= it <= 12
type FewOrders = List<SmallOrder> where it.size <= 5

test "matches a forecast of every count, with a rest and orders" (
  tiers: SmallTiers,
  quarters: QuarterYears,
  from: ShortWait,
  orders: FewOrders,
) {
  solera = small_solera(tiers)
  age = Years.units(25 * quarters)
  schedule = Schedule { from, ordered: orders.map(litres => Litres(litres)) }
  expect best_offer(solera, Goal { age, years: 6, case_size: 1, schedule })
    == offer_by_forecast(solera, age, from, schedule.ordered)
}

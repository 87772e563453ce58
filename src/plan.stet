// Works out every figure that's printed: what to recommend, and what the yearly draw leads to.
import ./forecast { Forecast, is_forecast }
import ./fraction { Fraction, Years }
import ./long_run { is_settled_age, settled_age }
import ./options { Options }
import ./promise { Goal, Offer, best_offer, can_promise, is_best_offer, obstacle }
import ./schedule { Schedule }
import ./solera { Litres, Solera, Transfer }

// The age can dip after the printed years and recover later, so a promise is judged for longer.
const min_years_judged = 100

pub data Plan {
  goal: Goal,
  offer: Offer?,
  cases: Int,         // the yearly count that's forecast
  is_safe: Bool,      // whether that count can be promised
  outlook: Outlook?,  // none if the tiers can't supply it
}

pub data Outlook {
  transfers: List<Transfer>,  // by tier
  future: Forecast,
  settled_ages: List<Fraction?>,  // by tier
}

pub fn make(solera: Solera, options: Options) -> Plan {
  // Counts are judged by her own age and case, on all the printed years and on at least 100. The
  // number is written out so that a change to `min_years_judged` is noticed.
  claim result.goal.age == options.age and result.goal.case_size == options.case_litres
  claim result.goal.years == max(options.years, 100)
  claim is_best_offer(result.offer, solera, result.goal)

  // The tables are for her own count, or else for the most that's recommended.
  spec draw = options.case_litres * result.cases
  claim result.cases == (options.cases else result.offer?.most else 0)
  claim result.is_safe == (result.cases > 0 and can_promise(solera, result.goal, result.cases))
  claim (result.outlook is not none) == solera.can_supply(draw)
  claim if result.outlook is some(shown) { is_outlook(shown, solera, draw, options.years) }

  // The harm: tables that show her a draw which was recommended, and yet misses her target.
  claim if options.cases is none and result.offer is not none { result.is_safe }
  claim if result.is_safe {
    result.outlook is some(shown) and shown.keeps_to(solera, options.age)
  }

  years_judged = max(options.years, min_years_judged)
  goal = Goal { age: options.age, years: years_judged, case_size: options.case_litres }
  offer = best_offer(solera, goal)

  // If nothing can be promised, the forecast shows how the wine ages while none is bottled.
  cases = options.cases else offer?.most else 0
  Plan {
    goal,
    offer,
    cases,
    is_safe: cases > 0 and obstacle(solera, goal, cases) is none,
    outlook: outlook(solera, goal.case_size * cases, options.years),
  }
}

// No tier gives more than it has left, and the bottled wine is old enough in every row.
pub spec fn Outlook.keeps_to(self, solera: Solera, target: Years) -> Bool {
  @transfers.size == solera.tiers.size
    and (every at, tier in solera.tiers { @transfers[at].given + tier.loss <= tier.volume })
    and (every ages in @future.ages { ages.last() is some(bottled) and reaches(bottled, target) })
    and @settled_ages.last() is some(some(settled))
    and reaches(settled, target)
}

spec fn reaches(age: Fraction, target: Years) -> Bool {
  100 * age.numerator.value() >= target.units * age.denominator.value()
}

pub spec fn is_outlook(shown: Outlook, solera: Solera, draw: Litres, years: Int) -> Bool {
  is_forecast(shown.future, solera, Schedule {}, draw, years)
    and shown.transfers.size == solera.tiers.size
    and shown.settled_ages.size == solera.tiers.size
    and every at in 0..solera.tiers.size {
      shown.transfers[at].given == solera.gives(draw, at)
        and shown.transfers[at].received == solera.receives(draw, at)
        and is_settled_age(shown.settled_ages[at], solera, draw, at)
    }
}

fn outlook(solera: Solera, draw: Litres, years: Int) -> Outlook? {
  require draw >= 0, years >= 1
  claim (result is not none) == solera.can_supply(draw)
  claim if result is some(shown) { is_outlook(shown, solera, draw, years) }

  if solera.shortage(draw) is not none { return none }
  Outlook {
    transfers: List.filled_by(solera.tiers.size, at => solera.transfer(draw, at)),
    future: forecast.forecast(solera, Schedule {}, draw, years),
    settled_ages: List.filled_by(solera.tiers.size, at => settled_age(solera, draw, at)),
  }
}

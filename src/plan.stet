// Works out every figure that's printed: what to recommend, and what the yearly draw leads to.
import ./forecast { Forecast, is_forecast }
import ./fraction { Fraction, Years }
import ./long_run { is_settled_age, settled_age }
import ./options { Options }
import ./pallets { Pallets, is_pallet_offer, whole_pallets }
import ./promise { Goal, Offer, best_offer, can_promise, is_best_offer, most_cases, obstacle }
import ./schedule { Schedule }
import ./solera { Litres, Solera, Transfer }
import ./timing { max_wait }

// The age can dip after the printed years and recover later, so a promise is judged for longer.
const min_years_judged = 100

pub data Plan {
  goal: Goal,
  offer: Offer?,
  pallets: Pallets?,         // the offer in whole pallets, if she asked and there is one
  cases: Int,                // the yearly count that's forecast
  is_safe: Bool,             // whether that count can be promised
  outlook: Outlook?,         // none if the tiers can't supply some year
  is_waiting_useless: Bool,  // whether she asked for the earliest year, and none will do
}

pub data Outlook {
  transfers: List<Transfer>,  // by tier, for the yearly count alone
  odd_years: List<OddYear>,
  future: Forecast,
  settled_ages: List<Fraction?>,  // by tier
}

// A year whose total cases differ from the yearly count.
pub data OddYear { year: Int, cases: Int, transfers: List<Transfer> }

pub fn make(solera: Solera, options: Options, asked: Schedule) -> Plan {
  require asked.ordered.size <= max_wait + 1  // So every order is in a year that's judged.

  // Counts are judged by her own age, case and schedule, on all the printed years and through the
  // promise's hundredth. The number is written out so that a change to `min_years_judged` is
  // noticed.
  claim result.goal.age == options.age and result.goal.case_size == options.case_litres
  claim result.goal.schedule.ordered == asked.ordered
  claim result.goal.years == max(options.years, result.goal.schedule.from + 100)
  claim is_best_offer(result.offer, solera, result.goal)

  // The pallets come from that offer, whatever her own count is.
  claim if options.pallet is some(size) {
    is_pallet_offer(result.pallets, solera, result.goal, result.offer?.most else 0, size)
  } else {
    result.pallets is none
  }

  // The earliest year will do, and none before it would. Otherwise the year is the one asked for.
  spec from = result.goal.schedule.from
  claim if options.wants_earliest() and not result.is_waiting_useless {
    result.is_safe and from <= 50 and no_year_will_do(solera, options, asked, from)
  } else {
    from == asked.from
  }

  claim if result.is_waiting_useless {
    options.wants_earliest() and no_year_will_do(solera, options, asked, 51)
  }

  // The tables are for her own count, else for the pallets, else for the most that's recommended.
  spec draw = options.case_litres * result.cases
  claim result.cases == (options.cases else result.pallets?.cases else result.offer?.most else 0)
  claim result.is_safe == (result.cases > 0 and can_promise(solera, result.goal, result.cases))
  claim (result.outlook is not none) == result.goal.schedule.is_always_supplied(solera, draw)
  claim if result.outlook is some(shown) {
    is_outlook(shown, solera, result.goal, draw, options.years)
  }

  // Pallets have no say in the exit code.
  claim result.is_safe == will_do(solera, result.goal, options.cases)

  // The harm: a contract in pallets that she can't keep, or for more than the headline allows.
  claim if result.pallets is some(signed) {
    can_promise(solera, result.goal, signed.cases)
      and 1 <= signed.cases <= (result.offer?.most else 0)
  }

  // The harm: tables that show her a draw which was recommended, and yet misses her target.
  claim if options.cases is none and result.offer is not none { result.is_safe }
  claim if result.is_safe {
    result.outlook is some(shown)
      and shown.keeps_to(solera, result.goal.schedule, draw, options.age)
  }

  earliest = if options.wants_earliest() { earliest_year(solera, options, asked) } else { none }
  goal = goal_from(options, asked, earliest else asked.from)
  offer = best_offer(solera, goal)
  pallets = if options.pallet is some(size) {
    whole_pallets(solera, goal, offer, size)
  } else {
    none
  }

  // If nothing can be promised, the forecast shows how the wine ages with no yearly draw.
  cases = options.cases else pallets?.cases else offer?.most else 0
  Plan {
    goal,
    offer,
    pallets,
    cases,
    is_safe: cases > 0 and obstacle(solera, goal, cases) is none,
    outlook: outlook(solera, goal, goal.case_size * cases, options.years),
    is_waiting_useless: options.wants_earliest() and earliest is none,
  }
}

fn goal_from(options: Options, asked: Schedule, from: Size) -> Goal {
  claim is_goal_from(result, options, asked, from)

  Goal {
    age: options.age,
    years: max(options.years, from + min_years_judged),
    case_size: options.case_litres,
    schedule: Schedule { ..asked, from },
  }
}

spec fn is_goal_from(goal: Goal, options: Options, asked: Schedule, from: Int) -> Bool {
  goal.age == options.age
    and goal.years == max(options.years, from + 100)
    and goal.case_size == options.case_litres
    and goal.schedule.from == from
    and goal.schedule.ordered == asked.ordered
}

// Her own count, or else any count, can't be promised from any of the first `years` years.
pub spec fn no_year_will_do(solera: Solera, options: Options, asked: Schedule, years: Int) -> Bool {
  every goal: Goal {
    if goal.schedule.from < years and is_goal_from(goal, options, asked, goal.schedule.from) {
      not will_do(solera, goal, options.cases)
    }
  }
}

spec fn will_do(solera: Solera, goal: Goal, wanted: Int?) -> Bool {
  if wanted is some(cases) { return can_promise(solera, goal, cases) }
  any cases: Int { cases >= 1 and can_promise(solera, goal, cases) }
}

// A later year isn't always safer, as old wine evaporates while it rests. So each is tried in turn.
fn earliest_year(solera: Solera, options: Options, asked: Schedule) -> Size? {
  claim no_year_will_do(solera, options, asked, result else 51)
  claim if result is some(from) {
    from <= 50 and will_do(solera, goal_from(options, asked, from), options.cases)
  }

  for from in 0..max_wait + 1 {
    goal = goal_from(options, asked, from)
    is_possible = if options.cases is some(cases) {
      obstacle(solera, goal, cases) is none
    } else {
      most_cases(solera, goal) is not none
    }

    if is_possible { return from }
  }

  none
}

// No transfer is too much for its tier, and the wine is old enough in every row that bottles any.
pub spec fn Outlook.keeps_to(
  self,
  solera: Solera,
  schedule: Schedule,
  draw: Litres,
  target: Years,
) -> Bool {
  fit_the_tiers(@transfers, solera)
    and (every odd in @odd_years { fit_the_tiers(odd.transfers, solera) })
    and (every year, ages in @future.ages {
      schedule.due(draw, year) == 0 or (ages.last() is some(bottled) and reaches(bottled, target))
    })
    and @settled_ages.last() is some(some(settled))
    and reaches(settled, target)
}

spec fn fit_the_tiers(transfers: [Transfer], solera: Solera) -> Bool {
  transfers.size == solera.tiers.size and every at, tier in solera.tiers {
    transfers[at].given + tier.loss <= tier.volume
      and if tier.max_transfer is some(most) { transfers[at].received <= most } else { true }
  }
}

spec fn reaches(age: Fraction, target: Years) -> Bool {
  100 * age.numerator.value() >= target.units * age.denominator.value()
}

pub spec fn is_outlook(
  shown: Outlook,
  solera: Solera,
  goal: Goal,
  draw: Litres,
  years: Int,
) -> Bool {
  is_forecast(shown.future, solera, goal.schedule, draw, years)
    and are_transfers(shown.transfers, solera, draw)
    and are_odd_years(shown.odd_years, solera, goal, draw)
    and shown.settled_ages.size == solera.tiers.size
    and every at in 0..solera.tiers.size {
      is_settled_age(shown.settled_ages[at], solera, draw, at)
    }
}

spec fn are_transfers(listed: [Transfer], solera: Solera, draw: Litres) -> Bool {
  listed.size == solera.tiers.size and every at in 0..solera.tiers.size {
    listed[at].given == solera.gives(draw, at) and listed[at].received == solera.receives(draw, at)
  }
}

// They're all the years that differ and no others, each with its own cases and transfers.
spec fn are_odd_years(listed: [OddYear], solera: Solera, goal: Goal, draw: Litres) -> Bool {
  (every odd in listed { is_odd_year(odd, solera, goal, draw) }) and every year: Size {
    if goal.schedule.due(draw, year) != draw {
      any odd in listed { odd.year == year }
    }
  }
}

spec fn is_odd_year(odd: OddYear, solera: Solera, goal: Goal, draw: Litres) -> Bool {
  due = goal.schedule.due(draw, odd.year)
  odd.year >= 0
    and due != draw
    and odd.cases == due.units / goal.case_size.units
    and are_transfers(odd.transfers, solera, due)
}

// `years` are the printed ones. Returns none if any year can't be supplied, printed or not.
fn outlook(solera: Solera, goal: Goal, draw: Litres, years: Int) -> Outlook? {
  require draw >= 0, years >= 1
  claim (result is not none) == goal.schedule.is_always_supplied(solera, draw)
  claim if result is some(shown) { is_outlook(shown, solera, goal, draw, years) }

  schedule = goal.schedule
  if schedule.first_short_year(solera, draw, schedule.steady_from() + 1) is not none { return none }
  Outlook {
    transfers: transfers_for(solera, draw),
    odd_years: odd_years(solera, goal, draw),
    future: forecast.forecast(solera, schedule, draw, years),
    settled_ages: List.filled_by(solera.tiers.size, at => settled_age(solera, draw, at)),
  }
}

fn transfers_for(solera: Solera, draw: Litres) -> List<Transfer> {
  proved require solera.can_supply(draw)
  claim are_transfers(result, solera, draw)

  List.filled_by(solera.tiers.size, at => solera.transfer(draw, at))
}

fn odd_years(solera: Solera, goal: Goal, draw: Litres) -> List<OddYear> {
  proved require goal.schedule.is_always_supplied(solera, draw)
  claim are_odd_years(result, solera, goal, draw)

  var listed = List<OddYear>()
  for year in 0..goal.schedule.steady_from() {
    due = goal.schedule.draw_in(draw, year)
    if due == draw { continue }
    cases = due.units / goal.case_size.units
    listed.push(OddYear { year, cases, transfers: transfers_for(solera, due) })
  }

  listed
}

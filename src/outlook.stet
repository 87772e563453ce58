// The figures for the tables: what one yearly draw, with any rest and orders, leads to.
import ./forecast { Forecast, is_forecast }
import ./fraction { Fraction, Years }
import ./long_run { is_settled_age, settled_age }
import ./promise { Goal }
import ./schedule { Schedule }
import ./solera { Litres, Solera, Transfer }

pub data Outlook {
  transfers: List<Transfer>,  // by tier, for the yearly count alone
  odd_years: List<OddYear>,
  future: Forecast,
  settled_ages: List<Fraction?>,  // by tier
}

// A year whose total cases differ from the yearly count.
pub data OddYear { year: Int, cases: Int, transfers: List<Transfer> }

// `years` are the printed ones. Returns none if any year can't be supplied, printed or not.
pub fn outlook(solera: Solera, goal: Goal, draw: Litres, years: Int) -> Outlook? {
  require draw >= 0, years >= 1
  claim is_outlook_if_supplied(result, solera, goal, draw, years)

  schedule = goal.schedule
  if schedule.first_short_year(solera, draw, schedule.steady_from() + 1) is not none { return none }
  Outlook {
    transfers: transfers_for(solera, draw),
    odd_years: odd_years(solera, goal, draw),
    future: forecast.forecast(solera, schedule, draw, years),
    settled_ages: List.filled_by(solera.tiers.size, at => settled_age(solera, draw, at)),
  }
}

fn transfers_for(solera: Solera, draw: Litres) -> List<Transfer> {
  proved require solera.can_supply(draw)
  claim are_transfers(result, solera, draw)

  List.filled_by(solera.tiers.size, at => solera.transfer(draw, at))
}

fn odd_years(solera: Solera, goal: Goal, draw: Litres) -> List<OddYear> {
  proved require goal.schedule.is_always_supplied(solera, draw)
  claim are_odd_years(result, solera, goal, draw)

  var listed = List<OddYear>()
  for year in 0..goal.schedule.steady_from() {
    due = goal.schedule.draw_in(draw, year)
    if due == draw { continue }
    cases = due.units / goal.case_size.units
    listed.push(OddYear { year, cases, transfers: transfers_for(solera, due) })
  }

  listed
}

// There are figures just if every year can be supplied, and they're the model's.
pub spec fn is_outlook_if_supplied(
  figures: Outlook?,
  solera: Solera,
  goal: Goal,
  draw: Litres,
  years: Int,
) -> Bool {
  is_supplied = goal.schedule.is_always_supplied(solera, draw)
  shown = figures else return not is_supplied
  is_supplied and is_outlook(shown, solera, goal, draw, years)
}

spec fn is_outlook(shown: Outlook, solera: Solera, goal: Goal, draw: Litres, years: Int) -> Bool {
  is_forecast(shown.future, solera, goal.schedule, draw, years)
    and are_transfers(shown.transfers, solera, draw)
    and are_odd_years(shown.odd_years, solera, goal, draw)
    and shown.settled_ages.size == solera.tiers.size
    and every at in 0..solera.tiers.size {
      is_settled_age(shown.settled_ages[at], solera, draw, at)
    }
}

spec fn are_transfers(listed: [Transfer], solera: Solera, draw: Litres) -> Bool {
  listed.size == solera.tiers.size and every at in 0..solera.tiers.size {
    listed[at].given == solera.gives(draw, at) and listed[at].received == solera.receives(draw, at)
  }
}

// They're all the years that differ and no others, each with its own cases and transfers.
spec fn are_odd_years(listed: [OddYear], solera: Solera, goal: Goal, draw: Litres) -> Bool {
  (every odd in listed { is_odd_year(odd, solera, goal, draw) }) and every year: Size {
    if goal.schedule.due(draw, year) != draw {
      any odd in listed { odd.year == year }
    }
  }
}

spec fn is_odd_year(odd: OddYear, solera: Solera, goal: Goal, draw: Litres) -> Bool {
  due = goal.schedule.due(draw, odd.year)
  odd.year >= 0
    and due != draw
    and odd.cases == due.units / goal.case_size.units
    and are_transfers(odd.transfers, solera, due)
}

// No transfer is too much for its tier, and the wine is old enough in every row that bottles any.
pub spec fn Outlook.keeps_to(
  self,
  solera: Solera,
  schedule: Schedule,
  draw: Litres,
  target: Years,
) -> Bool {
  fit_the_tiers(@transfers, solera)
    and (every odd in @odd_years { fit_the_tiers(odd.transfers, solera) })
    and (every year, ages in @future.ages {
      schedule.due(draw, year) == 0 or (ages.last() is some(bottled) and reaches(bottled, target))
    })
    and @settled_ages.last() is some(some(settled))
    and reaches(settled, target)
}

spec fn fit_the_tiers(transfers: [Transfer], solera: Solera) -> Bool {
  transfers.size == solera.tiers.size and every at, tier in solera.tiers {
    transfers[at].given + tier.loss <= tier.volume
      and if tier.max_transfer is some(most) { transfers[at].received <= most } else { true }
  }
}

spec fn reaches(age: Fraction, target: Years) -> Bool {
  100 * age.numerator.value() >= target.units * age.denominator.value()
}

// How many cases can be promised every year.
import ./age_bounds { is_old_enough_in, is_surely_old_enough, stays_old_enough, too_young_year }
import ./fraction { Years }
import ./long_run { drawing_less_keeps_the_target, settled_age, settles_old_enough }
import ./schedule { Schedule, ShortYear }
import ./solera { Litres, Shortage, Solera }

pub data Goal {
  age: Years,  // the least average age to bottle
  years: Int,  // how many years are judged, from the opening year, besides the long run
  case_size: Litres,
  schedule: Schedule = Schedule {},
} where age >= 0 and years >= 1 and case_size > 0

// The tiers can supply these cases and the orders, and the wine is old enough in every year that
// has a bottling, and in the long run.
pub spec fn can_promise(solera: Solera, goal: Goal, cases: Int) -> Bool {
  draw = goal.case_size * cases
  solera.can_supply(draw)
    and settles_old_enough(solera, draw, goal.age)
    and holds_for(solera, goal, draw, goal.years)
}

// In each of the first `years` years, all that's due is supplied, and is old enough.
spec fn holds_for(solera: Solera, goal: Goal, draw: Litres, years: Int) -> Bool {
  goal.schedule.is_supplied(solera, draw, years)
    and stays_old_enough(solera, goal.schedule, draw, goal.age, years)
}

pub type Obstacle = shortage(Shortage) | settles_too_young | short_in(ShortYear) | too_young_in(Int)

// The reason is true, and none comes before it: a shortage, then the long run, then each year.
spec fn is_first_obstacle(found: Obstacle, solera: Solera, goal: Goal, cases: Int) -> Bool {
  draw = goal.case_size * cases
  match found {
    :shortage(shortage) => solera.is_oldest_shortage(draw, shortage)
    :settles_too_young => solera.can_supply(draw) and not settles_old_enough(solera, draw, goal.age)
    :short_in(_) | :too_young_in(_) => solera.can_supply(draw)
      and settles_old_enough(solera, draw, goal.age)
      and is_first_failure(found, solera, goal, draw, goal.years)
  }
}

// It's the first of these years to fail. Within a year, a shortage comes before the age.
spec fn is_first_failure(
  found: Obstacle,
  solera: Solera,
  goal: Goal,
  draw: Litres,
  years: Int,
) -> Bool {
  match found {
    :shortage(_) | :settles_too_young => false
    :short_in(ShortYear { year, shortage }) => 0 <= year < years
      and holds_for(solera, goal, draw, year)
      and solera.is_oldest_shortage(goal.schedule.due(draw, year), shortage)
    :too_young_in(year) => 0 <= year < years
      and holds_for(solera, goal, draw, year)
      and solera.can_supply(goal.schedule.due(draw, year))
      and not is_old_enough_in(solera, goal.schedule, draw, goal.age, year)
  }
}

// Says why this many cases a year can't be promised, or returns none if they can.
pub fn obstacle(solera: Solera, goal: Goal, cases: Int) -> Obstacle? {
  require cases >= 1
  claim (result is none) == can_promise(solera, goal, cases)
  claim if result is some(found) { is_first_obstacle(found, solera, goal, cases) }

  shared_obstacle(solera, goal, cases, cases)
}

// Says why bottling only the orders would fail, in the years through the last one.
pub fn obstacle_to_orders(solera: Solera, goal: Goal) -> Obstacle? {
  spec years = goal.schedule.ordered.size
  claim (result is none) == holds_for(solera, goal, 0, years)
  claim if result is some(found) { is_first_failure(found, solera, goal, 0, years) }

  failing_year(solera, goal, 0, 0, goal.schedule.ordered.size)
}

// The counts of cases to recommend. `fewest` is nearly always 1, but a small draw can fail where a
// larger one doesn't: old wine in an early tier may evaporate before that draw has moved it along.
pub data Offer { fewest: Int, most: Int } where 1 <= fewest <= most

// Every count in the offer can be promised, but no larger one can, and nor can the one below it.
pub spec fn is_best_offer(offer: Offer?, solera: Solera, goal: Goal) -> Bool {
  (every more: Int {
    if more > (offer?.most else 0) { not can_promise(solera, goal, more) }
  })
    and if offer is some(range) {
      (every cases in range.fewest..=range.most { can_promise(solera, goal, cases) })
        and (range.fewest == 1 or not can_promise(solera, goal, range.fewest - 1))
    } else {
      true
    }
}

// Returns none if no count can be promised.
pub fn best_offer(solera: Solera, goal: Goal) -> Offer? {
  claim is_best_offer(result, solera, goal)
  claim terminates

  most = try most_cases(solera, goal)
  Offer { fewest: (last_refused_between(solera, goal, 1, most) else 0) + 1, most }
}

// The largest count from `low` to `high` that can't be promised. Only a dip in the age can rule one
// out, since `high` has no shortage and settles old enough.
fn last_refused_between(solera: Solera, goal: Goal, low: Int, high: Int) -> Int? {
  require 1 <= low <= high
  proved require solera.can_supply(goal.case_size * high)
  proved require goal.schedule.is_supplied(solera, goal.case_size * high, goal.years)
  proved require settles_old_enough(solera, goal.case_size * high, goal.age)
  decreases high - low
  claim if result is some(cases) {
    low <= cases <= high and not can_promise(solera, goal, cases)
  }

  claim every more in low..=high {
    if more > (result else 0) { can_promise(solera, goal, more) }
  }

  least = goal.case_size * low
  most = goal.case_size * high
  prove every cases in low..=high {
    solera.can_supply(goal.case_size * cases)
      and goal.schedule.is_supplied(solera, goal.case_size * cases, goal.years)
      and settles_old_enough(solera, goal.case_size * cases, goal.age)
  } by {
    solera.can_supply_less(goal.case_size * cases, most)
    drawing_less_keeps_the_target(solera, goal.case_size * cases, most, goal.age)
  }

  if is_surely_old_enough(solera, goal.schedule, least, most, goal.age, goal.years) { return none }
  if low == high { return low }
  middle = low + (high - low) / 2
  last_refused_between(solera, goal, middle + 1, high)
    else last_refused_between(solera, goal, low, middle)
}

// The most whole cases that can be promised, or none if not even one can.
pub fn most_cases(solera: Solera, goal: Goal) -> Int? {
  claim if result is some(cases) { cases >= 1 and can_promise(solera, goal, cases) }
  claim every more: Int {
    if more > (result else 0) { not can_promise(solera, goal, more) }
  }

  claim terminates

  whole_tier = solera.tiers[solera.oldest()].volume.units / goal.case_size.units

  if whole_tier == 0 { none } else { most_cases_between(solera, goal, 1, whole_tier) }
}

// Halves the range until a part is ruled out or has one count left, and tries the upper half first.
fn most_cases_between(solera: Solera, goal: Goal, low: Int, high: Int) -> Int? {
  require 1 <= low <= high
  decreases high - low
  claim if result is some(cases) { low <= cases <= high and can_promise(solera, goal, cases) }
  claim every more in low..=high {
    if more > (result else 0) { not can_promise(solera, goal, more) }
  }

  if shared_obstacle(solera, goal, low, high) is not none { return none }
  if low == high { return low }
  middle = low + (high - low) / 2
  most_cases_between(solera, goal, middle + 1, high)
    else most_cases_between(solera, goal, low, middle)
}

// Looks for one obstacle that rules out every count from `low` to `high`.
fn shared_obstacle(solera: Solera, goal: Goal, low: Int, high: Int) -> Obstacle? {
  require 1 <= low <= high
  claim if result is not none {
    every cases in low..=high { not can_promise(solera, goal, cases) }
  }

  claim if result is none and low == high { can_promise(solera, goal, low) }
  claim if result is some(found) and low == high { is_first_obstacle(found, solera, goal, low) }

  least = goal.case_size * low
  most = goal.case_size * high
  if solera.shortage(least) is some(shortage) {
    prove every cases in low..=high { not can_promise(solera, goal, cases) } by {
      solera.can_supply_less(least, goal.case_size * cases)
    }

    return :shortage(shortage)
  }

  settled =
    settled_age(solera, least, solera.oldest()) else panic("a tier that's drawn from settles")
  if not settled.is_at_least(goal.age) {
    prove every cases in low..=high { not can_promise(solera, goal, cases) } by {
      drawing_less_keeps_the_target(solera, least, goal.case_size * cases, goal.age)
    }

    return :settles_too_young
  }

  // A draw that can't be supplied has no ages, so such a range has to be split first.
  if solera.shortage(most) is not none { return none }
  failing_year(solera, goal, least, most, goal.years)
}

// Looks for one of these years that fails for every yearly draw from `least` to `most`.
fn failing_year(solera: Solera, goal: Goal, least: Litres, most: Litres, years: Int) -> Obstacle? {
  require 0 < least <= most or 0 == least == most
  claim every draw: Litres {
    if result is not none and least <= draw <= most { not holds_for(solera, goal, draw, years) }
  }

  claim if result is none and least == most { holds_for(solera, goal, least, years) }
  claim if result is some(found) and least == most {
    is_first_failure(found, solera, goal, least, years)
  }

  // The ages can only be followed for as long as every draw in the range is supplied.
  supplied = goal.schedule.first_short_year(solera, most, years)?.year else years
  proof goal.schedule.less_is_supplied(solera, least, most, supplied)
  if too_young_year(solera, goal.schedule, least, most, goal.age, supplied) is some(year) {
    return :too_young_in(year)
  }

  :short_in(try goal.schedule.first_short_year(solera, least, years))
}

// The promise's first year, and the goal that counts are judged by if it begins then.
import ./options { Options }
import ./promise { Goal, can_promise, most_cases, obstacle }
import ./schedule { Schedule }
import ./solera { Solera }
import ./timing { Timing, max_wait }

// The age can dip after the printed years and recover later, so a promise is judged for longer.
const min_years_judged = 100

pub fn goal_from(options: Options, asked: Timing, from: Size) -> Goal {
  claim is_goal_from(result, options, asked, from)

  Goal {
    age: options.age,
    years: max(options.years, from + min_years_judged),
    case_size: options.case_litres,
    schedule: Schedule { from, ordered: asked.ordered },
  }
}

pub spec fn is_goal_from(goal: Goal, options: Options, asked: Timing, from: Int) -> Bool {
  goal.age == options.age
    and goal.years == max(options.years, from + 100)
    and goal.case_size == options.case_litres
    and goal.schedule.from == from
    and goal.schedule.ordered == asked.ordered
}

// Returns none if she asked for the earliest year, and none will do.
pub fn first_year(solera: Solera, options: Options, asked: Timing) -> Size? {
  match asked.from {
    :year(year) => year
    :earliest => earliest_year(solera, options, asked)
  }
}

// A later year isn't always safer, as old wine evaporates while it rests. So each is tried in turn.
fn earliest_year(solera: Solera, options: Options, asked: Timing) -> Size? {
  claim no_year_will_do(solera, options, asked, result else 51)
  claim if result is some(from) {
    from <= 50 and will_do(solera, goal_from(options, asked, from), options.cases)
  }

  for from in 0..max_wait + 1 {
    goal = goal_from(options, asked, from)
    is_possible = if options.cases is some(cases) {
      obstacle(solera, goal, cases) is none
    } else {
      most_cases(solera, goal) is not none
    }

    if is_possible { return from }
  }

  none
}

pub spec fn will_do(solera: Solera, goal: Goal, wanted: Int?) -> Bool {
  if wanted is some(cases) { return can_promise(solera, goal, cases) }
  any cases: Int { cases >= 1 and can_promise(solera, goal, cases) }
}

// Her own count, or else any count, can't be promised from any of the first `years` years.
pub spec fn no_year_will_do(solera: Solera, options: Options, asked: Timing, years: Int) -> Bool {
  every goal: Goal {
    if goal.schedule.from < years and is_goal_from(goal, options, asked, goal.schedule.from) {
      not will_do(solera, goal, options.cases)
    }
  }
}

// The promise's first year, and the goal that counts are judged by if it begins then.
import ./options { Options }
import ./promise { Goal, can_promise, most_cases, obstacle }
import ./schedule { Schedule }
import ./solera { Solera }
import ./timing { Timing, max_wait, stated_max_wait }

// The age can dip after the printed years and recover later, so a promise is judged for longer.
const min_years_judged = 100

// The same number, as README.md states it. Claims use this one, so that a change to
// `min_years_judged` is noticed.
spec fn stated_years_judged() -> Int { 100 }

pub fn goal_from(options: Options, asked: Timing, from: Size) -> Goal {
  claim is_her_goal(result, options, asked) and result.schedule.from == from

  Goal {
    age: options.age,
    years: max(options.years, from + min_years_judged),
    case_size: options.case_litres,
    schedule: Schedule { from, ordered: asked.ordered },
  }
}

// Counts are judged by her own age, case and orders, on all the printed years and through the
// promise's hundredth.
pub spec fn is_her_goal(goal: Goal, options: Options, asked: Timing) -> Bool {
  goal.age == options.age
    and goal.years == max(options.years, goal.schedule.from + stated_years_judged())
    and goal.case_size == options.case_litres
    and goal.schedule.ordered == asked.ordered
}

// Returns none if she asked for the earliest year, and none will do.
pub fn first_year(solera: Solera, options: Options, asked: Timing) -> Size? {
  match asked.from {
    :year(year) => year
    :earliest => earliest_year(solera, options, asked)
  }
}

// A later year isn't always safer, as old wine evaporates while it rests. So each is tried in turn.
fn earliest_year(solera: Solera, options: Options, asked: Timing) -> Size? {
  claim no_year_will_do(solera, options, asked, result else stated_max_wait() + 1)
  claim if result is some(from) {
    from <= stated_max_wait() and will_do(solera, goal_from(options, asked, from), options.cases)
  }

  for from in 0..max_wait + 1 {
    goal = goal_from(options, asked, from)
    is_possible = if options.cases is some(cases) {
      obstacle(solera, goal, cases) is none
    } else {
      most_cases(solera, goal) is not none
    }

    if is_possible { return from }
  }

  none
}

// A year that she names is kept. The earliest year will do, and none before it would. If no allowed
// year will do, the goal begins in the opening year.
pub spec fn begins_as_asked(
  goal: Goal,
  is_waiting_useless: Bool,
  solera: Solera,
  options: Options,
  asked: Timing,
) -> Bool {
  from = goal.schedule.from
  match asked.from {
    :year(year) => from == year and not is_waiting_useless
    :earliest if is_waiting_useless =>
      from == 0 and no_year_will_do(solera, options, asked, stated_max_wait() + 1)
    :earliest => from <= stated_max_wait()
      and will_do(solera, goal, options.cases)
      and no_year_will_do(solera, options, asked, from)
  }
}

// Her own count, or else any count, can be promised.
pub spec fn will_do(solera: Solera, goal: Goal, wanted: Int?) -> Bool {
  if wanted is some(cases) { return can_promise(solera, goal, cases) }
  any cases: Int { cases >= 1 and can_promise(solera, goal, cases) }
}

// None of the first `years` years will do as the promise's first.
spec fn no_year_will_do(solera: Solera, options: Options, asked: Timing, years: Int) -> Bool {
  every goal: Goal {
    if goal.schedule.from < years and is_her_goal(goal, options, asked) {
      not will_do(solera, goal, options.cases)
    }
  }
}

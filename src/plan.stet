// Decides what to recommend, and which yearly count the tables are for.
import ./first_year { begins_as_asked, first_year, goal_from, is_her_goal, will_do }
import ./options { Options }
import ./outlook { Outlook, is_outlook_if_supplied, outlook }
import ./pallets { Pallets, is_pallet_offer, whole_pallets }
import ./promise { Goal, Offer, best_offer, can_promise, is_best_offer, obstacle }
import ./solera { Solera }
import ./timing { Timing, max_wait }

pub data Plan {
  goal: Goal,
  offer: Offer?,
  pallets: Pallets?,         // the offer in whole pallets, if she asked and there is one
  cases: Int,                // the yearly count that's forecast
  is_safe: Bool,             // whether that count can be promised
  outlook: Outlook?,         // none if the tiers can't supply some year
  is_waiting_useless: Bool,  // whether she asked for the earliest year, and none will do
}

pub fn make(solera: Solera, options: Options, asked: Timing) -> Plan {
  require asked.ordered.size <= max_wait + 1  // So every order is in a year that's judged.

  // The offer is the best there is, on her terms and from the year that she asked for.
  claim is_her_goal(result.goal, options, asked)
  claim begins_as_asked(result.goal, result.is_waiting_useless, solera, options, asked)
  claim is_best_offer(result.offer, solera, result.goal)

  // The pallets come from that offer, whatever her own count is.
  spec most = result.offer?.most else 0
  claim is_pallet_offer(result.pallets, solera, result.goal, most, options.pallet)

  // The harm: a contract in pallets that she can't keep, or for more than the headline allows.
  claim if result.pallets is some(signed) {
    can_promise(solera, result.goal, signed.cases) and 1 <= signed.cases <= most
  }

  // The tables are for her own count, else for the pallets, else for the most that's offered.
  spec draw = options.case_litres * result.cases
  claim result.cases == (options.cases else result.pallets?.cases else most)
  claim is_outlook_if_supplied(result.outlook, solera, result.goal, draw, options.years)

  // The exit code says whether her own count, or else any count, can be promised.
  claim result.is_safe == will_do(solera, result.goal, options.cases)

  // The harm: tables that show her a draw which was recommended, and yet misses her target.
  claim if options.cases is none and result.offer is not none { result.is_safe }
  claim if result.is_safe {
    result.cases > 0 and can_promise(solera, result.goal, result.cases)
  }

  claim if result.is_safe {
    result.outlook is some(shown)
      and shown.keeps_to(solera, result.goal.schedule, draw, options.age)
  }

  // If no year will do, the answer is for the opening year.
  found_year = first_year(solera, options, asked)
  goal = goal_from(options, asked, found_year else 0)
  offer = best_offer(solera, goal)
  pallets = whole_pallets(solera, goal, offer, options.pallet)

  // If nothing can be promised, the forecast shows how the wine ages with no yearly draw.
  cases = options.cases else pallets?.cases else offer?.most else 0
  Plan {
    goal,
    offer,
    pallets,
    cases,
    is_safe: cases > 0 and obstacle(solera, goal, cases) is none,
    outlook: outlook(solera, goal, goal.case_size * cases, options.years),
    is_waiting_useless: found_year is none,
  }
}

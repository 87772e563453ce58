// Says what can be promised, and what stands in the way of more.
import printf
import ./options { Options }
import ./pallets { Pallets }
import ./plan { Plan }
import ./promise { Goal, Obstacle, Offer, obstacle, obstacle_to_orders }
import ./schedule { Schedule }
import ./sheet { Sheet }
import ./solera { Shortage }
import ./tier_names
import ./timing { max_wait }
import ./wording { cases_a_year, litres_text }

const row_order_line = "Check the order of the rows: the youngest tier goes first, but the first tier's wine is older than the last's."

// The offer in cases and in any pallets, verdicts on other counts and on any orders, and what she
// should know before she relies on them.
pub fn recommendation(sheet: Sheet, chosen: Plan, options: Options) -> Text {
  spec first_line = headline(chosen.goal, chosen.offer, sheet.opening_year)
  claim result.starts_with(first_line)
  claim if options.pallet is some(size) {
    result.starts_with("{first_line}\n{pallet_line(size, chosen.pallets)}\n")
  }

  claim if sheet.solera.looks_upside_down() { result.contains("{row_order_line}\n") }
  claim if chosen.goal.schedule.from > 0 {
    result.contains("{rest_line(chosen.goal.schedule, sheet.opening_year)}\n")
  }

  Plan { goal, offer, .. } = chosen
  var text = ""
  add_line(edit text, headline(goal, offer, sheet.opening_year))
  if options.pallet is some(size) { add_line(edit text, pallet_line(size, chosen.pallets)) }
  for cases in counts_to_judge(offer, options.cases) {
    add_line(edit text, count_line(sheet, goal, cases))
  }

  if not goal.schedule.ordered.is_empty() { add_line(edit text, orders_line(sheet, goal)) }
  if sheet.solera.looks_upside_down() { add_line(edit text, row_order_line) }
  if goal.schedule.from > 0 {
    add_line(edit text, rest_line(goal.schedule, sheet.opening_year))
  }

  if chosen.is_waiting_useless {
    add_line(edit text, waiting_line(options.cases, sheet.opening_year))
  }

  text
}

fn add_line(edit text: Text, line: Str) { text.add("{line}\n") }

fn headline(goal: Goal, offer: Offer?, opening_year: Int) -> Text {
  claim result.starts_with("Promise up to") == (offer?.fewest == 1)
  claim result.starts_with("No cases") == (offer is none)
  claim result.contains(" from {opening_year + goal.schedule.from} for ")

  age = goal.age.text().without_trailing_zeros()
  target = "an average age of at least {age} {if goal.age == 1 { "year" } else { "years" }}"
  terms = " from {opening_year + goal.schedule.from} for {target}."
  some(Offer { fewest, most }) = offer else return "No cases can be promised{terms}"
  litres = litres_text(goal.case_size * most)
  amount = if fewest == 1 {
    "up to {cases_a_year(most)} ({litres} L)"
  } else if fewest == most {
    "exactly {cases_a_year(most)} ({litres} L)"
  } else {
    "{fewest.with_commas()} to {cases_a_year(most)} ({litres_text(goal.case_size * fewest)} to {litres} L)"
  }

  "Promise {amount}{terms}"
}

fn pallet_line(size: Int, offered: Pallets?) -> Text {
  lead_in = "In whole pallets of {size.with_noun("case")}"
  some(Pallets { count, cases }) = offered else return "{lead_in}, there is no offer."
  "{lead_in}, promise {count.with_noun("pallet")} a year ({cases.with_noun("case")})."
}

// The count just above the offer shows why she can't promise more. The one just below it shows why
// the headline doesn't say "up to". Her own count comes last, unless it's one of those.
fn counts_to_judge(offer: Offer?, own_count: Int?) -> List<Int> {
  var counts: List<Int> = [(offer?.most else 0) + 1]
  if offer is some(range) and range.fewest > 1 { counts.push(range.fewest - 1) }
  if own_count is some(cases) { counts.push_unique(cases) }
  counts
}

fn count_line(sheet: Sheet, goal: Goal, cases: Int) -> Text {
  "At {cases_a_year(cases)}, {verdict(obstacle(sheet.solera, goal, cases), sheet)}."
}

fn orders_line(sheet: Sheet, goal: Goal) -> Text {
  "With the orders alone, {verdict(obstacle_to_orders(sheet.solera, goal), sheet)}."
}

// A later promise hides the opening year from the headline, and with it that the sheet is an old
// one.
fn rest_line(schedule: Schedule, opening_year: Int) -> Text {
  bottled = if schedule.has_order_before_promise() { "only the orders" } else { "nothing" }
  "This takes the sheet to be the cellar in {opening_year}, with {bottled} bottled before {opening_year + schedule.from}."
}

// Only her own count was tried, if she gave one, so a smaller one may still be worth waiting for.
fn waiting_line(wanted: Int?, opening_year: Int) -> Text {
  outcome = if wanted is some(cases) { "allow {cases_a_year(cases)}" } else { "help" }
  "Waiting until any year up to {opening_year + max_wait} would not {outcome}."
}

fn verdict(reason: Obstacle?, sheet: Sheet) -> Text {
  found = reason else return "the target is met"
  match found {
    :shortage(shortage) => describe_shortage(shortage, sheet)
    :settles_too_young => "the wine would be too young in the long run"
    :short_in(short) =>
      "{describe_shortage(short.shortage, sheet)} in {sheet.opening_year + short.year}"
    :too_young_in(year) => "the wine bottled in {sheet.opening_year + year} would be too young"
  }
}

fn describe_shortage(shortage: Shortage, sheet: Sheet) -> Text {
  match shortage {
    :runs_dry(at) => "{tier_name(sheet, at)} would have to give more than it holds"
    :over_max_transfer(at) => "{tier_name(sheet, at)} would need more than its max_transfer"
  }
}

fn tier_name(sheet: Sheet, at: Size) -> Text {
  printf.replace_control_chars(tier_names.label(sheet.solera.tiers[at].name))
}

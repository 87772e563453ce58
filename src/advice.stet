// Says what can be promised, and what stands in the way of more.
import printf
import ./promise { Goal, Obstacle, obstacle }
import ./sheet { Sheet }
import ./solera { Litres }

// `most` is the most cases that can be promised, if any can.
pub fn recommendation(sheet: Sheet, goal: Goal, most: Int?) -> Text {
  age = goal.age.text().without_trailing_zeros()
  target = "an average age of at least {age} {if goal.age == 1 { "year" } else { "years" }}"
  headline = if most is some(cases) {
    "Promise up to {yearly(cases)} ({litres_text(goal.case_size * cases)} L) for {target}."
  } else {
    "No cases can be promised for {target}."
  }

  "{headline}\n{verdict(sheet, goal, (most else 0) + 1)}"
}

pub fn verdict(sheet: Sheet, goal: Goal, cases: Int) -> Text {
  found = obstacle(sheet.solera, goal, cases) else return "At {yearly(cases)}, the target is met.\n"
  "At {yearly(cases)}, {describe(found, sheet)}.\n"
}

fn describe(found: Obstacle, sheet: Sheet) -> Text {
  match found {
    :shortage(:runs_dry(at)) => "{tier_name(sheet, at)} would have to give more than it holds"
    :shortage(:over_max_transfer(at)) =>
      "{tier_name(sheet, at)} would need more than its max_transfer"
    :settles_too_young => "the wine would be too young in the long run"
    :too_young_in(year) => "the wine bottled in {sheet.start + year} would be too young"
  }
}

fn tier_name(sheet: Sheet, at: Size) -> Text {
  printf.replace_control_chars(sheet.solera.tiers[at].name)
}

pub fn yearly(cases: Int) -> Text { "{cases.with_noun("case", "cases")} a year" }

pub fn litres_text(litres: Litres) -> Text { litres.text().without_trailing_zeros().with_commas() }

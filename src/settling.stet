// A proof that the yearly ages do approach the settled ones, whatever wine the solera starts with.
//
// A year mixes a tier's gap from its settled age s with the younger tier's gap, in the proportions
// that would turn s into s - 1. So if every gap is within some multiple of its tier's s, that
// multiple shrinks each year. That starts once the rest and the orders are over.
import big { Nat }
import ./blend { parts_under, years_under }
import ./forecast { age, whole }
import ./long_run { denominator, numerator }
import ./schedule { Schedule }
import ./solera { Litres, Solera }

// A tier's age less its settled age, times both of their denominators.
pub spec fn gap(solera: Solera, schedule: Schedule, draw: Litres, year: Int, at: Int) -> Int {
  require at < solera.tiers.size

  age(solera, schedule, draw, year, at) * denominator(solera, draw, at)
    - numerator(solera, draw, at) * whole(solera, year)
}

// For any `span` of years that's at least the settled age, the gap is at most
//
//     settled age * (the oldest starting age + steady + 1) * span / (span + year - steady)
//
// where `steady` is the schedule's first steady year. That goes to zero as the years pass.
pub proof fn ages_approach_the_settled_ones(
  solera: Solera,
  schedule: Schedule,
  draw: Litres,
  span: Int,
  year: Int,
  at: Int,
) {
  require schedule.is_always_supplied(solera, draw), year >= schedule.steady_from()
  require span >= 1, at < solera.tiers.size
  require denominator(solera, draw, at) > 0
  require numerator(solera, draw, at) <= span * denominator(solera, draw, at)
  decreases year

  spec steady = schedule.steady_from()
  spec vintages = solera.tiers[0].wine.parts.size + steady
  spec reach = vintages * span
  spec most = reach * numerator(solera, draw, at) * whole(solera, year)
  claim -most <= gap(solera, schedule, draw, year, at) * (span + year - steady) <= most

  if at < 0 { return }
  prove solera.can_supply(schedule.due(draw, steady))
  settles_a_year_older_or_more(solera, draw, at)
  top = numerator(solera, draw, at)
  bottom = denominator(solera, draw, at)
  if year == steady {
    ages_a_year_at_a_time(solera, schedule, draw, year, at)
    first_gap(
      age(solera, schedule, draw, year, at),
      whole(solera, year),
      top,
      bottom,
      vintages,
      span,
    )
    return
  }

  received = solera.receives(draw, at).units
  younger_top = numerator(solera, draw, at - 1)

  // The younger tier settles no older, so the same span serves for it.
  prove younger_top <= span * denominator(solera, draw, at - 1)
  ages_approach_the_settled_ones(solera, schedule, draw, span, year - 1, at)
  ages_approach_the_settled_ones(solera, schedule, draw, span, year - 1, at - 1)

  scale = solera.scale.value()
  kept = scale - solera.replaced(draw, at)
  added = solera.replaced(draw, at) * received
  a_year_mixes_the_gaps(solera, schedule, draw, year - 1, at)
  before = reach * whole(solera, year - 1)
  next_gap(
    gap(solera, schedule, draw, year - 1, at),
    gap(solera, schedule, draw, year - 1, at - 1),
    top,
    younger_top,
    kept,
    added,
    before,
    span + year - steady - 1,
  )
  shrinks(
    gap(solera, schedule, draw, year, at),
    top,
    bottom,
    scale * before,
    span + year - steady - 1,
  )
}

proof fn a_year_mixes_the_gaps(
  solera: Solera,
  schedule: Schedule,
  draw: Litres,
  year: Int,
  at: Int,
) {
  require year >= schedule.steady_from(), 0 <= at < solera.tiers.size

  spec scale = solera.scale.value()
  spec kept = scale - solera.replaced(draw, at)
  spec added = solera.replaced(draw, at) * solera.receives(draw, at).units
  claim kept * numerator(solera, draw, at) + added * numerator(solera, draw, at - 1)
    == scale * (numerator(solera, draw, at) - denominator(solera, draw, at))
  claim gap(solera, schedule, draw, year + 1, at)
    == kept * gap(solera, schedule, draw, year, at)
      + added * gap(solera, schedule, draw, year, at - 1)
}

proof fn settles_a_year_older_or_more(solera: Solera, draw: Litres, at: Int) {
  require solera.can_supply(draw), at < solera.tiers.size
  decreases at + 1
  claim numerator(solera, draw, at) >= 0 and denominator(solera, draw, at) >= 0
  claim if at >= 0 { numerator(solera, draw, at) >= denominator(solera, draw, at) }

  if at >= 0 { settles_a_year_older_or_more(solera, draw, at - 1) }
}

proof fn ages_a_year_at_a_time(
  solera: Solera,
  schedule: Schedule,
  draw: Litres,
  year: Int,
  at: Int,
) {
  require year >= 0, schedule.is_supplied(solera, draw, year), at < solera.tiers.size
  decreases year

  spec vintages = solera.tiers[0].wine.parts.size + year
  claim 0 <= age(solera, schedule, draw, year, at) <= vintages * whole(solera, year)

  if at < 0 { return }
  if year == 0 {
    wine = solera.tiers[at].wine
    no_wine_is_older_than_its_vintages(wine.parts, wine.parts.size)
    return
  }

  ages_a_year_at_a_time(solera, schedule, draw, year - 1, at)
  ages_a_year_at_a_time(solera, schedule, draw, year - 1, at - 1)
  due = schedule.due(draw, year - 1)
  solera.drawing_more_replaces_more(due, due, at)
}

proof fn no_wine_is_older_than_its_vintages(parts: [Nat], age: Int) {
  require 0 <= age <= parts.size
  claim 0 <= parts_under(parts, age)
    and 0 <= years_under(parts, age) <= age * parts_under(parts, age)

  if age > 0 { no_wine_is_older_than_its_vintages(parts, age - 1) }
}

// The rest is arithmetic, with the settled age as `top / bottom`.
proof fn first_gap(total: Int, whole: Int, top: Int, bottom: Int, size: Int, span: Int) {
  require 0 <= total <= size * whole, whole > 0, 0 < bottom <= top, size >= 1, span >= 1

  spec most = size * span * top * whole
  claim -most <= (total * bottom - top * whole) * span <= most
}

proof fn next_gap(
  own: Int,
  younger: Int,
  top: Int,
  younger_top: Int,
  kept: Int,
  added: Int,
  reach: Int,
  time: Int,
) {
  require kept >= 0, added >= 0
  require -reach * top <= own * time <= reach * top
  require -reach * younger_top <= younger * time <= reach * younger_top

  spec most = reach * (kept * top + added * younger_top)
  claim -most <= (kept * own + added * younger) * time <= most
}

proof fn shrinks(gap: Int, top: Int, bottom: Int, reach: Int, time: Int) {
  require reach >= 0, time >= 1, top <= (time + 1) * bottom
  require -reach * (top - bottom) <= gap * time <= reach * (top - bottom)
  claim -reach * top <= gap * (time + 1) <= reach * top
}

// Follows every vintage through the solera, year by year. Year 0 is the opening year, and each
// year's blends are taken just before its bottling, so the oldest tier's is what's in the bottle.
// Beside a schedule, `draw` is the yearly draw, from which the schedule gives each year's own.
import ./blend { Blend }
import ./fraction { Fraction }
import ./schedule { Schedule }
import ./solera { Litres, Solera }

// The denominator of every fraction and age in a year.
pub spec fn whole(solera: Solera, year: Int) -> Int {
  claim result > 0

  if year <= 0 {
    solera.tiers[0].wine.whole.value()
  } else {
    solera.scale.value() * whole(solera, year - 1)
  }
}

// A tier's average age, times `whole`. If a draw replaces the share p of the tier, then
//
//     next year's age = (1 - p) * its age + p * the younger tier's age + 1
//
// Position -1 stands for the new wine.
pub spec fn age(solera: Solera, schedule: Schedule, draw: Litres, year: Int, at: Int) -> Int {
  require at < solera.tiers.size
  decreases year

  if at < 0 { return 0 }
  if year <= 0 { return solera.tiers[at].wine.total_age() }
  own = age(solera, schedule, draw, year - 1, at)
  younger = age(solera, schedule, draw, year - 1, at - 1)
  mixed_age(solera, schedule.due(draw, year - 1), at, own, younger) + whole(solera, year)
}

// A tier's age once it's topped up, times the solera's scale.
pub spec fn mixed_age(solera: Solera, draw: Litres, at: Int, own: Int, younger: Int) -> Int {
  require 0 <= at < solera.tiers.size

  (solera.scale.value() - solera.replaced(draw, at)) * own + solera.replaced(draw, at) * younger
}

// A vintage's fraction of a tier, times `whole`. Vintages are numbered like the years, so -1 is the
// year before the opening year. Position -1 stands for the new wine, which is all of that year.
pub spec fn parts(
  solera: Solera,
  schedule: Schedule,
  draw: Litres,
  year: Int,
  at: Int,
  vintage: Int,
) -> Int {
  require year >= 0, at < solera.tiers.size
  decreases year
  claim if vintage > year { result == 0 }

  if at < 0 {
    return if vintage == year { whole(solera, year) } else { 0 }
  }

  if year == 0 {
    return solera.tiers[at].wine.parts.get(-vintage)?.value() else 0
  }

  replaced = solera.replaced(schedule.due(draw, year - 1), at)
  (solera.scale.value() - replaced) * parts(solera, schedule, draw, year - 1, at, vintage)
    + replaced * parts(solera, schedule, draw, year - 1, at - 1, vintage)
}

// No litre of a vintage appears or vanishes. A tier has what it had, less that vintage's share of
// what evaporated and what it gave, plus its share of what arrived from the younger tier.
pub proof fn each_vintage_is_accounted_for(
  solera: Solera,
  schedule: Schedule,
  draw: Litres,
  year: Int,
  at: Int,
  vintage: Int,
) {
  require year >= 0, 0 <= at < solera.tiers.size

  spec tier = solera.tiers[at]
  spec due = schedule.due(draw, year)
  spec own = parts(solera, schedule, draw, year, at, vintage)
  spec left = (tier.volume - tier.loss - solera.gives(due, at)).units * own
  spec arrived =
    solera.receives(due, at).units * parts(solera, schedule, draw, year, at - 1, vintage)
  claim tier.volume.units * parts(solera, schedule, draw, year + 1, at, vintage)
      * whole(solera, year)
    == (left + arrived) * whole(solera, year + 1)
}

pub spec fn are_ages_in(
  ages: [Fraction],
  solera: Solera,
  schedule: Schedule,
  draw: Litres,
  year: Int,
) -> Bool {
  ages.size == solera.tiers.size and every at in 0..ages.size {
    ages[at].numerator.value() == age(solera, schedule, draw, year, at)
      and ages[at].denominator.value() == whole(solera, year)
  }
}

spec fn are_blends_in(
  blends: [Blend],
  solera: Solera,
  schedule: Schedule,
  draw: Litres,
  year: Int,
) -> Bool {
  year >= 0
    and blends.size == solera.tiers.size
    and every at in 0..blends.size { is_blend_in(blends[at], solera, schedule, draw, year, at) }
}

spec fn is_blend_in(
  blend: Blend,
  solera: Solera,
  schedule: Schedule,
  draw: Litres,
  year: Int,
  at: Int,
) -> Bool {
  require year >= 0, at < solera.tiers.size

  blend.total_age() == age(solera, schedule, draw, year, at)
    and blend.whole.value() == whole(solera, year)
    and blend.parts.size == solera.tiers[0].wine.parts.size + year
    and has_vintages_of(blend, solera, schedule, draw, year, at)
}

spec fn has_vintages_of(
  blend: Blend,
  solera: Solera,
  schedule: Schedule,
  draw: Litres,
  year: Int,
  at: Int,
) -> Bool {
  require year >= 0, at < solera.tiers.size

  every years_old in 0..blend.parts.size {
    blend.parts[years_old].value() == parts(solera, schedule, draw, year, at, year - years_old)
  }
}

pub data Forecast {
  ages: List<List<Fraction>>,  // by year, and then by tier
  last_blends: List<Blend>,    // by tier
}

// The last year has each vintage's exact fraction, and the ages that come from following the
// vintages are those of the recurrence.
pub spec fn is_forecast(
  future: Forecast,
  solera: Solera,
  schedule: Schedule,
  draw: Litres,
  years: Int,
) -> Bool {
  future.ages.size == years
    and (every year in 0..years { are_ages_in(future.ages[year], solera, schedule, draw, year) })
    and are_blends_in(future.last_blends, solera, schedule, draw, years - 1)
}

pub fn forecast(solera: Solera, schedule: Schedule, draw: Litres, years: Int) -> Forecast {
  require years >= 1
  proved require schedule.is_supplied(solera, draw, years)
  claim is_forecast(result, solera, schedule, draw, years)

  var blends = solera.tiers.map(tier => tier.wine)
  var ages: List<List<Fraction>> = [average_ages(blends)]
  for year in 1..years {
    invariant ages.size == year
      and every past in 0..year { are_ages_in(ages[past], solera, schedule, draw, past) }

    blends = a_year_later(blends, solera, schedule, draw, year - 1)
    ages.push(average_ages(blends))
  }

  Forecast { ages, last_blends: blends }
}

// A tier gives its wine before it's topped up itself, so every mix reads the old blends.
fn a_year_later(
  blends: [Blend],
  solera: Solera,
  schedule: Schedule,
  draw: Litres,
  year: Int,
) -> List<Blend> {
  proved require solera.can_supply(schedule.due(draw, year))
  proved require are_blends_in(blends, solera, schedule, draw, year)
  claim are_blends_in(result, solera, schedule, draw, year + 1)

  new_wine = blends[0].new_wine()
  var later = List<Blend>()
  for at, blend in blends {
    // The tiers that are done have next year's vintages and ages.
    invariant every i in 0..at { is_blend_in(later[i], solera, schedule, draw, year + 1, i) }

    turnover = solera.turnover(schedule.draw_in(draw, year), at)
    source = if at == 0 { new_wine } else { blends[at - 1] }
    prove is_blend_in(blend, solera, schedule, draw, year, at)
      and is_blend_in(source, solera, schedule, draw, year, at - 1)
    next = blend.mixed(turnover.kept, source, turnover.added).aged()
    prove next.whole.value() == whole(solera, year + 1)
    prove next.total_age() == age(solera, schedule, draw, year + 1, at)
    prove has_vintages_of(next, solera, schedule, draw, year + 1, at)
    later.push(next)
  }

  later
}

fn average_ages(blends: [Blend]) -> List<Fraction> {
  claim result.size == blends.size and every at in 0..blends.size {
    result[at].numerator.value() == blends[at].total_age()
      and result[at].denominator == blends[at].whole
  }

  blends.map(blend => blend.average_age())
}

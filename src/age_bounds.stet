// Judges a whole range of draws at once, by a floor or a ceiling on the ages that they could reach.
//
// A smaller draw doesn't always leave older wine: if an earlier tier holds older wine than a later
// one, drawing more brings that wine to the bottle sooner. So each year, each tier is given
// whichever end of the range makes it older for the ceiling, or younger for the floor. For a range
// of one draw, both are the age itself.
import big { Nat }
import ./forecast { age, mixed_age, whole }
import ./fraction { Fraction, Years }
import ./schedule { Schedule }
import ./solera { Litres, Solera }

// Whether the wine that's bottled in this year has the target age or more. A year that rests has
// none to judge.
pub spec fn is_old_enough_in(
  solera: Solera,
  schedule: Schedule,
  draw: Litres,
  target: Years,
  year: Int,
) -> Bool {
  schedule.due(draw, year) == 0
    or 100 * age(solera, schedule, draw, year, solera.tiers.size - 1)
      >= target.units * whole(solera, year)
}

// Whether it has in each of the first `years` years.
pub spec fn stays_old_enough(
  solera: Solera,
  schedule: Schedule,
  draw: Litres,
  target: Years,
  years: Int,
) -> Bool {
  every year in 0..years { is_old_enough_in(solera, schedule, draw, target, year) }
}

// Finds a year in which every draw from `least` to `most` bottles wine that's too young. For a
// single draw, it finds the first such year whenever there is one.
pub fn too_young_year(
  solera: Solera,
  schedule: Schedule,
  least: Litres,
  most: Litres,
  target: Years,
  years: Int,
) -> Int? {
  require target >= 0, 0 < least <= most or 0 == least == most
  proved require schedule.is_supplied(solera, least, years)
  proved require schedule.is_supplied(solera, most, years)
  claim if result is some(year) {
    0 <= year < years and every draw: Litres {
      if least <= draw <= most { not is_old_enough_in(solera, schedule, draw, target, year) }
    }
  }

  claim if least == most {
    stays_old_enough(solera, schedule, least, target, result else years)
  }

  ceiling = Bound { side: :ceiling, schedule, least, most }
  found = first_year_below(solera, ceiling, target, years)
  prove every year in 0..(found else years) {
    if least == most { is_old_enough_in(solera, schedule, least, target, year) }
  } by {
    bound_of_one_draw(solera, ceiling, year, solera.oldest())
  }

  year = try found
  prove every draw: Litres {
    if least <= draw <= most { not is_old_enough_in(solera, schedule, draw, target, year) }
  } by {
    bound_holds(solera, ceiling, draw, year, solera.oldest())
  }

  year
}

// If this is true, every draw from `least` to `most` bottles wine that's old enough in all these
// years. For a single draw, it's true whenever that's so.
pub fn is_surely_old_enough(
  solera: Solera,
  schedule: Schedule,
  least: Litres,
  most: Litres,
  target: Years,
  years: Int,
) -> Bool {
  require target >= 0, 0 < least <= most or 0 == least == most
  proved require schedule.is_supplied(solera, least, years)
  proved require schedule.is_supplied(solera, most, years)
  claim every draw: Litres {
    if result and least <= draw <= most { stays_old_enough(solera, schedule, draw, target, years) }
  }

  claim if least == most {
    result == stays_old_enough(solera, schedule, least, target, years)
  }

  floor = Bound { side: :floor, schedule, least, most }
  if first_year_below(solera, floor, target, years) is some(year) {
    prove if least == most { not is_old_enough_in(solera, schedule, least, target, year) } by {
      bound_of_one_draw(solera, floor, year, solera.oldest())
    }

    return false
  }

  prove every draw: Litres {
    if least <= draw <= most { stays_old_enough(solera, schedule, draw, target, years) }
  } by {
    prove every year in 0..years { is_old_enough_in(solera, schedule, draw, target, year) } by {
      bound_holds(solera, floor, draw, year, solera.oldest())
    }
  }

  true
}

type Side = floor | ceiling

// A bound on the ages, for all the yearly draws from `least` to `most`. The same years have to
// rest for all of them.
data Bound { side: Side, schedule: Schedule, least: Litres, most: Litres }

// The end of the range that takes a tier's age furthest toward this bound.
fn Bound.draw(self, is_source_older: Bool) -> Litres {
  if is_source_older == (@side is :ceiling) { @most } else { @least }
}

spec fn Bound.is_supplied(self, solera: Solera, years: Int) -> Bool {
  @schedule.is_supplied(solera, @least, years) and @schedule.is_supplied(solera, @most, years)
}

// The bound on a tier's age, times `whole`.
spec fn age_bound(solera: Solera, bound: Bound, year: Int, at: Int) -> Int {
  require at < solera.tiers.size
  decreases year

  if at < 0 { return 0 }
  if year <= 0 { return solera.tiers[at].wine.total_age() }
  own = age_bound(solera, bound, year - 1, at)
  younger = age_bound(solera, bound, year - 1, at - 1)
  due = bound.schedule.due(bound.draw(younger > own), year - 1)
  mixed_age(solera, due, at, own, younger) + whole(solera, year)
}

spec fn are_bounds_in(bounds: [Nat], solera: Solera, bound: Bound, year: Int) -> Bool {
  bounds.size == solera.tiers.size
    and every at in 0..bounds.size { bounds[at].value() == age_bound(solera, bound, year, at) }
}

spec fn is_below_in(solera: Solera, bound: Bound, target: Years, year: Int) -> Bool {
  bound.schedule.due(bound.least, year) != 0
    and 100 * age_bound(solera, bound, year, solera.tiers.size - 1)
      < target.units * whole(solera, year)
}

// The first year in which the bound on the bottled wine is below the target.
fn first_year_below(solera: Solera, bound: Bound, target: Years, years: Int) -> Int? {
  require target >= 0
  proved require bound.is_supplied(solera, years)
  claim if result is some(year) {
    0 <= year < years and is_below_in(solera, bound, target, year)
  }

  claim every year in 0..(result else years) { not is_below_in(solera, bound, target, year) }

  var bounds = solera.tiers.map(tier => tier.wine.average_age().numerator)
  var denominator = solera.tiers[0].wine.whole
  for year in 0..years {
    // `bounds` are this year's bounds, over `denominator`.
    invariant are_bounds_in(bounds, solera, bound, year)
    invariant denominator.value() == whole(solera, year)

    is_resting = bound.schedule.draw_in(bound.least, year) == 0
    bottled = Fraction(bounds[solera.oldest()], copy denominator)
    if not is_resting and not bottled.is_at_least(target) { return year }
    denominator = solera.scale.mul(denominator)
    bounds = a_year_later(bounds, solera, bound, denominator, year)
  }

  none
}

// `one_year` is the later year's denominator.
fn a_year_later(
  bounds: [Nat],
  solera: Solera,
  bound: Bound,
  one_year: Nat,
  year: Int,
) -> List<Nat> {
  proved require bound.is_supplied(solera, year + 1)
  proved require year >= 0 and are_bounds_in(bounds, solera, bound, year)
  proved require one_year.value() == whole(solera, year + 1)
  claim are_bounds_in(result, solera, bound, year + 1)

  var later = List<Nat>()
  for at, own in bounds {
    invariant later.size == at
    invariant every i in 0..at { later[i].value() == age_bound(solera, bound, year + 1, i) }

    younger = if at == 0 { Nat.zero() } else { bounds[at - 1] }
    prove younger.value() == age_bound(solera, bound, year, at - 1)
    due = bound.schedule.draw_in(bound.draw(younger.compare(own) > 0), year)
    turnover = solera.turnover(due, at)
    next = turnover.kept.mul(own).add(turnover.added.mul(younger)).add(one_year)
    later.push(next)
  }

  later
}

proof fn bound_of_one_draw(solera: Solera, bound: Bound, year: Int, at: Int) {
  require bound.least == bound.most, at < solera.tiers.size
  decreases year
  claim age_bound(solera, bound, year, at) == age(solera, bound.schedule, bound.least, year, at)

  if year > 0 and at >= 0 {
    bound_of_one_draw(solera, bound, year - 1, at)
    bound_of_one_draw(solera, bound, year - 1, at - 1)
  }
}

spec fn Side.holds(self, bound: Int, age: Int) -> Bool {
  match self {
    :floor => bound <= age
    :ceiling => age <= bound
  }
}

proof fn bound_holds(solera: Solera, bound: Bound, draw: Litres, year: Int, at: Int) {
  require 0 <= bound.least <= draw <= bound.most, bound.is_supplied(solera, year)
  require at < solera.tiers.size
  decreases year
  claim bound.side.holds(
    age_bound(solera, bound, year, at),
    age(solera, bound.schedule, draw, year, at),
  )

  if year > 0 and at >= 0 {
    bound_holds(solera, bound, draw, year - 1, at)
    bound_holds(solera, bound, draw, year - 1, at - 1)
    own = age_bound(solera, bound, year - 1, at)
    younger = age_bound(solera, bound, year - 1, at - 1)
    own_age = age(solera, bound.schedule, draw, year - 1, at)
    younger_age = age(solera, bound.schedule, draw, year - 1, at - 1)
    due = bound.schedule.due(draw, year - 1)
    solera.drawing_more_replaces_more(bound.schedule.due(bound.least, year - 1), due, at)
    solera.drawing_more_replaces_more(due, bound.schedule.due(bound.most, year - 1), at)

    // The wine that stays is within its bound, and so is the wine that arrives.
    mixed_bounds = mixed_age(solera, due, at, own, younger)
    prove bound.side.holds(mixed_bounds, mixed_age(solera, due, at, own_age, younger_age))

    // A mix of the two bounds is oldest at one end of the range, and youngest at the other.
    end = bound.schedule.due(bound.draw(younger > own), year - 1)
    furthest = mixed_age(solera, end, at, own, younger)
    prove bound.side.holds(furthest, mixed_bounds)
  }
}

// Judges a whole range of draws at once, by a ceiling on the ages that any of them could reach.
//
// A smaller draw doesn't always leave older wine: if an earlier tier holds older wine than a later
// one, drawing more brings that wine to the bottle sooner. So each year, each tier is given
// whichever end of the range makes it older. For a range of one draw, the ceiling is the age
// itself.
import big { Nat }
import ./forecast { age, mixed_age, whole }
import ./fraction { Fraction, Years }
import ./solera { Litres, Solera }

// Whether the wine that's bottled in this year has the target age or more.
pub spec fn is_old_enough_in(solera: Solera, draw: Litres, target: Years, year: Int) -> Bool {
  100 * age(solera, draw, year, solera.tiers.size - 1) >= target.units * whole(solera, year)
}

spec fn ceiling(solera: Solera, least: Litres, most: Litres, year: Int, at: Int) -> Int {
  require at < solera.tiers.size
  decreases year

  if at < 0 { return 0 }
  if year <= 0 { return solera.tiers[at].wine.total_age() }
  own = ceiling(solera, least, most, year - 1, at)
  younger = ceiling(solera, least, most, year - 1, at - 1)
  mixed_age(solera, if younger > own { most } else { least }, at, own, younger)
    + whole(solera, year)
}

spec fn are_ceilings_in(
  ceilings: [Nat],
  solera: Solera,
  least: Litres,
  most: Litres,
  year: Int,
) -> Bool {
  ceilings.size == solera.tiers.size and every at in 0..ceilings.size {
    ceilings[at].value() == ceiling(solera, least, most, year, at)
  }
}

// Finds a year in which every draw from `least` to `most` bottles wine that's too young. For a
// single draw, it finds the first such year whenever there is one.
pub fn too_young_year(
  solera: Solera,
  least: Litres,
  most: Litres,
  target: Years,
  years: Int,
) -> Int? {
  require target >= 0, least <= most
  proved require solera.can_supply(least) and solera.can_supply(most)
  claim if result is some(year) {
    0 <= year < years and every draw: Litres {
      if least <= draw <= most { not is_old_enough_in(solera, draw, target, year) }
    }
  }

  claim if least == most {
    every year in 0..(result else years) { is_old_enough_in(solera, least, target, year) }
  }

  var ceilings = solera.tiers.map(tier => tier.wine.average_age().numerator)
  var denominator = solera.tiers[0].wine.whole
  for year in 0..years {
    invariant are_ceilings_in(ceilings, solera, least, most, year)
    invariant denominator.value() == whole(solera, year)
    invariant if least == most {
      every past in 0..year { is_old_enough_in(solera, least, target, past) }
    }

    if not Fraction(ceilings[solera.oldest()], copy denominator).is_at_least(target) {
      prove every draw: Litres {
        if least <= draw <= most { not is_old_enough_in(solera, draw, target, year) }
      } by {
        no_age_is_above_the_ceiling(solera, least, most, draw, year, solera.oldest())
      }

      return year
    }

    proof ceiling_of_one_draw(solera, least, year, solera.oldest())
    denominator = solera.scale.mul(denominator)
    ceilings = a_year_later(ceilings, solera, least, most, denominator, proof_only(year))
  }

  none
}

// `one_year` is the later year's denominator.
fn a_year_later(
  ceilings: [Nat],
  solera: Solera,
  least: Litres,
  most: Litres,
  one_year: Nat,
  year: ProofOnly<Int>,
) -> List<Nat> {
  proved require solera.can_supply(least) and solera.can_supply(most)
  proved require year >= 0 and are_ceilings_in(ceilings, solera, least, most, year)
  proved require one_year.value() == whole(solera, year + 1)
  claim are_ceilings_in(result, solera, least, most, year + 1)

  var later = List<Nat>()
  for at, own in ceilings {
    invariant later.size == at
    invariant every i in 0..at {
      later[i].value() == ceiling(solera, least, most, year + 1, i)
    }

    younger = if at == 0 { Nat.zero() } else { ceilings[at - 1] }
    prove younger.value() == ceiling(solera, least, most, year, at - 1)
    turnover = solera.turnover(if younger.compare(own) > 0 { most } else { least }, at)
    next = turnover.kept.mul(own).add(turnover.added.mul(younger)).add(one_year)
    later.push(next)
  }

  later
}

proof fn ceiling_of_one_draw(solera: Solera, draw: Litres, year: Int, at: Int) {
  require at < solera.tiers.size
  decreases year
  claim ceiling(solera, draw, draw, year, at) == age(solera, draw, year, at)

  if year > 0 and at >= 0 {
    ceiling_of_one_draw(solera, draw, year - 1, at)
    ceiling_of_one_draw(solera, draw, year - 1, at - 1)
  }
}

proof fn no_age_is_above_the_ceiling(
  solera: Solera,
  least: Litres,
  most: Litres,
  draw: Litres,
  year: Int,
  at: Int,
) {
  require 0 <= least <= draw <= most, solera.can_supply(most), at < solera.tiers.size
  decreases year
  claim age(solera, draw, year, at) <= ceiling(solera, least, most, year, at)

  if year > 0 and at >= 0 {
    no_age_is_above_the_ceiling(solera, least, most, draw, year - 1, at)
    no_age_is_above_the_ceiling(solera, least, most, draw, year - 1, at - 1)
    solera.drawing_more_replaces_more(least, draw, at)
    solera.drawing_more_replaces_more(draw, most, at)
    own = ceiling(solera, least, most, year - 1, at)
    younger = ceiling(solera, least, most, year - 1, at - 1)
    replaced = solera.replaced(draw, at)

    // The wine that stays is no older than its ceiling.
    mul_monotonic(age(solera, draw, year - 1, at), own, solera.scale.value() - replaced)

    // Nor is the wine that arrives.
    mul_monotonic(age(solera, draw, year - 1, at - 1), younger, replaced)

    // A mix of the two ceilings is oldest at one end of the range.
    if younger > own {
      mul_monotonic(replaced, solera.replaced(most, at), younger - own)
    } else {
      mul_monotonic(solera.replaced(least, at), replaced, own - younger)
    }
  }
}

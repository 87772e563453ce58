// The age that each tier settles toward.
//
// An age that the recurrence leaves unchanged has age = (1 - p) * age + p * younger + 1, which
// gives age = younger + 1/p. So each tier adds its volume divided by what it receives in a year,
// whatever wine the solera started with.
import ./forecast { mixed_age }
import ./fraction { Fraction, Years, natural }
import ./solera { Litres, Solera }

// The sum of volume / received over the tiers up to `at` is `numerator / denominator`.
pub spec fn numerator(solera: Solera, draw: Litres, at: Int) -> Int {
  require at < solera.tiers.size
  decreases at + 1

  if at < 0 { return 0 }
  numerator(solera, draw, at - 1) * solera.receives(draw, at).units
    + solera.tiers[at].volume.units * denominator(solera, draw, at - 1)
}

pub spec fn denominator(solera: Solera, draw: Litres, at: Int) -> Int {
  require at < solera.tiers.size
  decreases at + 1
  claim if draw > 0 { result > 0 }

  if at < 0 {
    1
  } else {
    denominator(solera, draw, at - 1) * solera.receives(draw, at).units
  }
}

// Whether the bottled wine settles at the target age or above it.
pub spec fn settles_old_enough(solera: Solera, draw: Litres, target: Years) -> Bool {
  oldest = solera.tiers.size - 1
  100 * numerator(solera, draw, oldest) >= target.units * denominator(solera, draw, oldest)
}

pub spec fn is_settled_age(settled: Fraction?, solera: Solera, draw: Litres, at: Int) -> Bool {
  require at < solera.tiers.size

  age = settled else return denominator(solera, draw, at) == 0
  age.numerator.value() == numerator(solera, draw, at)
    and age.denominator.value() == denominator(solera, draw, at)
}

// Returns none for a tier that receives no wine, since it goes on aging forever.
pub fn settled_age(solera: Solera, draw: Litres, at: Size) -> Fraction? {
  require at < solera.tiers.size
  proved require solera.can_supply(draw)
  claim is_settled_age(result, solera, draw, at)

  var top = natural(0), bottom = natural(1)
  for tier in 0..at + 1 {
    invariant top.value() == numerator(solera, draw, tier - 1)
    invariant bottom.value() == denominator(solera, draw, tier - 1)

    received = natural(solera.transfer(draw, tier).received.units)
    top = top.mul(received).add(natural(solera.tiers[tier].volume.units).mul(bottom))
    bottom = bottom.mul(received)
  }

  if bottom.is_zero() { none } else { Fraction(top, bottom) }
}

// Once the younger tier has settled, a year leaves a tier's age unchanged if it's the settled age,
// and changes any other. Both ages are counted in `unit`ths of a year.
pub proof fn solves_the_recurrence(
  solera: Solera,
  draw: Litres,
  at: Int,
  own: Int,
  younger: Int,
  unit: Int,
) {
  require 0 <= at < solera.tiers.size, denominator(solera, draw, at) != 0
  require younger * denominator(solera, draw, at - 1) == numerator(solera, draw, at - 1) * unit

  spec scale = solera.scale.value()
  spec is_unchanged = mixed_age(solera, draw, at, own, younger) + scale * unit == scale * own
  claim is_unchanged == (own * denominator(solera, draw, at) == numerator(solera, draw, at) * unit)

  volume = solera.tiers[at].volume.units
  gap = solera.receives(draw, at).units * (own - younger) - volume * unit
  prove (scale * own - mixed_age(solera, draw, at, own, younger) - scale * unit) * volume
    == scale * gap
  prove own * denominator(solera, draw, at) - numerator(solera, draw, at) * unit
    == denominator(solera, draw, at - 1) * gap
  prove is_unchanged == (gap == 0)
}

proof fn drawing_more_settles_no_older(solera: Solera, less: Litres, more: Litres, at: Int) {
  require 0 < less <= more, at < solera.tiers.size
  decreases at + 1
  claim numerator(solera, more, at) * denominator(solera, less, at)
    <= numerator(solera, less, at) * denominator(solera, more, at)

  if at >= 0 {
    drawing_more_settles_no_older(solera, less, more, at - 1)
    slow = solera.receives(less, at).units
    fast = solera.receives(more, at).units

    // The younger tiers settle no older.
    mul_monotonic(
      numerator(solera, more, at - 1) * denominator(solera, less, at - 1),
      numerator(solera, less, at - 1) * denominator(solera, more, at - 1),
      slow * fast,
    )

    // Nor does this tier add more to their age.
    mul_monotonic(
      slow,
      fast,
      solera.tiers[at].volume.units * denominator(solera, less, at - 1)
        * denominator(solera, more, at - 1),
    )
  }
}

pub proof fn drawing_less_keeps_the_target(
  solera: Solera,
  less: Litres,
  more: Litres,
  target: Years,
) {
  require 0 < less <= more, settles_old_enough(solera, more, target)
  claim settles_old_enough(solera, less, target)

  drawing_more_settles_no_older(solera, less, more, solera.tiers.size - 1)
}

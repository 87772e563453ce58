// The tiers, and the wine that moves between them.
//
// Once a year, after evaporation, the draw is bottled from the oldest tier. Then each tier, oldest
// first, is topped up from the next younger one, and the youngest is topped up with new wine.
import big { Nat }
import ./blend { Blend }
import ./fraction { natural, quotient }

// Six places hold any evaporation exactly, as a volume and a percentage have two places each.
pub type Litres = Decimal(6)

// This keeps sums of volumes far from overflow.
pub const max_volume: Litres = 1_000_000_000

pub data Tier {
  name: Text,  // escaped, so print it by `tier_names.label`
  volume: Litres,
  loss: Litres,           // to evaporation, each year
  max_transfer: Litres?,  // the most that it may receive in a year
  wine: Blend,            // in the opening year, before any bottling
} where 0 <= loss < volume <= max_volume

// The tiers run from the youngest to the oldest. `scale` is a common multiple of their volumes, so
// any transfer is a whole number of `scale`ths of its tier, and all tiers can share one
// denominator.
pub type Solera { pub readonly tiers: List<Tier>, pub readonly scale: Nat }
  claim @tiers.size > 0 and are_counted_alike(@tiers)
  claim @scale.value() > 0 and every tier in @tiers { @scale.value() % tier.volume.units == 0 }

pub spec fn are_counted_alike(tiers: [Tier]) -> Bool {
  every tier in tiers {
    tier.wine.whole.value() == tiers[0].wine.whole.value()
      and tier.wine.parts.size == tiers[0].wine.parts.size
  }
}

// Why a draw can't be made, with the position of the tier.
pub type Shortage = runs_dry(Size) | over_max_transfer(Size)

pub fn Solera.new(take tiers: List<Tier>) -> Solera {
  proved require tiers.size > 0 and are_counted_alike(tiers)
  claim result.tiers == tiers

  var scale = natural(1)
  for tier in tiers {
    scale = scale.mul(natural(missing_factor(scale, tier.volume.units)))
  }

  Solera { tiers, scale }
}

// The least factor that makes `number` a multiple of `divisor`.
fn missing_factor(number: Nat, divisor: Int) -> Int {
  require divisor > 0
  claim result > 0 and number.value() * result % divisor == 0

  division = number.div_rem(natural(divisor)) else panic("the divisor is positive")
  remainder = Int(division.remainder.to_u64() else panic("a remainder is less than its divisor"))
  common = divisor.gcd(remainder)
  divisor / common
}

// The position of the tier that's bottled from.
pub fn Solera.oldest(self) -> Size { @tiers.size - 1 }

// Whether the first tier's exact average age is greater than the last's, in the opening year.
pub fn Solera.looks_upside_down(self) -> Bool {
  spec first = @tiers[0].wine
  spec last = @tiers[@tiers.size - 1].wine
  claim result == (first.total_age() * last.whole.value() > last.total_age() * first.whole.value())

  @tiers[0].wine.average_age().is_above(@tiers[@oldest()].wine.average_age())
}

// A tier makes up for the draw, for its own evaporation, and for that of every older tier.
pub spec fn Solera.receives(self, draw: Litres, at: Int) -> Litres {
  require 0 <= at <= @tiers.size
  decreases @tiers.size - at
  claim result >= draw

  if at == @tiers.size { draw } else { @tiers[at].loss + @receives(draw, at + 1) }
}

// What a tier gives to the next one, or to the bottles.
pub spec fn Solera.gives(self, draw: Litres, at: Int) -> Litres {
  require 0 <= at < @tiers.size

  @receives(draw, at + 1)
}

// No tier gives more than it holds after evaporation, or receives more than it may.
pub spec fn Solera.can_supply(self, draw: Litres) -> Bool {
  draw >= 0 and every at in 0..@tiers.size { @tier_can_supply(draw, at) }
}

pub spec fn Solera.tier_can_supply(self, draw: Litres, at: Int) -> Bool {
  require 0 <= at < @tiers.size

  tier = @tiers[at]
  @gives(draw, at) <= tier.volume - tier.loss
    and if tier.max_transfer is some(most) { @receives(draw, at) <= most } else { true }
}

// The tier really is short in this way, and no older one is short at all.
pub spec fn Solera.is_oldest_shortage(self, draw: Litres, found: Shortage) -> Bool {
  at = match found {
    :runs_dry(at) | :over_max_transfer(at) => at
  }

  if at >= @tiers.size { return false }
  tier = @tiers[at]
  (every older in at + 1..@tiers.size { @tier_can_supply(draw, older) }) and match found {
    :runs_dry(_) => @gives(draw, at) > tier.volume - tier.loss
    :over_max_transfer(_) => tier.max_transfer is some(most) and @receives(draw, at) > most
  }
}

// Finds the oldest tier that can't keep up with this yearly draw.
pub fn Solera.shortage(self, draw: Litres) -> Shortage? {
  require draw >= 0
  claim (result is none) == @can_supply(draw)
  claim if result is some(found) { @is_oldest_shortage(draw, found) }

  var needed = draw
  for at in reverse 0..@tiers.size {
    invariant needed == @receives(draw, at)

    tier = @tiers[at]
    if needed > tier.volume - tier.loss { return :runs_dry(at) }
    needed += tier.loss
    if tier.max_transfer is some(most) and needed > most { return :over_max_transfer(at) }
  }

  none
}

// What leaves and enters one tier in a year.
pub data Transfer { given: Litres, received: Litres }

pub fn Solera.transfer(self, draw: Litres, at: Size) -> Transfer {
  require at < @tiers.size
  proved require @can_supply(draw)
  claim result.given == @gives(draw, at) and result.received == @receives(draw, at)

  // No transfer takes more than the tier holds, and the tier ends the year exactly full.
  claim 0 <= result.given <= @tiers[at].volume - @tiers[at].loss
  claim result.received == result.given + @tiers[at].loss

  var given = draw
  for older in reverse at + 1..@tiers.size { given += @tiers[older].loss }

  Transfer { given, received: given + @tiers[at].loss }
}

// How many `scale`ths of a tier are replaced each year.
pub spec fn Solera.replaced(self, draw: Litres, at: Int) -> Int {
  require 0 <= at < @tiers.size
  claim result * @tiers[at].volume.units == @receives(draw, at).units * @scale.value()

  @receives(draw, at).units * (@scale.value() / @tiers[at].volume.units)
}

// The `scale`ths of a tier that stay in it for the year, and those that arrive.
pub data Turnover { kept: Nat, added: Nat }

pub fn Solera.turnover(self, draw: Litres, at: Size) -> Turnover {
  require at < @tiers.size
  proved require @can_supply(draw)
  claim result.added.value() == @replaced(draw, at)
  claim result.kept.value() == @scale.value() - @replaced(draw, at)

  volume = @tiers[at].volume
  received = @transfer(draw, at).received
  per_unit = quotient(@scale, natural(volume.units))
  Turnover {
    kept: natural((volume - received).units).mul(per_unit),
    added: natural(received.units).mul(per_unit),
  }
}

pub proof fn Solera.drawing_more_replaces_more(self, less: Litres, more: Litres, at: Int) {
  require 0 <= less <= more, 0 <= at < @tiers.size
  claim 0 <= @replaced(less, at) <= @replaced(more, at)
  claim if @can_supply(more) { @replaced(more, at) <= @scale.value() }
}

pub proof fn Solera.can_supply_less(self, less: Litres, more: Litres) {
  require 0 <= less <= more, @can_supply(more)
  claim @can_supply(less)
}

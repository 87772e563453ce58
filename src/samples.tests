// Soleras for the tests of every module.
import ./blend { Blend }
import ./fraction { natural }
import ./solera { Litres, Solera, Tier }

pub type StartingAge = Int where 1 <= it <= 40

// A tier that starts with a single vintage.
pub fn tier(volume: Litres, age: Size, loss: Litres = 0, max_transfer: Litres? = none) -> Tier {
  parts = List.filled_by(301, years => natural(if years == age { 1 } else { 0 }))
  wine = Blend.of(parts, natural(1)) else panic("one part is the whole")
  Tier { name: "tier", volume, loss, max_transfer, wine }
}

// A generated tier. It's small, so that a test can try every draw.
pub data SmallTier {
  litres: SmallVolume,
  loss_percent: SmallLoss,
  age: StartingAge,
  max_transfer: SmallVolume?,
}

pub type SmallVolume = Int where 1 <= it <= 60
pub type SmallLoss = Int where 0 <= it <= 10
pub type SmallTiers = List<SmallTier> where 1 <= it.size <= 4

pub fn small_solera(tiers: SmallTiers) -> Solera {
  Solera(
    tiers.map(
      small => tier(
        Litres(small.litres),
        small.age,
        loss: Litres.units(small.litres * small.loss_percent * 10_000),
        max_transfer: small.max_transfer.map(litres => Litres(litres)),
      )
    )
  )
}

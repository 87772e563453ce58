// Soleras for the tests of every module.
import ./blend { Blend }
import ./fraction { natural }
import ./solera { Litres, Solera, Tier }

pub type StartingAge = Int where 1 <= it <= 40

// A tier that starts with a single vintage.
pub fn tier(
  volume: Litres,
  age: StartingAge,
  loss: Litres = 0,
  max_transfer: Litres? = none,
) -> Tier {
  parts = List.filled_by(41, years => natural(if years == age { 1 } else { 0 }))
  wine = Blend.of(parts, natural(1)) else panic("one part is the whole")
  Tier { name: "tier", volume, loss, max_transfer, wine }
}

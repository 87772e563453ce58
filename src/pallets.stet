// The offer in whole pallets.
import ./options { PalletSize }
import ./promise { Goal, Offer, can_promise, is_best_offer, obstacle }
import ./solera { Solera }

// A year's pallets, and the cases on all of them.
pub data Pallets { count: Int, cases: Int }

// `count` pallets of `size` cases fit in `most` cases, and one more wouldn't.
spec fn is_rounded_down(count: Int, size: Int, most: Int) -> Bool {
  count * size <= most < (count + 1) * size
}

// Pallets are offered just when she gave their size, rounding down leaves some, and their cases can
// be promised.
pub spec fn is_pallet_offer(
  offered: Pallets?,
  solera: Solera,
  goal: Goal,
  most: Int,
  pallet: PalletSize?,
) -> Bool {
  size = pallet else return offered is none
  if offered is some(Pallets { count, cases }) {
    count >= 1
      and is_rounded_down(count, size, most)
      and cases == count * size
      and can_promise(solera, goal, cases)
  } else {
    every count: Int {
      if count >= 1 and is_rounded_down(count, size, most) {
        not can_promise(solera, goal, count * size)
      }
    }
  }
}

// Rounds the most cases down to whole pallets, if she asked for them. Returns none if that leaves
// no pallet, or a count of cases that can't be promised.
pub fn whole_pallets(solera: Solera, goal: Goal, offer: Offer?, pallet: PalletSize?) -> Pallets? {
  proved require is_best_offer(offer, solera, goal)
  claim is_pallet_offer(result, solera, goal, offer?.most else 0, pallet)

  size = try pallet
  Offer { fewest, most } = try offer
  count = most / size
  if count == 0 { return none }

  // Fewer cases aren't always safer, so a count below the offer has to be judged for itself.
  cases = count * size
  if cases < fewest and obstacle(solera, goal, cases) is not none { return none }
  Pallets { count, cases }
}

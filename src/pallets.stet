// The offer in whole pallets.
import ./promise { Goal, Offer, obstacle }
import ./solera { Solera }

// A year's pallets, and the cases on all of them.
pub data Pallets { count: Int, cases: Int }

// Rounds the most cases down to pallets of `size` cases. Returns none if that leaves no pallet, or
// a count of cases that can't be promised.
pub fn whole_pallets(solera: Solera, goal: Goal, offer: Offer?, size: Int) -> Pallets? {
  require size >= 1

  Offer { fewest, most } = try offer
  count = most / size
  if count == 0 { return none }

  // Fewer cases aren't always safer, so a count below the offer has to be judged for itself.
  cases = count * size
  if cases < fewest and obstacle(solera, goal, cases) is not none { return none }
  Pallets { count, cases }
}

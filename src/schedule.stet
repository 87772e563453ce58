// What's bottled in each year. A `year` counts from the opening year, which is 0, and `draw` is the
// yearly draw.
import ./solera { Litres, Shortage, Solera }

// Every year from `from` on has the yearly draw, and orders come on top of that. A year with
// neither rests.
pub data Schedule {
  from: Size = 0,
  ordered: List<Litres> = [],  // by year, through the last order
} where every litres in ordered { litres >= 0 }

// All that's due to be bottled in a year.
pub spec fn Schedule.due(self, draw: Litres, year: Int) -> Litres {
  (if year >= @from { draw } else { 0 })
    + (if 0 <= year < @ordered.size { @ordered[year] } else { 0 })
}

pub fn Schedule.draw_in(self, draw: Litres, year: Int) -> Litres {
  claim result == @due(draw, year)

  ordered = @ordered.get(year) else 0
  if year < @from { ordered } else { ordered + draw }
}

// From this year on, just the yearly draw is bottled.
pub fn Schedule.steady_from(self) -> Size { max(@from, @ordered.size) }

pub fn Schedule.has_order_before_promise(self) -> Bool {
  claim result == any year in 0..@from { @due(0, year) > 0 }

  @ordered.first_items(@from).any(litres => litres > 0)
}

// The tiers can supply all that's due in each of the first `years` years.
pub spec fn Schedule.is_supplied(self, solera: Solera, draw: Litres, years: Int) -> Bool {
  every year in 0..years { solera.can_supply(@due(draw, year)) }
}

pub spec fn Schedule.is_always_supplied(self, solera: Solera, draw: Litres) -> Bool {
  every year: Int {
    if year >= 0 { solera.can_supply(@due(draw, year)) }
  }
}

pub data ShortYear { year: Int, shortage: Shortage }

// Finds the first of these years that the tiers can't supply.
pub fn Schedule.first_short_year(self, solera: Solera, draw: Litres, years: Int) -> ShortYear? {
  require draw >= 0
  claim @is_supplied(solera, draw, result?.year else years)
  claim if result is some(ShortYear { year, shortage }) {
    0 <= year < years
      and not solera.can_supply(@due(draw, year))
      and solera.is_oldest_shortage(@due(draw, year), shortage)
  }

  // The first steady year stands for all that follow it.
  for year in 0..min(years, @steady_from() + 1) {
    if solera.shortage(@draw_in(draw, year)) is some(shortage) {
      return ShortYear { year, shortage }
    }
  }

  none
}

pub proof fn Schedule.less_is_supplied(
  self,
  solera: Solera,
  less: Litres,
  more: Litres,
  years: Int,
) {
  require 0 <= less <= more
  claim if @is_supplied(solera, more, years) { @is_supplied(solera, less, years) }
}

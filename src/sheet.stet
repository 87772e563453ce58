// Turns the cells of the manager's CSV into tiers. It has a row for each, from the youngest to the
// oldest. sheet_cells.stet splits the file, and tier_names.stet compares the names.
part sheet_meaning

import big { Nat }
import ./blend { Blend }
import ./fraction { natural }
import ./sheet_cells { Cells, read_cells }
import ./solera { Litres, Solera, Tier, max_volume }
import ./tier_names { Repeat, escape, first_repeat, is_first_repeat, is_same_name }

// Four digits, so that 19 isn't taken for a year when 2019 was meant.
pub type Year = Int where 1000 <= it <= 9999

type Hundredths = Decimal(2)
const all_of_it: Hundredths = 100  // percent

data Vintage { year: Year, percent: Hundredths }

data Row {
  line: Int,
  name: Text,
  volume: Litres,
  loss: Litres,
  max_transfer: Litres?,
  vintages: List<Vintage>,
}

pub table Mistake  | message: Str {
  no_name          | "the tier needs a name"
  bad_litres       | "litres has to be from 0.01 to 1000000000, with at most two decimals"
  bad_evaporation  | "evaporation_percent has to be from 0 to 99.99, with at most two decimals"
  bad_max_transfer | "max_transfer has to be blank, or from 0 to 1000000000, with at most two decimals"
  bad_vintages     | "vintages has to be a year, such as 2019, or a mix, such as 2018:40 2019:60"
  not_whole        | "the vintages' percentages have to add up to exactly 100"
  vintage_too_new  | "every vintage has to be before the year of the first bottling (--start)"
}

pub type Problem = no_tiers | on_line(Int, Mistake) | repeated(Repeat)

pub Problem is Shown {
  fn text(self) -> Text {
    match self {
      :no_tiers => "there are no tiers"
      :on_line(line, mistake) => "line {line}: {mistake.message}"
      :repeated(Repeat { name, first_line, second_line }) => "\"{name}\" is on lines {first_line} and {second_line}, but each tier needs one row and its own name"
    }
  }
}

pub data Sheet { solera: Solera, opening_year: Int }

// The opening year is the chosen one, or else the one after the newest vintage.
pub fn read(file: [u8], chosen_year: Year?) -> Sheet {
  claim if succeeds { is_sheet_of(result, read_cells(escape(file)), chosen_year) }
  claim if succeeds { have_own_names(result.solera.tiers) }
  claim if fails Problem(:repeated(found)) { is_first_repeat(found, read_cells(escape(file))) }

  written = read_cells(escape(file))
  var rows = List<Row>()
  for at, cells in written {
    // Each row so far says what its cells do.
    invariant rows.size == at and every i in 0..at { is_row_of(rows[i], written[i]) }

    row = read_row(cells) catch mistake { fail Problem.on_line(cells.line, mistake) }
    rows.push(row)
  }

  years = rows.flat_map(row => row.vintages.map(vintage => Int(vintage.year)))
  (some(oldest_vintage), some(newest_vintage)) =
    (years.min(), years.max()) else fail Problem.no_tiers
  proof each_year_is_held(rows, written, newest_vintage)
  opening_year = if chosen_year is some(year) { Int(year) } else { newest_vintage + 1 }

  var tiers = List<Tier>()
  for at, row in rows {
    invariant tiers.size == at and every tier in tiers {
      tier.wine.whole.value() == all_of_it.units
        and tier.wine.parts.size == opening_year - oldest_vintage + 1
    }

    invariant every i in 0..at { is_tier_of(tiers[i], written[i], opening_year) }

    wine = blend_of(row.vintages, opening_year, oldest_vintage) catch mistake {
      fail Problem.on_line(row.line, mistake)
    }

    tiers.push(Tier {
      name: row.name,
      volume: row.volume,
      loss: row.loss,
      max_transfer: row.max_transfer,
      wine,
    })
  }

  if first_repeat(written) is some(found) { fail Problem.repeated(found) }
  Sheet { solera: Solera(tiers), opening_year }
}

fn read_row(cells: Cells) -> Row {
  claim if succeeds { is_row_of(result, cells) }

  if cells.tier.is_empty() { fail Mistake.no_name }
  volume = read_litres(cells.litres) else fail Mistake.bad_litres
  if volume == 0 { fail Mistake.bad_litres }
  evaporation = read_percent(cells.evaporation_percent) else fail Mistake.bad_evaporation
  if evaporation == all_of_it { fail Mistake.bad_evaporation }
  max_transfer = read_litres(cells.max_transfer)
  if max_transfer is none and not cells.max_transfer.is_empty() { fail Mistake.bad_max_transfer }
  vintages = read_vintages(cells.vintages) else fail Mistake.bad_vintages
  if vintages.is_empty() { fail Mistake.not_whole }

  loss =
    volume.mul_div_decimal(evaporation, all_of_it, :up) else panic("less evaporates than there is")
  Row { line: cells.line, name: cells.tier, volume, loss, max_transfer, vintages }
}

fn read_litres(text: Str) -> Litres? {
  claim if result is some(litres) { is_litres_in(text, litres) }

  litres = try Litres.from_decimal(try Hundredths.read(text), :down)
  if 0 <= litres <= max_volume { litres } else { none }
}

fn read_percent(text: Str) -> Hundredths? {
  claim if result is some(percent) { hundredths_in(without_percent_sign(text)) == percent.units }

  percent = try Hundredths.read(text.trim_suffix("%"))
  if 0 <= percent <= all_of_it { percent } else { none }
}

// Reads "2019", or "2018:40 2019:60". A year at 0% is left out, since there's no such wine.
fn read_vintages(text: Str) -> List<Vintage>? {
  claim if result is some(vintages) { are_vintages_in(text.word_list(), vintages) }

  var vintages = List<Vintage>()
  words = text.words().list()
  for at, word in words {
    invariant are_vintages_in(text.word_list()[..at], vintages)

    (digits, share) = word.cut(':')
    year = try Year.of(try digits.to_int())
    percent = try read_percent(share else "100")
    vintage = Vintage { year, percent }
    proof one_more_word(text.word_list()[..at], vintages, text.word_list()[at], vintage)
    prove text.word_list()[..at + 1] == text.word_list()[..at] + [text.word_list()[at]]
    if percent > 0 { vintages.push(vintage) }
  }

  if words.is_empty() { none } else { vintages }
}

// Every tier's blend reaches back to the solera's oldest vintage, so that any two can be mixed.
fn blend_of(vintages: [Vintage], opening_year: Int, oldest_vintage: Int) -> Blend {
  claim if succeeds {
    result.whole.value() == all_of_it.units
      and result.parts.size == opening_year - oldest_vintage + 1
  }

  claim if succeeds {
    (every vintage in vintages { oldest_vintage <= vintage.year < opening_year })
      and every age, part in result.parts { part.value() == total_of(vintages, opening_year - age) }
  }

  if vintages.any(vintage => vintage.year >= opening_year) { fail Mistake.vintage_too_new }
  var parts = List.filled(opening_year - oldest_vintage + 1, Nat.zero())
  for at, vintage in vintages {
    invariant every age, part in parts {
      part.value() == total_of(vintages[..at], opening_year - age)
    }

    age = opening_year - vintage.year
    parts[age] = parts[age].add(natural(vintage.percent.units))
  }

  Blend.of(parts, natural(all_of_it.units)) else fail Mistake.not_whole
}

// The tables that show what a yearly draw does to the solera.
import unicode { Align }
import ./advice { litres_text, yearly }
import ./forecast { Forecast }
import ./long_run { settled_age }
import ./sheet { Sheet }
import ./solera { Litres, Solera }

pub data Request { cases: Int, case_size: Litres, years: Int }
  where cases >= 0 and case_size > 0 and years >= 1

// Returns no tables if the tiers can't supply the draw.
pub fn tables(sheet: Sheet, request: Request) -> List<Text> {
  draw = request.case_size * request.cases
  if sheet.solera.shortage(draw) is not none { return [] }
  future = forecast.forecast(sheet.solera, draw, request.years)

  [
    "Yearly transfers in litres, at {yearly(request.cases)}\n{transfer_table(sheet.solera, draw)}",
    "Average age in years at each bottling\n{age_table(sheet, draw, future)}",
  ]
}

fn transfer_table(solera: Solera, draw: Litres) -> Text {
  proved require solera.can_supply(draw)

  var rows: List<List<Text>> = [["Tier", "Volume", "Evaporates", "Gives", "Receives"]]
  for at, tier in solera.tiers {
    transfer = solera.transfer(draw, at)
    amounts = [tier.volume, tier.loss, transfer.given, transfer.received]
    rows.push(row(tier.name, amounts.map(litres_text)))
  }

  lay_out(rows)
}

fn age_table(sheet: Sheet, draw: Litres, future: Forecast) -> Text {
  proved require sheet.solera.can_supply(draw)

  var rows: List<List<Text>> = [row("Year", tier_headings(sheet.solera))]
  for year, ages in future.ages {
    rows.push(row("{sheet.start + year}", ages.map(age => age.decimal_text())))
  }

  settled = List.filled_by(sheet.solera.tiers.size, at => settled_age(sheet.solera, draw, at))
  rows.push(row("Long run", settled.map(age => age?.decimal_text() else "keeps aging")))
  lay_out(rows)
}

fn tier_headings(solera: Solera) -> List<Text> {
  var headings = solera.tiers.map(tier => tier.name)
  headings[solera.oldest()].add(" (bottled)")
  headings
}

fn row(label: Str, cells: [Text]) -> List<Text> {
  var labeled: List<Text> = [label]
  labeled.extend(cells)
  labeled
}

// The first column has labels, and the others have numbers.
fn lay_out(rows: [List<Text>]) -> Text {
  alignments = List.filled_by(rows[0].size, at => if at == 0 { Align.left } else { Align.right })
  unicode.format_table(rows, alignments)
}

// The tables that show what a yearly draw does to the solera.
import unicode { Align }
import ./advice { litres_text, yearly }
import ./blend { Blend }
import ./forecast { Forecast }
import ./long_run { settled_age }
import ./sheet { Sheet }
import ./solera { Litres, Solera }

const never_settles = "keeps aging"

pub data Request { cases: Int, case_size: Litres, years: Int, is_exact: Bool }
  where cases >= 0 and case_size > 0 and years >= 1

// Returns no tables if the tiers can't supply the draw.
pub fn tables(sheet: Sheet, request: Request) -> List<Text> {
  draw = request.case_size * request.cases
  if sheet.solera.shortage(draw) is not none { return [] }
  future = forecast.forecast(sheet.solera, draw, request.years)
  last_year = sheet.start + request.years - 1
  mix = if request.is_exact {
    "Exact vintage mix in {last_year}\n{exact_mix(sheet.solera, draw, future.last_blends, last_year)}"
  } else {
    "Vintage mix in {last_year}, in percent\n{mix_table(sheet.solera, future.last_blends, last_year)}"
  }

  [
    "Yearly transfers in litres, at {yearly(request.cases)}\n{transfer_table(sheet.solera, draw)}",
    "Average age in years at each bottling\n{age_table(sheet, draw, future)}",
    mix,
  ]
}

fn transfer_table(solera: Solera, draw: Litres) -> Text {
  proved require solera.can_supply(draw)

  var rows: List<List<Text>> = [["Tier", "Volume", "Evaporates", "Gives", "Receives"]]
  for at, tier in solera.tiers {
    transfer = solera.transfer(draw, at)
    amounts = [tier.volume, tier.loss, transfer.given, transfer.received]
    rows.push(row(tier.name, amounts.map(litres_text)))
  }

  lay_out(rows)
}

fn age_table(sheet: Sheet, draw: Litres, future: Forecast) -> Text {
  proved require sheet.solera.can_supply(draw)

  var rows: List<List<Text>> = [row("Year", tier_headings(sheet.solera))]
  for year, ages in future.ages {
    rows.push(row("{sheet.start + year}", ages.map(age => age.decimal_text())))
  }

  settled = List.filled_by(sheet.solera.tiers.size, at => settled_age(sheet.solera, draw, at))
  rows.push(row("Long run", settled.map(age => age?.decimal_text() else never_settles)))
  lay_out(rows)
}

// A dash means none of that vintage, where 0.00 means a trace.
fn mix_table(solera: Solera, blends: [Blend], year: Int) -> Text {
  percentages = blends.map(blend => blend.percentages())
  var rows: List<List<Text>> = [row("Vintage", tier_headings(solera))]
  for age in reverse 0..blends[0].parts.size {
    if blends.all(blend => blend.parts[age].is_zero()) { continue }
    cells = List.filled_by(blends.size, at => if blends[at].parts[age].is_zero() {
      "-"
    } else {
      percentages[at][age].text()
    })

    rows.push(row("{year - age}", cells))
  }

  rows.push(row("Total", percentages.map(column => column.sum().text())))
  lay_out(rows)
}

// The fractions can run to hundreds of digits, so they're listed and not put side by side.
fn exact_mix(solera: Solera, draw: Litres, blends: [Blend], year: Int) -> Text {
  proved require solera.can_supply(draw)

  var rows = List<List<Text>>()
  for at, blend in blends {
    name = solera.tiers[at].name
    for age, part in reverse blend.parts {
      if not part.is_zero() {
        rows.push(row(name, ["{year - age}", blend.share(age).exact_text()]))
      }
    }

    settled = settled_age(solera, draw, at)
    rows.push(row(name, ["average age", blend.average_age().exact_text()]))
    rows.push(row(name, ["long-run age", settled?.exact_text() else never_settles]))
  }

  unicode.format_table(rows, [])
}

fn tier_headings(solera: Solera) -> List<Text> {
  var headings = solera.tiers.map(tier => tier.name)
  headings[solera.oldest()].add(" (bottled)")
  headings
}

fn row(label: Str, cells: [Text]) -> List<Text> {
  var labeled: List<Text> = [label]
  labeled.extend(cells)
  labeled
}

// The first column has labels, and the others have numbers.
fn lay_out(rows: [List<Text>]) -> Text {
  alignments = List.filled_by(rows[0].size, at => if at == 0 { Align.left } else { Align.right })
  unicode.format_table(rows, alignments)
}

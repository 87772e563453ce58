// The tables that show what a yearly draw does to the solera.
import unicode { Align }
import ./blend { Blend }
import ./outlook { OddYear, Outlook }
import ./plan { Plan }
import ./sheet { Sheet }
import ./solera { Solera, Transfer }
import ./tier_names
import ./wording { cases_a_year, litres_text }

const never_settles = "keeps aging"

// Returns no tables if the tiers can't supply some year.
pub fn tables(sheet: Sheet, chosen: Plan, is_exact: Bool) -> List<Text> {
  outlook = chosen.outlook else return []
  last_year = sheet.opening_year + outlook.future.ages.size - 1
  mix = if is_exact {
    "Exact vintage mix in {last_year}\n{exact_mix(sheet.solera, outlook, last_year)}"
  } else {
    "Vintage mix in {last_year}, in percent\n{mix_table(sheet.solera, outlook.future.last_blends, last_year)}"
  }

  var sections: List<Text> = [
    "Yearly transfers in litres, at {cases_a_year(chosen.cases)}\n{transfer_table(sheet.solera, outlook.transfers)}",
  ]
  if not outlook.odd_years.is_empty() {
    sections.push(
      "Litres received in the years that differ\n{odd_year_table(sheet, outlook.odd_years)}"
    )
  }

  sections.push("Average age in years at each bottling\n{age_table(sheet, outlook)}")
  sections.push(mix)
  sections
}

fn transfer_table(solera: Solera, transfers: [Transfer]) -> Text {
  var rows: List<List<Text>> = [["Tier", "Volume", "Evaporates", "Gives", "Receives"]]
  for at, tier in solera.tiers {
    transfer = transfers[at]
    amounts = [tier.volume, tier.loss, transfer.given, transfer.received]
    rows.push(row(tier_names.label(tier.name), amounts.map(litres_text)))
  }

  lay_out(rows)
}

fn odd_year_table(sheet: Sheet, odd_years: [OddYear]) -> Text {
  names = sheet.solera.tiers.map(tier => tier_names.label(tier.name))
  var rows: List<List<Text>> = [row("Year", row("Cases", names))]
  for odd in odd_years {
    received = odd.transfers.map(transfer => litres_text(transfer.received))
    rows.push(row("{sheet.opening_year + odd.year}", row(odd.cases.with_commas(), received)))
  }

  lay_out(rows)
}

fn age_table(sheet: Sheet, outlook: Outlook) -> Text {
  var rows: List<List<Text>> = [row("Year", tier_headings(sheet.solera))]
  for year, ages in outlook.future.ages {
    rows.push(row("{sheet.opening_year + year}", ages.map(age => age.decimal_text())))
  }

  rows.push(
    row("Long run", outlook.settled_ages.map(age => age?.decimal_text() else never_settles))
  )
  lay_out(rows)
}

// A dash means none of that vintage, where 0.00 means a trace.
fn mix_table(solera: Solera, blends: [Blend], calendar_year: Int) -> Text {
  percentages = blends.map(blend => blend.percentages())
  var rows: List<List<Text>> = [row("Vintage", tier_headings(solera))]
  for age in reverse 0..blends[0].parts.size {
    if blends.all(blend => blend.parts[age].is_zero()) { continue }
    cells = List.filled_by(blends.size, at => if blends[at].parts[age].is_zero() {
      "-"
    } else {
      percentages[at][age].text()
    })

    rows.push(row("{calendar_year - age}", cells))
  }

  rows.push(row("Total", percentages.map(column => column.sum().text())))
  lay_out(rows)
}

// The fractions can run to hundreds of digits, so they're listed and not put side by side.
fn exact_mix(solera: Solera, outlook: Outlook, calendar_year: Int) -> Text {
  var rows = List<List<Text>>()
  for at, blend in outlook.future.last_blends {
    name = tier_names.label(solera.tiers[at].name)
    for age, part in reverse blend.parts {
      if not part.is_zero() {
        rows.push(row(name, ["{calendar_year - age}", blend.share(age).exact_text()]))
      }
    }

    settled = outlook.settled_ages[at]
    rows.push(row(name, ["average age", blend.average_age().exact_text()]))
    rows.push(row(name, ["long-run age", settled?.exact_text() else never_settles]))
  }

  unicode.format_table(rows, [])
}

fn tier_headings(solera: Solera) -> List<Text> {
  var headings = solera.tiers.map(tier => tier_names.label(tier.name))
  headings[solera.oldest()].add(" (bottled)")
  headings
}

fn row(label: Str, cells: [Text]) -> List<Text> {
  var labeled: List<Text> = [label]
  labeled.extend(cells)
  labeled
}

// The first column has labels, and the others have numbers.
fn lay_out(rows: [List<Text>]) -> Text {
  alignments = List.filled_by(rows[0].size, at => if at == 0 { Align.left } else { Align.right })
  unicode.format_table(rows, alignments)
}
